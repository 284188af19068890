fn bought(version: Str, downgrade_to: Str? = none) -> License {
  License {
    id: "PO-1",
    product: "Draw",
    quantity: 1,
    version: Version.leading(version),
    downgrade_to: downgrade_to.map(text => Version.leading(text)),
  }
}

fn License.allows(self, version: Str, product: Str = "Draw") -> Bool {
  @allows_release(Release { product, version: Version.leading(version) })
}

test "without rights to older versions, a license covers only its own" {
  expect bought("16").allows(each("16", "16.9"))
  expect not bought("16").allows(each("15", "17", "1", "160"))
}

test "rights to older versions reach as far back as they say, and never forward" {
  expect bought("16", "14").allows(each("14", "15", "16"))
  expect not bought("16", "14").allows(each("13", "17"))
  expect bought("16", "any").allows("0") and not bought("16", "any").allows("17")
  expect bought("any", "14").allows("99") and not bought("any", "14").allows("13")
}

test "an unknown version needs a license for any version" {
  expect bought("any").allows("")
  expect not each(bought("16"), bought("0"), bought("16", "any"), bought("any", "0")).allows("")
}

test "another product is covered only if the terms name it" {
  expect not bought("2").allows("2", "Draw Lite")
  expect License { ..bought("2"), also_covers: ["Draw Lite"] }.allows("2", "Draw Lite")
}

test "a license can be kept to some computers" {
  sales = License { ..bought("2"), computers: [Pattern("sales-*")] }
  expect sales.allows_computer(Name("SALES-1")) and not sales.allows_computer(Name("lab-1"))
  expect bought("2").allows_computer(Name("lab-1"))
  expect not License { ..bought("2"), computers: [] }.allows_computer(Name("lab-1"))
}

fn date(text: Str) -> time.Date { time.Date.read(text) else panic("that's a date") }

test "a license lasts through its last day" {
  yearly = License { ..bought("2"), expires: date("2027-06-30") }
  expect not yearly.has_expired(date("2027-06-30")) and yearly.has_expired(date("2027-07-01"))
  expect not bought("2").has_expired(date("9999-12-31"))
}
