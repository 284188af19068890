import ./samples { catalog_of }

fn named(name: Str) -> Evidence { Evidence { file: "a", key: "a", name, version: "1" } }

test "a product is found by its name, or else by its rules" {
  catalog =
    catalog_of(`[{"name": "Write"}, {"name": "Draw", "found_by": [{"id": "com.acme.draw"}]}]`)
  expect catalog.recognize(named("WRITE")) == Recognition { product: "Write", is_patch: false }
  expect catalog.recognize(Evidence { ..named("x"), id: "com.acme.Draw" })?.product == "Draw"
  expect catalog.recognize(named(each("Writer", "Draw"))) is none
}

test "all of a rule has to match, and the first product wins" {
  catalog = Catalog([
    Product {
      name: "Pro",
      found_by: [Rule { publisher: Pattern("Acme*"), edition: Pattern("Pro") }],
    },
    Product { name: "Office" },
  ])
  from_acme = Evidence { ..named("Office"), publisher: "Acme Inc." }
  expect catalog.recognize(Evidence { ..from_acme, edition: "Pro" })?.product == "Pro"
  expect catalog.recognize(from_acme)?.product == "Office"
  expect catalog.recognize(Evidence { ..named("Office"), edition: "Pro" })?.product == "Office"
}

test "a rule for patches beats every rule for software" {
  catalog = Catalog([
    Product { name: "Tools", found_by: [Rule { name: Pattern("*") }] },
    Product { name: "Office", patches: [Rule { name: Pattern("Office Update *") }] },
  ])
  expect catalog.recognize(named("Office Update 3"))
    == Recognition { product: "Office", is_patch: true }
}

fn Catalog.suite_names(self, product: Str, version: Str) -> List<Text> {
  @suites_including(product, Version.leading(version))
    .map(suite => "{suite.product} {suite.version}")
}

test "a suite is numbered as its component is, unless the terms say otherwise" {
  old_paint = Component {
    product: "Paint",
    version: Version.leading("13"),
    suite_version: Version.leading("6"),
  }

  catalog = Catalog([
    Product { name: "Write" },
    Product { name: "Paint" },
    Product { name: "Office", version_parts: 2, components: [Component { product: "Write" }] },
    Product { name: "Everything", components: [Component { product: "Office" }] },
    Product { name: "Studio", components: [old_paint] },
  ])
  expect catalog.suite_names("Write", "16.2.7") == ["Office 16.2", "Everything 16"]
  expect catalog.suite_names("Paint", "13.1") == ["Studio 6"]
  expect catalog.suite_names("Paint", each("14", "")).is_empty()
}

test "a catalog that makes no sense is refused" {
  expect catalog_of(`[{"name": "A"}, {"name": "A"}]`) fails Mistake {
    message: "product A is listed twice",
  }

  expect catalog_of(`[{"name": "A", "found_by": [{}]}]`) fails json.Error { .. }
  expect catalog_of(`[{"name": "A"}, {"name": "a"}]`) fails Mistake { .. }
  a_with_b = Product { name: "A", components: [Component { product: "B" }] }
  b_with_a = Product { name: "B", components: [Component { product: "A" }] }
  expect Catalog([a_with_b]) fails Mistake { message: "product A: B isn't among the products" }
  expect Catalog([a_with_b, b_with_a]) fails Mistake {
    message: "product A is a component of itself",
  }
}

test "a star in a product's name is only a star" {
  catalog = catalog_of(`[{"name": "SQL*Plus"}, {"name": "SQL Server Plus"}]`)
  name = each("SQL*Plus", "SQL Server Plus")
  expect catalog.recognize(named(name))?.product == name
}

test "whatever is in its name, a product without rules finds that name alone" {
  marks = List.filled_by(95, at => "{Char(u8(32 + at))}")
  listed = "a{each(marks)}b"
  catalog = Catalog([Product { name: listed }])
  for mark in marks + ["", "xx"] {
    found = "a{mark}b"
    expect (catalog.recognize(named(found)) is not none) == found.equals_no_case_ascii(listed)
  }
}
