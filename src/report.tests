import ./version { Version }

test "a shortage names only the first few of the licenses that ran out" {
  keys = List.filled_by(5, at => License {
    id: "K{at}",
    product: "Draw",
    quantity: 1,
    version: Version {},
  })

  need = Need { computer: Name("pc"), releases: [Release { product: "Draw", version: Version {} }] }
  day = time.date(Moment.epoch())
  expect why_short(need, keys[..3], day) == "nothing left of K0, K1, K2"
  expect why_short(need, keys, day) == "nothing left of K0, K1, K2 or 2 more"
}

test "a license's row shows all of its terms" {
  purchase = License {
    id: "PO",
    product: "Draw",
    quantity: 1,
    version: Version { parts: [3] },
    downgrade_to: Version {},
    also_covers: ["Lite"],
    computers: [],
  }

  expect terms_of(purchase, time.date(Moment.epoch()))
    == "Draw 3 or older, also Lite, named computers only"
}
