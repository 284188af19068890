import ./version { Version }

test "a shortage names only the first few of the licenses that ran out" {
  keys = List.filled_by(5, at => License {
    id: "K{at}",
    product: "Draw",
    quantity: 1,
    version: Version {},
  })

  need = Need { computer: Name("pc"), releases: [Release { product: "Draw", version: Version {} }] }
  day = time.date(Moment.epoch())
  expect why_short(need, keys[..3], day) == "nothing left of K0, K1, K2"
  expect why_short(need, keys, day) == "nothing left of K0, K1, K2 or 2 more"
}
