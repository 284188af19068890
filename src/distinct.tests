import ./version { Version }

fn release(product: Str, version: Str) -> Release {
  Release { product, version: Version.leading(version) }
}

test "a vague description is narrowed by the next, and then no longer fits a third" {
  var distinct = Distinct()
  expect distinct.describe([release("Basic", ""), release("Pro", "")]) == 0
  expect distinct.describe([release("Pro", "2")]) == 0
  expect distinct.describe([each(release("Basic", "2"), release("Pro", "3"))]) == 1
  expect distinct.things[0] == [release("Pro", "2")]
}
