import random

fn covers(chosen: [Size], items: [List<Size>]) -> Bool {
  items.all(options => options.any(option => chosen.has(option)))
}

// Option 0 covers the most, but then both of the others are needed too.
const misleading: List<List<Size>> = [[0, 1], [0, 1], [0, 2], [0, 2], [1, 3], [2, 4]]

test "the option that covers the most isn't always chosen" {
  expect fewest(misleading).found.sorted() == [1, 2]
  expect fewest([]).found.is_empty()
}

test "a search that runs out of steps still covers everything, and says that it stopped" {
  chosen = fewest(misleading, step_limit: 0)
  expect covers(chosen.found, misleading) and chosen.found.size == 3 and not chosen.is_complete
}

fn drawn_items(count: Size, option_count: Size, edit rng: random.Rng) -> List<List<Size>> {
  List.filled_by(count, _ => List.filled_by(2 + rng.below(2), _ => Size(rng.below(option_count))))
}

test "matches trying every set of options" (seed: u64) {
  var rng = random.new(seed)
  items = drawn_items(rng.below(12), 8, edit rng)
  var least = 8
  for bits in 0..256 {
    subset = List.filled_by(8, option => Size(option)).filter(option => ((bits >> option) & 1) == 1)
    if covers(subset, items) { least = min(least, subset.size) }
  }

  chosen = fewest(items)
  expect covers(chosen.found, items) and chosen.found.size == least and chosen.is_complete
  hurried = fewest(items, step_limit: rng.below(6))
  expect hurried.found.size == least or not hurried.is_complete
}

test "many clusters don't multiply the search" {
  items = List
    .filled_by(100, cluster => {
      misleading.map(options => options.map(option => Size(option + 5 * cluster)))
    })
    .flat_map(cluster => cluster)
  expect fewest(items).found.size == 200
}

test "a tangle that's too large to search is still covered" {
  var rng = random.new(1)
  items = drawn_items(200, 150, edit rng)
  expect covers(fewest(items).found, items)
}

// An answer is known by what each of its options covers.
fn coverage(answer: [Size], items: [List<Size>]) -> List<List<Bool>> {
  answer.map(option => items.map(options => options.has(option))).sorted()
}

test "all the equally small answers are those that trying every set finds" (seed: u64) {
  var rng = random.new(seed)
  items = drawn_items(rng.below(10), 8, edit rng)
  subsets = List.filled_by(256, bits => {
    List.filled_by(8, option => Size(option)).filter(option => ((bits >> option) & 1) == 1)
  })

  covering = subsets.filter(subset => covers(subset, items))
  least = covering.map(subset => subset.size).min()
  smallest = covering.filter(subset => subset.size == least)
  expected = Set.of(smallest.map(subset => coverage(subset, items))).keys().sorted()
  all = all_fewest(items, 100)
  expect all.is_complete and all.found.map(answer => coverage(answer, items)).sorted() == expected

  hurried = all_fewest(items, 1 + rng.below(4), step_limit: rng.below(20))
  expect hurried.found.size > 0 and hurried.found.all(answer => covers(answer, items))
  expect hurried.found.size == expected.size or not hurried.is_complete
}

test "combinations stop at their limit, and say so" {
  choices: List<List<List<Int>>> = [[[1], [2]], [[3, 4], []]]
  expect combinations(choices, 4)
    == Searched<List<List<Int>>> { found: [[1, 3, 4], [1], [2, 3, 4], [2]], is_complete: true }
  expect combinations(choices, 3).found.size == 3 and not combinations(choices, 3).is_complete
}
