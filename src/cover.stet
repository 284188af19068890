// Chooses the fewest options that give every item one of its own, as when the items are components
// and the options are the suites that include them. Options are known here only by their numbers.
import graph

// No quick method is known, so after this many steps a search settles for the best that it has
// found.
const max_steps = 10_000

// What a search found, and whether it ran to its end.
pub data Searched<T> { found: T, is_complete: Bool }

// Each item is the list of its options. Of equally small answers, the same one is always given.
pub fn fewest(items: [List<Size>], step_limit: Int = max_steps) -> Searched<List<Size>> {
  require items.all(options => options.size > 0)

  var chosen = List<Size>(), is_complete = true
  for cluster in clusters_of(items) {
    var search = Search { steps_left: step_limit }
    search.extend([], cluster)
    chosen.extend(search.best else panic("a search goes on until it has an answer"))
    if search.has_stopped { is_complete = false }
  }

  Searched { found: chosen, is_complete }
}

// Items that have no options in common are searched apart.
fn clusters_of(items: [List<Size>]) -> List<List<List<Size>>> {
  var related = graph.UnionFind()
  for options in items {
    for option in options { _ = related.union(options[0], option) }
  }

  items.group_by(options => related.find(options[0])).values()
}

type Search { best: List<Size>? = none, steps_left: Int, has_stopped: Bool = false }

fn Search.extend(edit self, chosen: [Size], uncovered: [List<Size>]) {
  @steps_left -= 1
  gains = gains_of(uncovered)
  at_least = chosen.size + least_to_cover(uncovered, gains)
  hardest = uncovered.min_by(options => options.size) else {
    if @could_improve(at_least) { @best = chosen }
    return
  }

  var tried = List<Size>()
  for option in hardest.sorted_by(option => -gains[option]) {
    if not @could_improve(at_least) { return }
    if tried.any(earlier => does_as_much(earlier, option, uncovered)) { continue }
    if @best is not none and @steps_left <= 0 {
      @has_stopped = true
      return
    }

    tried.push(option)
    @extend(chosen + [option], uncovered.filter(options => not options.has(option)))
  }
}

fn Search.could_improve(self, size: Int) -> Bool {
  if @best is some(known) { size < known.size } else { true }
}

// Returns how many of the items each option would cover.
fn gains_of(items: [List<Size>]) -> Map<Size, Int> {
  var gains = Map<Size, Int>()
  for options in items {
    for option in options { gains.increment(option) }
  }

  gains
}

fn least_to_cover(items: [List<Size>], gains: Map<Size, Int>) -> Int {
  items.size.ceil_div(gains.values().max() else 1)
}

fn does_as_much(one: Size, other: Size, items: [List<Size>]) -> Bool {
  items.all(options => options.has(one) or not options.has(other))
}

// Returns all the answers that are equally small, or else `most` of them. Of options that cover
// just the same items, only one is used.
pub fn all_fewest(
  items: [List<Size>],
  most: Size,
  step_limit: Int = max_steps,
) -> Searched<List<List<Size>>> {
  require items.all(options => options.size > 0)

  var answers = List<List<List<Size>>>(), is_complete = true
  for cluster in clusters_of(without_equal_options(items)) {
    first = fewest(cluster, step_limit)
    var listing = Listing { answers: Set.of([first.found.sorted()]), steps_left: step_limit }
    listing.extend([], cluster, first.found.size)
    if not first.is_complete or listing.steps_left < 0 { is_complete = false }
    answers.push(listing.answers.keys())
  }

  combined = combinations(answers, most)
  Searched { ..combined, is_complete: is_complete and combined.is_complete }
}

fn without_equal_options(items: [List<Size>]) -> List<List<Size>> {
  var covered = Map<Size, List<Size>>()
  for at, options in items {
    for option in options { covered.get_or_insert(option, []).push_unique(at) }
  }

  kept = Set.of(covered.keys().group_by(option => covered[option]).values().map(equal => equal[0]))
  items.map(options => options.filter(option => kept.has(option)))
}

type Listing { answers: Set<List<Size>>, steps_left: Int }

fn Listing.extend(edit self, chosen: [Size], uncovered: [List<Size>], size: Size) {
  if chosen.size + least_to_cover(uncovered, gains_of(uncovered)) > size { return }
  hardest = uncovered.min_by(options => options.size) else {
    _ = @answers.add(chosen.sorted())
    return
  }

  var rest = copy uncovered
  for option in hardest {
    @steps_left -= 1
    if @steps_left < 0 { return }
    @extend(chosen + [option], rest.filter(options => not options.has(option)), size)

    // That found all the answers with this option.
    for edit options in rest { options.retain(other => other != option) }
  }
}

// Joins one list from each of the choices, in every way or else in the first `most` ways.
pub fn combinations<T: Copy + Owned>(
  choices: [List<List<T>>],
  most: Size,
) -> Searched<List<List<T>>> {
  var joined: List<List<T>> = [[]], is_complete = true
  for lists in choices {
    if joined.size * lists.size > most { is_complete = false }
    joined = List.filled_by(min(joined.size * lists.size, most), at => {
      joined[at / lists.size] + lists[at % lists.size]
    })
  }

  Searched { found: joined, is_complete }
}
