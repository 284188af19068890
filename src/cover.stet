// Chooses the fewest options that give every item one of its own, as when the items are components
// and the options are the suites that include them. Options are known here only by their numbers.
import graph

// No quick method is known, so after this many steps a search settles for the best that it has
// found.
const max_steps = 10_000

// What a search found, and whether it ran to its end.
pub data Searched<T> { found: T, is_complete: Bool }

// Each item is the list of its options. Of equally small answers, the same one is always given.
pub fn fewest(items: [List<Size>], step_limit: Int = max_steps) -> Searched<List<Size>> {
  require items.all(options => options.size > 0)

  // Items that have no options in common are searched apart.
  var related = graph.UnionFind()
  for options in items {
    for option in options { _ = related.union(options[0], option) }
  }

  var chosen = List<Size>(), is_complete = true
  for _, family in items.group_by(options => related.find(options[0])) {
    var search = Search { steps_left: step_limit }
    search.extend([], family)
    chosen.extend(search.best else panic("a search goes on until it has an answer"))
    if search.has_stopped { is_complete = false }
  }

  Searched { found: chosen, is_complete }
}

type Search { best: List<Size>? = none, steps_left: Int, has_stopped: Bool = false }

fn Search.extend(edit self, chosen: [Size], uncovered: [List<Size>]) {
  @steps_left -= 1
  gains = gains_of(uncovered)
  at_least = chosen.size + uncovered.size.ceil_div(gains.values().max() else 1)
  hardest = uncovered.min_by(options => options.size) else {
    if @could_improve(at_least) { @best = chosen }
    return
  }

  var tried = List<Size>()
  for option in hardest.sorted_by(option => -gains[option]) {
    if not @could_improve(at_least) { return }
    if tried.any(earlier => does_as_much(earlier, option, uncovered)) { continue }
    if @best is not none and @steps_left <= 0 {
      @has_stopped = true
      return
    }

    tried.push(option)
    @extend(chosen + [option], uncovered.filter(options => not options.has(option)))
  }
}

fn Search.could_improve(self, size: Int) -> Bool {
  if @best is some(known) { size < known.size } else { true }
}

// Returns how many of the items each option would cover.
fn gains_of(items: [List<Size>]) -> Map<Size, Int> {
  var gains = Map<Size, Int>()
  for options in items {
    for option in options { gains.increment(option) }
  }

  gains
}

fn does_as_much(one: Size, other: Size, items: [List<Size>]) -> Bool {
  items.all(options => options.has(one) or not options.has(other))
}
