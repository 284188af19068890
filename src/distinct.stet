// Tells apart the things on one computer. Each is known by the releases that it could be.
import ./cover { Searched }
import ./positions { positions_below }
import ./version { Release }

pub type Distinct { pub readonly things: List<List<Release>> = [] }
  // No two of them could be the same thing.
  claim every later in 0..@things.size {
    every earlier in 0..later { not could_be_same(@things[earlier], @things[later]) }
  }

pub fn Distinct.new() -> Distinct { Distinct {} }

pub fn could_be_same(a: [Release], b: [Release]) -> Bool {
  claim if a.any(release => b.has(release)) { result }

  // Different products are never taken for one, and nor are different major versions.
  claim if result {
    any one in a {
      any other in b {
        one.product == other.product
          and (one.version.is_any()
            or other.version.is_any()
            or one.version.parts[0] == other.version.parts[0])
      }
    }
  }

  a.any(one => b.any(other => one.overlaps(other)))
}

// Takes in a description, and returns the position of the thing that it describes. If that thing
// was already known, it can now be only what both descriptions allow.
pub fn Distinct.describe(edit self, releases: [Release]) -> Size {
  require releases.size > 0
  claim result < @things.size and could_be_same(@things[result], releases)
  claim @things.size
    == old @things.size + Int(not (old @things).any(thing => could_be_same(thing, releases)))

  if @things.find_where(thing => could_be_same(thing, releases)) is some(at) {
    narrowed = allowed_by_both(@things[at], releases)

    // Narrowing a thing can't bring it closer to another.
    prove every other in @things {
      if not could_be_same(@things[at], other) or not could_be_same(other, @things[at]) {
        not could_be_same(narrowed, other) and not could_be_same(other, narrowed)
      }
    }

    @things[at] = narrowed
    return at
  }

  @things.push(releases)
  @things.size - 1
}

// Takes in the descriptions as the fewest things that they could be, and returns each one's
// position.
pub fn Distinct.describe_all(edit self, descriptions: [List<Release>]) -> Searched<List<Size>> {
  options = options_for(descriptions)
  chosen = cover.fewest(options)
  var positions = List.filled(descriptions.size, Size(0))
  for _, explanation in explanations(descriptions, options, chosen.found) {
    thing = @describe(explanation.releases)
    for at in explanation.described_by { positions[at] = thing }
  }

  Searched { found: positions, is_complete: chosen.is_complete }
}

// The positions of the descriptions of each thing.
pub type Division = List<List<Size>>

// Divides the descriptions among equally few things, in every way or else in `most` ways.
pub fn all_divisions(descriptions: [List<Release>], most: Size) -> Searched<List<Division>> {
  options = options_for(descriptions)
  answers = cover.all_fewest(options, most)
  found = answers.found.map(chosen => {
    explanations(descriptions, options, chosen).values().map(one => one.described_by.sorted())
  })

  Searched { found, is_complete: answers.is_complete }
}

// Numbers the releases that are mentioned, and returns those that each description allows.
fn options_for(descriptions: [List<Release>]) -> List<List<Size>> {
  mentioned = Set.of(descriptions.flat_map(releases => releases)).keys()
  numbers = positions_below(mentioned.size)
  descriptions.map(releases => {
    numbers.filter(number => releases.any(wide => is_within(mentioned[number], wide)))
  })
}

// The releases that some of the descriptions all allow.
type Explanation { releases: List<Release>, described_by: List<Size> = [] }

fn explanations(
  descriptions: [List<Release>],
  all_options: [List<Size>],
  chosen: [Size],
) -> Map<Size, Explanation> {
  options = all_options.map(list => list.filter(number => chosen.has(number)))

  // A description that has a choice goes last, and to where it rules out the fewest releases.
  var found = Map<Size, Explanation>()
  for at in positions_below(options.size).sorted_by(at => options[at].size) {
    releases = descriptions[at]
    best = options[at].min_by(number => {
      (found.get(number)?.releases else []).count(known => not could_be_same([known], releases))
    }) else panic("every description is covered")

    edit explanation = found.get_or_insert(best, Explanation { releases })
    explanation.releases = allowed_by_both(explanation.releases, releases)
    explanation.described_by.push(at)
  }

  found
}

pub fn is_within(narrow: Release, wide: Release) -> Bool {
  narrow.product == wide.product and wide.version.includes(narrow.version)
}

pub fn allowed_by_both(known: [Release], described: [Release]) -> List<Release> {
  claim every narrow in result {
    any wide in known { is_within(narrow, wide) }
  }

  claim if could_be_same(known, described) { could_be_same(result, described) }

  var allowed = List<Release>()
  for i, one in known {
    for j, other in described {
      invariant if could_be_same(known[..i], described)
          or described[..j].any(seen => one.overlaps(seen)) {
        could_be_same(allowed, described)
      }

      if one.overlaps(other) {
        narrower = if one.version.includes(other.version) { other } else { one }
        allowed.push_unique(narrower)
      }
    }
  }

  allowed
}
