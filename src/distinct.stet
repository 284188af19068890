// Tells apart the things on one computer. Each is known by the releases that it could be.
import ./version { Release }

pub type Distinct { pub readonly things: List<List<Release>> = [] }
  // No two of them could be the same thing.
  claim every later in 0..@things.size {
    every earlier in 0..later { not could_be_same(@things[earlier], @things[later]) }
  }

pub fn Distinct.new() -> Distinct { Distinct {} }

pub fn could_be_same(a: [Release], b: [Release]) -> Bool {
  a.any(one => b.any(other => one.overlaps(other)))
}

// Takes in a description, and returns the position of the thing that it describes. If that thing
// was already known, it can now be only what both descriptions allow.
pub fn Distinct.describe(edit self, releases: [Release]) -> Size {
  require releases.size > 0
  claim result < @things.size and could_be_same(@things[result], releases)
  claim @things.size
    == old @things.size + Int(not (old @things).any(thing => could_be_same(thing, releases)))

  if @things.find_where(thing => could_be_same(thing, releases)) is some(at) {
    narrowed = allowed_by_both(@things[at], releases)
    prove every other in @things {
      if not could_be_same(@things[at], other) or not could_be_same(other, @things[at]) {
        not could_be_same(narrowed, other) and not could_be_same(other, narrowed)
      }
    } by {
      narrowing_keeps_apart(narrowed, @things[at], other)
    }

    @things[at] = narrowed
    return at
  }

  prove releases[0].overlaps(releases[0])
  @things.push(releases)
  @things.size - 1
}

spec fn is_within(narrow: Release, wide: Release) -> Bool {
  narrow.product == wide.product and wide.version.includes(narrow.version)
}

fn allowed_by_both(known: [Release], described: [Release]) -> List<Release> {
  claim every narrow in result {
    any wide in known { is_within(narrow, wide) }
  }

  claim if could_be_same(known, described) { could_be_same(result, described) }

  var allowed = List<Release>()
  for i, one in known {
    invariant every narrow in allowed {
      any wide in known { is_within(narrow, wide) }
    }

    invariant if could_be_same(known[..i], described) { could_be_same(allowed, described) }

    for j, other in described {
      invariant every narrow in allowed {
        any wide in known { is_within(narrow, wide) }
      }

      invariant if could_be_same(known[..i], described)
          or described[..j].any(seen => one.overlaps(seen)) {
        could_be_same(allowed, described)
      }

      if one.overlaps(other) {
        narrower = if one.version.includes(other.version) { other } else { one }
        prove is_within(narrower, one) and narrower.overlaps(other)
        allowed.push_unique(narrower)
      }
    }
  }

  allowed
}

proof fn narrowing_keeps_apart(narrowed: [Release], known: [Release], others: [Release]) {
  require every narrow in narrowed {
    any wide in known { is_within(narrow, wide) }
  }

  require not could_be_same(known, others) or not could_be_same(others, known)
  claim not could_be_same(narrowed, others) and not could_be_same(others, narrowed)

  prove every narrow in narrowed {
    every wide in known {
      every other in others {
        if is_within(narrow, wide) { not narrow.overlaps(other) and not other.overlaps(narrow) }
      }
    }
  } by {
    overlap_widens(narrow, wide, other)
  }
}

proof fn overlap_widens(narrow: Release, wide: Release, other: Release) {
  require is_within(narrow, wide)
  claim if narrow.overlaps(other) or other.overlaps(narrow) {
    wide.overlaps(other) and other.overlaps(wide)
  }
}
