// Groups one computer's recognized programs by the suites that the catalog lists them in.
import ./catalog { Catalog }
import ./distinct { Distinct, allowed_by_both, could_be_same }
import ./programs { Program }
import ./version { Release }

// For each thing, `members` has the positions of its programs, with the one that best shows it
// first. A thing that's inside another has none.
pub data Grouping { distinct: Distinct, members: List<List<Size>> }

// `heads` has the position of the program that each has been linked into, or else its own.
pub fn Grouping.new(programs: [Program], heads: [Size], catalog: Catalog) -> Grouping {
  candidates = candidates_in_order(programs, heads, catalog)
  var distinct = Distinct()
  things = distinct.describe_all(candidates.map(candidate => candidate.description(catalog)))

  var groups = List.filled(distinct.things.size, Group {})
  for at, candidate in candidates { groups[things[at]].merge(candidate) }
  fold_into_suites(edit groups, catalog)
  Grouping { distinct, members: groups.map(group => group.members) }
}

type Group {
  members: List<Size> = [],
  could_be: List<Release> = [],  // The members show that one of these is installed.
  suites: List<Release> = [],    // Each of these includes every member.
}

// Returns a group for each program. A suite is in fewer suites than its components are, so it comes
// before them.
fn candidates_in_order(programs: [Program], heads: [Size], catalog: Catalog) -> List<Group> {
  var candidates = List<Group>()
  for at, program in programs {
    if program.standing == :unrecognized { continue }
    suites = catalog.suites_including(program.release.product, program.full_version)
    if not catalog.counts_as_suite(program.release.product, program.full_version) {
      candidates.push(Group { members: [at], could_be: [program.release], suites })
    } else if heads[at] == at {  // A component that a link has placed is no sign of a second suite.
      candidates.push(Group { members: [at], could_be: suites, suites })
    }
  }

  candidates.sorted_by(group => {
    (group.could_be == group.suites, group.suites.size, programs[group.members[0]].rank())
  })
}

// A component that may have come in a free suite is no sign of a paid one.
fn Group.description(self, catalog: Catalog) -> List<Release> {
  free = @could_be.filter(release => catalog.product(release.product).free)
  if free.is_empty() { @could_be } else { free }
}

fn Group.merge(edit self, other: Group) {
  if @members.is_empty() {
    self = other
  } else {
    @could_be = allowed_by_both(@could_be, other.could_be)
    @take_in(other)
  }
}

fn Group.take_in(edit self, part: Group) {
  @members.extend(part.members)
  @suites = allowed_by_both(@suites, part.suites)
}

// A program that's sold separately says nothing of which suite is installed. So it joins one only
// if it's included whichever that is.
fn fold_into_suites(edit groups: [Group], catalog: Catalog) {
  positions = List.filled_by(groups.size, at => Size(at))
  for whole in positions.sorted_by(at => groups[at].suites.size) {
    // A suite that's only sold inside larger ones stands for those, and they're listed too.
    could_be = groups[whole].could_be.filter(
      suite => not catalog.counts_as_suite(suite.product, suite.version)
    )
    if could_be.is_empty() { continue }  // It has been folded already.
    parts = positions.filter(at => {
      at != whole and could_be.all(suite => could_be_same([suite], groups[at].suites))
    })

    for at in parts {
      part = replace(edit groups[at], Group {})
      groups[whole].take_in(part)
    }
  }
}
