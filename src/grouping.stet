// Groups one computer's recognized programs by the suites that the catalog lists them in.
import ./catalog { Catalog }
import ./cover { Searched, combinations }
import ./distinct { Distinct, all_divisions, allowed_by_both, could_be_same, is_within }
import ./positions { positions_below }
import ./programs { Program }
import ./version { Release }

// The positions of programs that count as one, with the one that best shows what that is first.
pub data Together { members: List<Size>, is_free: Bool }

pub data Grouping {
  distinct: Distinct,
  groups: List<Together>,  // There's one for each thing, which is empty if it's inside another.
  is_settled: Bool,        // Otherwise the search for the fewest suites stopped early.
  has_choice: Bool,        // Otherwise no program could show several suites, so there's one way.
}

// A way to count a computer says which suites some of its programs are taken to show. The usual way
// says nothing, and leaves that to the catalog.
pub type Way = List<Showing>
pub data Showing { program: Release, suites: List<Release> }

// What the links and folders have settled before the programs are grouped.
pub data Scope {
  among: List<Size>,  // Only the programs at these positions are grouped.
  heads: List<Size>,  // Each program's hosts lead to this one, which may be itself.
}

// Whether a link or a folder has folded this program into another.
pub fn Scope.is_hosted(self, at: Size) -> Bool { @heads[at] != at }

pub fn Grouping.new(
  programs: [Program],
  scope: Scope,
  way: [Showing],
  catalog: Catalog,
) -> Grouping {
  var candidates = candidates_in_order(programs, scope, catalog)
  for edit candidate in candidates {
    release = programs[candidate.members[0]].release
    if way.first_where(showing => showing.program == release) is some(showing) {
      candidate.could_be = showing.suites
    }
  }

  var distinct = Distinct()
  things = distinct.describe_all(candidates.map(candidate => candidate.description(catalog)))

  var groups = List.filled(distinct.things.size, Group {})
  for at, candidate in candidates { groups[things.found[at]].merge(candidate) }
  fold_into_suites(edit groups, scope, catalog)
  found = List.filled_by(groups.size, thing => Together {
    members: groups[thing].members,
    is_free: catalog.has_free(distinct.things[thing]),
  })

  Grouping {
    distinct,
    groups: found,
    is_settled: things.is_complete,
    has_choice: candidates.any(candidate => candidate.could_be.size > 1),
  }
}

// Returns each of the equally few sets of suites, with each narrowing of them. It stops at `most`.
pub fn ways_to_group(
  programs: [Program],
  scope: Scope,
  catalog: Catalog,
  most: Size,
) -> Searched<List<Way>> {
  candidates = candidates_in_order(programs, scope, catalog)
  sold_separately = candidates.filter(candidate => {
    catalog.is_sold_separately(programs[candidate.members[0]].release.product)
  })

  divisions = all_divisions(candidates.map(candidate => candidate.description(catalog)), most)
  var ways = List<Way>()
  for division in divisions.found {
    var groups = List.filled(division.size, Group {})
    for thing, together in division {
      for at in together { groups[thing].merge(candidates[at]) }
    }

    // What's inside another suite is no sign of one that could take more in.
    var folded = copy groups
    fold_into_suites(edit folded, scope, catalog)
    choices = List.filled_by(groups.size, at => {
      parts = if folded[at].members.is_empty() { sold_separately[..0] } else { sold_separately }
      narrowings(groups[at].could_be, parts, most).map(suites => {
        groups[at].members.map(member => Showing { program: programs[member].release, suites })
      })
    })

    combined = combinations(choices, most - ways.size)
    ways.extend(combined.found)
    if not combined.is_complete { return Searched { found: ways, is_complete: false } }
  }

  Searched { found: ways, is_complete: divisions.is_complete }
}

// Returns these suites, and then those of them that include each choice of the parts. It stops once
// it has more than `most`.
fn narrowings(suites: [Release], parts: [Group], most: Size) -> List<List<Release>> {
  var found = Set<List<Release>>()
  _ = found.add(suites)
  for part in parts {
    if found.size > most { break }
    for wider in found.keys() {
      narrower = wider.filter(suite => could_be_same([suite], part.suites))
      if narrower.size > 0 { _ = found.add(narrower) }
    }
  }

  found.keys()
}

type Group {
  members: List<Size> = [],
  could_be: List<Release> = [],  // The members show that one of these is installed.
  suites: List<Release> = [],    // Each of these may include every member.
}

// Returns a group for each program. A suite is in fewer suites than its components are, so it comes
// before them.
fn candidates_in_order(programs: [Program], scope: Scope, catalog: Catalog) -> List<Group> {
  var candidates = List<Group>()
  for at in scope.among {
    program = programs[at]
    if program.standing == :unrecognized { continue }

    // A vague version can join a suite that lists a more exact one, but is no sign of that suite.
    (product, version) = (program.release.product, program.full_version)
    suites = for_sale(catalog.suites_that_may_include(product, version), catalog)
    if not catalog.counts_as_suite(product, version) {
      candidates.push(Group { members: [at], could_be: [program.release], suites })
    } else if not scope.is_hosted(at) {
      // A component that's folded into a host is no sign of a second suite.
      could_be = for_sale(catalog.suites_including(product, version), catalog)
      candidates.push(Group { members: [at], could_be, suites })
    }
  }

  candidates.sorted_by(group => {
    program = programs[group.members[0]]
    (not group.could_be.has(program.release), group.suites.size, program.rank())
  })
}

// A suite that's only sold inside larger ones counts as those, and they're listed too.
fn for_sale(suites: [Release], catalog: Catalog) -> List<Release> {
  suites.filter(suite => not catalog.counts_as_suite(suite.product, suite.version))
}

// A component that may have come in a free suite is no sign of a paid one.
fn Group.description(self, catalog: Catalog) -> List<Release> {
  free = @could_be.filter(release => catalog.product(release.product).free)
  if free.is_empty() { @could_be } else { free }
}

fn Group.merge(edit self, other: Group) {
  if @members.is_empty() {
    self = other
  } else {
    @could_be = allowed_by_both(@could_be, other.could_be)
    @take_in(other)
  }
}

fn Group.take_in(edit self, part: Group) {
  @members.extend(part.members)
  @suites = allowed_by_both(@suites, part.suites)
}

// A program that's sold separately says nothing of which suite is installed. So it joins one only
// if it's included whichever that is. Suites with vague versions go last, and choose from what's
// left.
fn fold_into_suites(edit groups: [Group], scope: Scope, catalog: Catalog) {
  positions = positions_below(groups.size)
  for whole in positions.sorted_by(at => (groups[at].is_vague(catalog), groups[at].suites.size)) {
    could_be = groups[whole].could_be
    if could_be.is_empty() { continue }  // It has been folded already.
    var parts = positions.filter(at => {
      at != whole and could_be.all(suite => could_be_same([suite], groups[at].suites))
    })

    for suite in could_be {
      exact = fullest_release(suite, groups[whole], parts.map(at => groups[at]), scope, catalog)
        else break
      parts.retain(at => groups[at].is_included_in(exact))
    }

    for at in parts {
      part = replace(edit groups[at], Group {})
      groups[whole].take_in(part)
    }
  }
}

fn Group.is_vague(self, catalog: Catalog) -> Bool {
  @could_be.any(
    release => release.version.parts.size < catalog.product(release.product).version_parts
  )
}

fn Group.is_included_in(self, suite: Release) -> Bool {
  @suites.any(wide => is_within(suite, wide))
}

// However vague its version, a suite is just one release. It's taken to be the one with the parts
// that are linked to it, then the one that saves the most licenses, and in the end the oldest.
fn fullest_release(
  suite: Release,
  whole: Group,
  parts: [Group],
  scope: Scope,
  catalog: Catalog,
) -> Release? {
  possible = allowed_by_both([suite], parts.flat_map(part => part.suites))
  possible.min_by(release => {
    inside = parts.filter(part => part.is_included_in(release))
    linked = inside.count(part => scope.heads[part.members[0]] == scope.heads[whole.members[0]])
    saved = inside.count(part => part.needs_license(scope, catalog))
    (-linked, -saved, -inside.size, release.version.parts[..])
  })
}

fn Group.needs_license(self, scope: Scope, catalog: Catalog) -> Bool {
  not scope.is_hosted(@members[0]) and not catalog.has_free(@could_be)
}
