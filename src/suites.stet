// Folds one computer's programs into installations: a suite and its components are one.
import graph
import ./catalog { Catalog }
import ./distinct { Distinct, could_be_same }
import ./evidence { Evidence }
import ./links { Links }
import ./programs { Program, Standing }
import ./version { Release }

// A paid installation needs one license, for any of its releases. It has several if it's a suite
// that's known only by components which several suites share.
pub data Installation { standing: Standing, releases: List<Release>, files: List<Evidence> }

// Programs that have been joined are one installation, and just one of them is its head.
type Joins { sets: graph.UnionFind, is_head: List<Bool> }

// A join that would close a circle is left out, so that the circle still counts once.
fn Joins.join(edit self, part: Size, whole: Size) {
  if @is_head[part] and @sets.union(part, whole) { @is_head[part] = false }
}

pub fn find_installations(
  programs: [Program],
  links: Links,
  catalog: Catalog,
) -> List<Installation> {
  var joins = Joins { sets: graph.UnionFind(), is_head: List.filled(programs.size, true) }
  join_by_links(edit joins, programs, links, catalog)
  counted_as = join_by_catalog(edit joins, programs, catalog)

  var by_set = Map<Size, Installation>()
  for at, program in programs {
    if joins.is_head[at] {
      by_set[joins.sets.find(at)] = Installation {
        standing: standing_of(program, counted_as[at], catalog),
        releases: counted_as[at],
        files: program.files,
      }
    }
  }

  for at, program in programs {
    if not joins.is_head[at] { by_set[joins.sets.find(at)].files.extend(program.files) }
  }

  by_set.values()
}

// A component needs no license if it may have come in a free suite.
fn standing_of(head: Program, releases: [Release], catalog: Catalog) -> Standing {
  if head.standing == :unrecognized { return :unrecognized }
  if releases.any(release => catalog.product(release.product).free) { :free } else { :paid }
}

// Joins programs to what their publishers say that they're part of.
fn join_by_links(edit joins: Joins, programs: [Program], links: Links, catalog: Catalog) {
  var owners = Map<Text, List<Size>>()
  for at, program in programs {
    for file in program.files { owners.get_or_insert(file.key, []).push_unique(at) }
  }

  for at in List.filled_by(programs.size, at => at).sorted_by(at => programs[at].rank()) {
    above = programs[at].files.flat_map(file => links.wholes_of(file))
    nearest = links.nearest(above, key => {
      (owners.get(key) else []).any(owner => may_include(programs, owner, at, catalog))
    })

    wholes = nearest.flat_map(
      key => owners[key].filter(owner => may_include(programs, owner, at, catalog))
    )
    if wholes.min_by(whole => programs[whole].rank()) is some(whole) { joins.join(at, whole) }
  }
}

// A link mustn't hide a paid program inside one that needs no license, or overrule the purchaser
// about one that's sold separately.
fn may_include(programs: [Program], whole_at: Size, part_at: Size, catalog: Catalog) -> Bool {
  if whole_at == part_at { return false }
  (whole, part) = (programs[whole_at], programs[part_at])
  if part.standing != :paid { return true }
  if whole.standing != :paid or may_be_from_free_suite(whole, catalog) { return false }
  not catalog.product(part.release.product).sold_separately
    or catalog.suites_including(part.release.product, part.full_version)
      .any(suite => suite.product == whole.release.product)
}

fn may_be_from_free_suite(program: Program, catalog: Catalog) -> Bool {
  catalog.is_only_in_suites(program.release.product)
    and catalog.suites_including(program.release.product, program.full_version)
      .any(suite => catalog.product(suite.product).free)
}

// Joins components to the suites that the catalog lists them in. Returns the releases that each
// program counts as.
fn join_by_catalog(
  edit joins: Joins,
  programs: [Program],
  catalog: Catalog,
) -> List<List<Release>> {
  var distinct = Distinct(), members = List<List<Size>>()
  for candidate in candidates_in_order(programs, catalog) {
    // A component that a link has placed is no sign of a second suite.
    if candidate.implies_suite and not joins.is_head[candidate.at] { continue }
    thing = place(edit distinct, candidate)
    if thing == members.size { members.push([]) }
    members[thing].push(candidate.at)
  }

  var counted_as: List<List<Release>> = programs.map(program => [program.release])
  for thing, together in members {
    for at in together {
      joins.join(at, together[0])
      counted_as[at] = distinct.things[thing]
    }
  }

  counted_as
}

// A recognized program, with the suites that it may have come in.
type Candidate { at: Size, release: Release, suites: List<Release>, implies_suite: Bool }

// A suite is in fewer suites than its components are, so it comes before them. Last come the
// components that can only join a suite which something else has shown to be there.
fn candidates_in_order(programs: [Program], catalog: Catalog) -> List<Candidate> {
  var candidates = List<Candidate>()
  for at, program in programs {
    if program.standing == :unrecognized { continue }
    suites = catalog.suites_including(program.release.product, program.full_version)
    implies_suite = suites.size > 0 and catalog.is_only_in_suites(program.release.product)
    candidates.push(Candidate { at, release: program.release, suites, implies_suite })
  }

  candidates.sorted_by(candidate => {
    release = candidate.release
    may_be_alone = not candidate.implies_suite
    is_last = may_be_alone and catalog.product(release.product).components.is_empty()
    (is_last, candidate.suites.size, may_be_alone, release.product[..], release.version.parts[..])
  })
}

// A program that's sold separately says nothing of which suite is installed. So it joins one only
// if it's included whichever that is.
fn place(edit distinct: Distinct, candidate: Candidate) -> Size {
  if candidate.implies_suite { return distinct.describe(candidate.suites) }
  suite = distinct.things.find_where(thing => {
    thing.all(release => could_be_same([release], candidate.suites))
  })

  suite else distinct.describe([candidate.release])
}
