// A loose pattern such as Office* can take a helper for a suite. So a suite that's folded into a
// host may be confined: it takes in only some of its components, and the other programs count as
// they would without it.
import ./catalog { Catalog }
import ./grouping { Grouping, Scope, Together }
import ./positions { positions_below }
import ./programs { Program }
import ./ties { Ties }

pub type Confinement =
  | unconfined               // It's grouped like any other program.
  | confined_to(List<Size>)  // It may take in only the programs at these positions.

// A suite that's linked as a part of one of its own components is that program's helper.
pub fn Confinement.by_link(suite: Size, ties: Ties, catalog: Catalog) -> Confinement {
  if not ties.programs[suite].is_suite(catalog) { return :unconfined }
  components = components_of(suite, ties.programs, catalog)
  others = components.filter(component => not ties.is_linked_as_part(suite, component))
  if others.size < components.size { :confined_to(others) } else { :unconfined }
}

// A suite inside an application vouches for nothing outside, unless a link says so.
pub fn Confinement.by_folder(suite: Size, host: Size, ties: Ties, catalog: Catalog) -> Confinement {
  if not ties.programs[suite].is_suite(catalog) { return :unconfined }
  folders = ties.folders_around(suite, host)
  :confined_to(components_of(suite, ties.programs, catalog).filter(component => {
    ties.programs[component].files.all(file => file.inside.any(key => folders.has(key)))
      or ties.is_linked_as_part(component, suite)
  }))
}

fn components_of(suite: Size, programs: [Program], catalog: Catalog) -> List<Size> {
  positions_below(programs.size).filter(at => programs[at].is_listed_in(programs[suite], catalog))
}

pub fn Confinement.renumbered(self, new_position: fn(Size) -> Size) -> Confinement {
  match self {
    :unconfined => :unconfined
    :confined_to(components) => :confined_to(components.map(new_position))
  }
}

// Groups each confined suite with what it takes in, and leaves only the other programs in the
// scope. `hosted` has the programs that were folded into a host, in the order in which they choose.
pub fn group_confined(
  hosted: Map<Size, Confinement>,
  edit scope: Scope,
  programs: [Program],
  catalog: Catalog,
) -> List<Together> {
  var groups = List<Together>()
  scope.among.retain(at => hosted.get(at) is none | some(:unconfined))
  for suite, confinement in hosted {
    :confined_to(components) = confinement else continue
    members = [suite] + taken_in(suite, components, scope, programs, catalog)
    scope.among.retain(at => not members.has(at))
    groups.push(Together { members, is_free: programs[suite].standing == :free })
  }

  groups
}

// Returns those of the components that the suite includes, and that no host or other suite takes
// first.
fn taken_in(
  suite: Size,
  components: [Size],
  scope: Scope,
  programs: [Program],
  catalog: Catalog,
) -> List<Size> {
  if components.is_empty() { return [] }
  others = scope.among.filter(at => {
    is_rival =
      programs[at].is_suite(catalog) and not programs[at].is_listed_in(programs[suite], catalog)
    is_rival or components.has(at)
  })

  contest = Grouping(programs, Scope { ..scope, among: [suite] + others }, [], catalog)
  won = contest.groups.first_where(group => group.members.first() == suite) else return []
  won.members.filter(at => not scope.is_hosted(at))
}
