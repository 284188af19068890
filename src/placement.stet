// Decides what each of a computer's programs counts as, by its hosts and then by the catalog.
import ./catalog { Catalog }
import ./confinement { Confinement, group_confined }
import ./grouping { Grouping, Scope, Showing }
import ./hosts { Hosts }
import ./outlines { Outline }
import ./positions { positions_below }
import ./programs { Program }
import ./version { Release }

// What a program counts as: one of the things that the catalog tells apart, or else the
// unrecognized program at this position.
pub type Place = thing(Size) | unrecognized(Size)

pub type Placement {
  pub readonly scope: Scope,
  pub readonly grouping: Grouping,
  joins: Joins,             // These join programs to their hosts, and then to their groups.
  own_places: List<Place>,  // Each program would count as this, if it were joined to no other.
  in_free_groups: Set<Size>,
}

// Where a host leads in the end is known only once everything is placed. So this places the
// programs again, without the hosts that hid any, until none is hidden.
pub fn Placement.new(outline: Outline, way: [Showing], catalog: Catalog) -> Placement {
  var trusted = copy outline.hosts
  loop {
    placed = place(outline.programs, trusted, way, catalog)
    misplaced = placed.wrongly_hosted(outline.programs, catalog)
    if misplaced.is_empty() { return placed }
    for at in misplaced { trusted[at].remove(0) }
  }
}

// Folds each program into its first host, then groups the confined suites, and then the rest.
fn place(programs: [Program], hosts: [Hosts], way: [Showing], catalog: Catalog) -> Placement {
  positions = positions_below(programs.size)
  var joins = Joins { heads: positions, wholes: List.filled(programs.size, none) }
  var hosted = Map<Size, Confinement>()
  for at in positions.sorted_by(at => programs[at].rank()) {
    host = hosts[at].first() else continue
    joins.join(at, host.at)
    if joins.heads[at] != at { hosted[at] = host.confinement }
  }

  var scope = Scope { among: positions, heads: joins.heads }
  confined = group_confined(hosted, edit scope, programs, catalog)
  grouping = Grouping(programs, scope, way, catalog)
  var in_free_groups = Set<Size>()
  for group in confined + grouping.groups {
    for at in group.members { joins.join(at, group.members[0]) }
    if group.is_free { in_free_groups.extend(group.members) }
  }

  var own_places = positions.map(at => Place.unrecognized(at))
  for thing, group in grouping.groups {
    for at in group.members { own_places[at] = :thing(thing) }
  }

  Placement { scope, grouping, joins, own_places, in_free_groups }
}

pub fn Placement.places(self) -> List<Place> { @joins.heads.map(head => @own_places[head]) }

pub fn Placement.is_head(self, at: Size) -> Bool { @joins.heads[at] == at }

// Returns the releases that each paid installation could be.
pub fn Placement.needs(self) -> List<List<Release>> {
  var needs = List<List<Release>>()
  for place in Set.of(@places()) {
    :thing(thing) = place else continue
    if not @grouping.groups[thing].is_free { needs.push(@grouping.distinct.things[thing]) }
  }

  needs
}

// Returns the programs whose host hides them, or hides a component that goes with them.
fn Placement.wrongly_hosted(self, programs: [Program], catalog: Catalog) -> Set<Size> {
  hidden = positions_below(programs.size).filter(at => {
    @is_inside_own_component(at, programs, catalog) or @is_wrongly_free(at, programs, catalog)
  })

  // One that's inside another hidden program may be hidden only by that one's host, so it waits.
  outermost = hidden.filter(at => not @joins.path(at)[1..].any(whole => hidden.has(whole)))
  Set.of(outermost.map(at => {
    @joins.path(at).first_where(step => @scope.is_hosted(step))
      else panic("only a host hides a program")
  }))
}

fn Placement.is_wrongly_free(self, at: Size, programs: [Program], catalog: Catalog) -> Bool {
  needs_no_license = match @own_places[@joins.heads[at]] {
    :thing(thing) => @grouping.groups[thing].is_free
    :unrecognized(head) => programs[head].standing == :unrecognized
  }

  programs[at].standing == :paid
    and needs_no_license
    and not @is_free_by_terms(at, programs, catalog)
}

// An application's own helpers are free if it is.
fn Placement.is_free_by_terms(self, at: Size, programs: [Program], catalog: Catalog) -> Bool {
  for step in @joins.path(at) {
    if programs[step].product_key() != programs[at].product_key() { break }
    if @in_free_groups.has(step) or programs[step].may_be_from_free_suite(catalog) { return true }
  }

  false
}

fn Placement.is_inside_own_component(
  self,
  at: Size,
  programs: [Program],
  catalog: Catalog,
) -> Bool {
  @scope.is_hosted(at) and @joins.path(at).any(step => {
    @scope.is_hosted(step) and programs[@scope.heads[step]].is_listed_in(programs[at], catalog)
  })
}

// Programs that have been joined are one installation. Each has the position of the one that heads
// it, and of the one that it was joined to.
type Joins { heads: List<Size>, wholes: List<Size?> }

// A join that would close a circle is left out, so that the circle still counts once.
fn Joins.join(edit self, part: Size, whole: Size) {
  new_head = @heads[whole]
  if @heads[part] != part or new_head == part { return }
  @wholes[part] = whole
  for edit head in @heads {
    if head == part { head = new_head }
  }
}

// Returns this program and those that lead from it to its head.
fn Joins.path(self, part: Size) -> List<Size> {
  var steps: List<Size> = [part]
  while @wholes[steps[steps.size - 1]] is some(whole) { steps.push(whole) }
  steps
}
