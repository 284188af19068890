// Decides what each of a computer's programs counts as, by its links and then by the catalog.
import ./catalog { Catalog }
import ./grouping { Grouping, Linking, Showing }
import ./programs { Program }
import ./version { Release }

// A program that another may be folded into by a link or a folder. A suite that may be only a
// helper is confined there: it can take in just the programs in `may_take`, and has no effect on
// the rest.
pub data Host { at: Size, may_take: List<Size>? }

// A program goes to the first of its hosts, unless that would hide it.
pub type Hosts = List<Host>

// A computer's programs, with the hosts of each.
pub data Outline { programs: List<Program>, hosts: List<Hosts> }

// What a program counts as: one of the things that the catalog tells apart, or else the
// unrecognized program at this position.
pub type Place = thing(Size) | unrecognized(Size)

pub type Placement {
  pub readonly grouping: Grouping,
  pub readonly linking: Linking,
  linked: Joins,            // These are the joins that links and folders make.
  joins: Joins,             // These have the catalog's too.
  own_places: List<Place>,  // Each program would count as this, if it were joined to no other.
}

// Where a link leads in the end is known only once everything is placed. So this places the
// programs again, without the links that hid any, until none is hidden.
pub fn Placement.new(outline: Outline, way: [Showing], catalog: Catalog) -> Placement {
  var trusted = copy outline.hosts
  loop {
    placed = place(outline.programs, trusted, way, catalog)
    hiding = placed.hiding_links(outline.programs, catalog)
    if hiding.is_empty() { return placed }
    for at in hiding { trusted[at].remove(0) }
  }
}

fn place(programs: [Program], hosts: [Hosts], way: [Showing], catalog: Catalog) -> Placement {
  positions = List.filled_by(programs.size, at => Size(at))
  var linked = Joins { heads: positions, wholes: List.filled(programs.size, none) }
  var confined = Map<Size, List<Size>>()
  for at in positions.sorted_by(at => programs[at].rank()) {
    host = hosts[at].first() else continue
    linked.join(at, host.at)
    if linked.heads[at] != at and host.may_take is some(parts) { confined[at] = parts }
  }

  var joins = copy linked
  var linking = Linking { heads: linked.heads, set_aside: Set.of(confined.keys()) }
  for suite, parts in confined {
    for at in taken_in_by(suite, parts, programs, linking, catalog) {
      joins.join(at, suite)
      linking.set_aside.add(at)
    }
  }

  grouping = Grouping(programs, linking, way, catalog)
  var own_places = positions.map(at => Place.unrecognized(at))
  for thing, together in grouping.members {
    for at in together {
      joins.join(at, together[0])
      own_places[at] = :thing(thing)
    }
  }

  Placement { grouping, linking, linked, joins, own_places }
}

// Returns those of the parts that a confined suite includes, and that no link or other suite takes
// first.
fn taken_in_by(
  suite: Size,
  parts: [Size],
  programs: [Program],
  linking: Linking,
  catalog: Catalog,
) -> List<Size> {
  if parts.is_empty() { return [] }
  var among = copy linking
  for at, program in programs {
    is_rival = program.is_suite(catalog) and not program.is_listed_in(programs[suite], catalog)
    if not is_rival and not parts.has(at) { among.set_aside.add(at) }
  }

  _ = among.set_aside.swap_remove(suite)
  grouping = Grouping(programs, among, [], catalog)
  together = grouping.members.first_where(members => members.first() == suite) else return []
  together.filter(at => linking.heads[at] == at)
}

pub fn Placement.places(self) -> List<Place> { @joins.heads.map(head => @own_places[head]) }

pub fn Placement.is_head(self, at: Size) -> Bool { @joins.heads[at] == at }

// Returns the releases that each paid installation could be.
pub fn Placement.needs(self, catalog: Catalog) -> List<List<Release>> {
  var needs = List<List<Release>>()
  for place in Set.of(@places()) {
    :thing(thing) = place else continue
    releases = @grouping.distinct.things[thing]
    if not catalog.has_free(releases) { needs.push(releases) }
  }

  needs
}

// Returns the programs whose link or folder hides them, or hides a component that goes with them.
fn Placement.hiding_links(self, programs: [Program], catalog: Catalog) -> Set<Size> {
  hidden = List.filled_by(programs.size, at => Size(at)).filter(at => {
    @is_inside_own_component(at, programs, catalog) or @is_wrongly_free(at, programs, catalog)
  })

  // One that's inside another hidden program may be hidden only by that one's link, so it waits.
  outermost = hidden.filter(at => not @joins.path(at)[1..].any(whole => hidden.has(whole)))
  Set.of(outermost.map(at => {
    @joins.path(at).first_where(step => @is_linked(step)) else panic("only a link hides a program")
  }))
}

fn Placement.is_wrongly_free(self, at: Size, programs: [Program], catalog: Catalog) -> Bool {
  head = @joins.heads[at]
  programs[at].standing == :paid
    and (programs[head].standing == :unrecognized or @is_in_free_thing(head, catalog))
    and not @is_free_by_terms(at, programs, catalog)
}

// An application's own helpers are free if it is.
fn Placement.is_free_by_terms(self, at: Size, programs: [Program], catalog: Catalog) -> Bool {
  for step in @joins.path(at) {
    if not programs[step].is_release_of(programs[at]) { break }
    if @is_in_free_thing(step, catalog)
        or @is_taken_in_by_free_suite(step, programs)
        or programs[step].may_be_from_free_suite(catalog) {
      return true
    }
  }

  false
}

fn Placement.is_in_free_thing(self, at: Size, catalog: Catalog) -> Bool {
  @own_places[at] is :thing(thing) and catalog.has_free(@grouping.distinct.things[thing])
}

// A confined suite is no thing of its own.
fn Placement.is_taken_in_by_free_suite(self, at: Size, programs: [Program]) -> Bool {
  not @is_linked(at) and @joins.wholes[at] is some(suite) and programs[suite].standing == :free
}

fn Placement.is_inside_own_component(
  self,
  at: Size,
  programs: [Program],
  catalog: Catalog,
) -> Bool {
  @is_linked(at) and @joins.path(at).any(step => {
    @is_linked(step) and programs[@linked.heads[step]].is_listed_in(programs[at], catalog)
  })
}

fn Placement.is_linked(self, at: Size) -> Bool { @linked.heads[at] != at }

// Programs that have been joined are one installation. Each has the position of the one that heads
// it, and of the one that it was joined to.
type Joins { heads: List<Size>, wholes: List<Size?> }

// A join that would close a circle is left out, so that the circle still counts once.
fn Joins.join(edit self, part: Size, whole: Size) {
  new_head = @heads[whole]
  if @heads[part] != part or new_head == part { return }
  @wholes[part] = whole
  for edit head in @heads {
    if head == part { head = new_head }
  }
}

// Returns this program and those that lead from it to its head.
fn Joins.path(self, part: Size) -> List<Size> {
  var steps: List<Size> = [part]
  while @wholes[steps[steps.size - 1]] is some(whole) { steps.push(whole) }
  steps
}
