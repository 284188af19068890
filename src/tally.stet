// Keeps track of the least shortage as installations come and go, so that a change can be tried
// without matching the whole company again. Licenses are known here only by their positions.

// Installations that may use the same licenses are of one kind. This is its position among the
// nodes.
pub type Kind = Size

// As many units as possible are always in use.
pub type Tally {
  nodes: List<Node>,  // The licenses come first, and then the kinds.
  marks: List<Mark>,  // There's one for each node.
  license_count: Size,
  edges: List<Edge> = [],
  kinds: Map<List<Size>, Kind> = Map(),
  pub readonly needed: Int = 0,
  licensed: Int = 0,
  searches: Int = 0,
}

type Node {
  unmatched: Int = 0,         // These are a license's spare units, or a kind's short installations.
  edges: Set<Size> = Set(),   // A license leaves out the kinds that have no installations now.
  in_use: Set<Size> = Set(),  // These are the edges that carry a unit.
}

// What the searches have found out about a node.
type Mark {
  is_stuck: Bool = false,  // If so, it's a license from which no spare unit can be reached.
  last_search: Int = 0,    // This is the last search that reached it,
  reached_by: Size = 0,    // and this is the edge that it came by.
}

type Edge { kind: Kind, license: Size, used: Int = 0 }

fn Edge.other_end(self, node: Size) -> Size {
  if node == @kind { @license } else { @kind }
}

pub fn Tally.new(quantities: [Int]) -> Tally {
  Tally {
    nodes: quantities.map(quantity => Node { unmatched: quantity }),
    marks: List.filled(quantities.size, Mark {}),
    license_count: quantities.size,
  }
}

pub fn Tally.shortage(self) -> Int { @needed - @licensed }

// Returns the kind of installation that may use just these licenses.
pub fn Tally.kind_for(edit self, licenses: [Size]) -> Kind {
  if @kinds.get(licenses) is some(known) { return known }
  kind = @nodes.size
  @nodes.push(Node {})
  @marks.push(Mark {})
  for license in licenses {
    _ = @nodes[kind].edges.add(@edges.size)
    @edges.push(Edge { kind, license })
  }

  @kinds[licenses] = kind
  kind
}

pub fn Tally.add(edit self, kind: Kind) {
  if @is_absent(kind) {
    for at in @nodes[kind].edges.keys() { _ = @nodes[@edges[at].license].edges.add(at) }
  }

  @needed += 1
  @add_and_match(kind)
}

pub fn Tally.remove(edit self, kind: Kind) {
  @needed -= 1
  if @nodes[kind].unmatched > 0 {
    @nodes[kind].unmatched -= 1
  } else {
    held = @nodes[kind].in_use.keys().first() else panic("only what was added is removed")
    @change_use(held, -1)
    @licensed -= 1
    @add_and_match(@edges[held].license)
  }

  if @is_absent(kind) {
    for at in @nodes[kind].edges.keys() { _ = @nodes[@edges[at].license].edges.swap_remove(at) }
  }
}

// Marks the kinds that can use only the licenses which short installations are waiting for. Those
// are all taken by such kinds. So after any change, the shortage is at least what it is now, plus
// the marked installations that came, less those that went.
pub fn Tally.scarce_kinds(self) -> List<Bool> {
  var is_scarce = List.filled(@nodes.size, false)
  var queue = @kinds.values().filter(kind => @nodes[kind].unmatched > 0)
  while queue.pop() is some(node) {
    if replace(edit is_scarce[node], true) { continue }
    for at in (if node >= @license_count { @nodes[node].edges } else { @nodes[node].in_use }) {
      queue.push(@edges[at].other_end(node))
    }
  }

  for licenses, kind in @kinds {
    is_scarce[kind] = licenses.all(license => is_scarce[license])
  }

  is_scarce
}

fn Tally.is_absent(self, kind: Kind) -> Bool {
  @nodes[kind].unmatched == 0 and @nodes[kind].in_use.is_empty()
}

fn Tally.change_use(edit self, at: Size, change: Int) {
  @edges[at].used += change
  for end in [@edges[at].kind, @edges[at].license] {
    edit in_use = @nodes[end].in_use
    _ = if @edges[at].used > 0 { in_use.add(at) } else { in_use.swap_remove(at) }
  }
}

// Gives a node one more unit or installation, and matches it if moving others makes that possible.
fn Tally.add_and_match(edit self, start: Size) {
  @nodes[start].unmatched += 1
  if @nodes[start].unmatched > 1 { return }  // It can do no better than the one before it.
  var node = @find_partner(start) else return
  @nodes[start].unmatched -= 1
  @nodes[node].unmatched -= 1
  @licensed += 1

  // The path's edges gain a unit and lose one in turn.
  var change = 1
  while node != start {
    at = @marks[node].reached_by
    @change_use(at, change)
    node = @edges[at].other_end(node)
    change = -change
  }
}

// Searches for an unmatched node of the other sort. It goes out by any edge, and back by one that's
// in use. A search that fails shows which nodes are stuck, or no longer are, and that spares later
// ones from going through all the licenses that are used up.
fn Tally.find_partner(edit self, start: Size) -> Size? {
  is_for_unit = start >= @license_count
  @searches += 1
  @marks[start].last_search = @searches
  var queue: List<(Size, Bool)> = [(start, true)], done = 0
  while done < queue.size {
    (node, is_outward) = queue[done]
    done += 1
    for at in (if is_outward { @nodes[node].edges } else { @nodes[node].in_use }) {
      other = @edges[at].other_end(node)
      edit mark = @marks[other]
      if mark.last_search == @searches or (is_for_unit and mark.is_stuck) { continue }
      (mark.last_search, mark.reached_by) = (@searches, at)
      if is_outward and @nodes[other].unmatched > 0 { return other }
      queue.push((other, not is_outward))
    }
  }

  for (node, _) in queue {
    @marks[node].is_stuck = is_for_unit and node < @license_count
  }

  none
}
