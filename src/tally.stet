// Keeps track of the least shortage as installations come and go, so that a change can be tried
// without matching the whole company again. Licenses are known here only by their positions.

// Installations that may use the same licenses are of one kind. This is its position among the
// nodes.
pub type Kind = Size

// As many units as possible are always in use.
pub type Tally {
  nodes: List<Node>,  // The licenses come first, and then the kinds.
  license_count: Size,
  edges: List<Edge> = [],
  kinds: Map<List<Size>, Kind> = Map(),
  needed: Int = 0,
  licensed: Int = 0,
  searches: Int = 0,
}

type Node {
  unmatched: Int = 0,  // These are a license's spare units, or a kind's short installations.
  edges: List<Size> = [],
  is_stuck: Bool = false,  // If so, no spare unit can be reached from it.
  last_search: Int = 0,    // This is the last search that reached it,
  reached_by: Size = 0,    // and this is the edge that it came by.
}

type Edge { kind: Kind, license: Size, used: Int = 0 }

fn Edge.other_end(self, node: Size) -> Size {
  if node == @kind { @license } else { @kind }
}

pub fn Tally.new(quantities: [Int]) -> Tally {
  Tally {
    nodes: quantities.map(quantity => Node { unmatched: quantity }),
    license_count: quantities.size,
  }
}

pub fn Tally.shortage(self) -> Int { @needed - @licensed }

// Returns the kind of installation that may use just these licenses.
pub fn Tally.kind_for(edit self, licenses: [Size]) -> Kind {
  if @kinds.get(licenses) is some(known) { return known }
  kind = @nodes.size
  @nodes.push(Node {})
  for license in licenses {
    @nodes[kind].edges.push(@edges.size)
    @nodes[license].edges.push(@edges.size)
    @edges.push(Edge { kind, license })
  }

  @kinds[licenses] = kind
  kind
}

pub fn Tally.add(edit self, kind: Kind) {
  @needed += 1
  @offer(kind)
}

pub fn Tally.remove(edit self, kind: Kind) {
  @needed -= 1
  if @nodes[kind].unmatched > 0 {
    @nodes[kind].unmatched -= 1
    return
  }

  held = @nodes[kind].edges.first_where(at => @edges[at].used > 0)
    else panic("only an installation that was added is removed")
  @edges[held].used -= 1
  @licensed -= 1
  @offer(@edges[held].license)
}

// Gives a node one more unit or installation, and matches it if moving others makes that possible.
fn Tally.offer(edit self, start: Size) {
  @nodes[start].unmatched += 1
  if @nodes[start].unmatched > 1 { return }  // It can do no better than the one before it.
  var node = @find_partner(start) else return
  @nodes[start].unmatched -= 1
  @nodes[node].unmatched -= 1
  @licensed += 1

  // The path's edges gain a unit and lose one in turn.
  var change = 1
  while node != start {
    edit edge = @edges[@nodes[node].reached_by]
    edge.used += change
    node = edge.other_end(node)
    change = -change
  }
}

// Searches for an unmatched node of the other sort. It goes out by any edge, and back by one that's
// in use. A search that fails shows which nodes are stuck, or no longer are, and that spares later
// ones from going through all the licenses that are used up.
fn Tally.find_partner(edit self, start: Size) -> Size? {
  is_for_unit = start >= @license_count
  @searches += 1
  @nodes[start].last_search = @searches
  var queue: List<(Size, Bool)> = [(start, true)], done = 0
  while done < queue.size {
    (node, is_outward) = queue[done]
    done += 1
    for index in 0..@nodes[node].edges.size {
      at = @nodes[node].edges[index]
      if not is_outward and @edges[at].used == 0 { continue }
      other = @edges[at].other_end(node)
      edit reached = @nodes[other]
      if reached.last_search == @searches or (is_for_unit and reached.is_stuck) { continue }
      reached.last_search = @searches
      reached.reached_by = at
      if is_outward and reached.unmatched > 0 { return other }
      queue.push((other, not is_outward))
    }
  }

  for (node, _) in queue { @nodes[node].is_stuck = is_for_unit }
  none
}
