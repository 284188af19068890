// Hands out licenses so that as many installations as possible get one. Both are known here only by
// their positions. A flow algorithm proposes the answer, and a proved check decides on it.
import graph

// A license that an installation may use. Among equally full assignments, the cheapest is chosen.
pub data Choice { license: Size, cost: u32 }

// One installation's choices, which others with the same ones can share.
pub type Choices = Frozen<List<Choice>>

// For each installation, the license that it uses, if any.
pub type Assignment = List<Size?>

pub spec fn covered(assignment: [Size?]) -> Int { assignment.count(given => given is not none) }

pub spec fn uses_of(assignment: [Size?], license: Int) -> Int {
  assignment.count(given => given is some(used) and used == license)
}

pub spec fn is_allowed(choices: [Choices], quantities: [Int], assignment: [Size?]) -> Bool {
  assignment.size == choices.size
    and (every license, quantity in quantities { uses_of(assignment, license) <= quantity })
    and every at, given in assignment {
      if given is some(license) {
        license < quantities.size and choices[at].any(choice => choice.license == license)
      }
    }
}

pub fn assign(choices: [Choices], quantities: [Int]) -> Assignment {
  require quantities.all(quantity => quantity >= 0)
  require choices.all(list => list.all(choice => choice.license < quantities.size))
  claim is_allowed(choices, quantities, result)
  claim every other: Assignment {
    if is_allowed(choices, quantities, other) { covered(other) <= covered(result) }
  }

  claim every at, given in result {
    if given is none {
      every choice in choices[at] {
        uses_of(result, choice.license) == quantities[choice.license]
      }
    }
  }

  (assignment, is_scarce) = propose(choices, quantities)
  if not passes_check(choices, quantities, assignment, is_scarce) {
    panic("a maximum flow gives an allowed assignment and its bottleneck")
  }

  prove every other: Assignment {
    if is_allowed(choices, quantities, other) { covered(other) <= covered(assignment) }
  } by {
    none_covers_more(choices, quantities, assignment, is_scarce, other)
  }

  assignment
}

// Returns an assignment, and for each license whether it's part of the bottleneck. Installations
// with the same choices share a node, so the network stays small however many computers there are.
fn propose(choices: [Choices], quantities: [Int]) -> (Assignment, List<Bool>) {
  var groups = Map<List<Choice>, List<Size>>()
  for at, list in choices { groups.get_or_insert(list.value, []).push(at) }

  // The nodes are the licenses, the groups, the source and the sink. The first edges are the
  // groups' choices, in order.
  source = quantities.size + groups.size
  sink = source + 1
  var edges = List<Edge>(), demands = List<Edge>()
  for list, members in groups {
    node = quantities.size + demands.size
    capacity = u32(members.size)
    demands.push(Edge { from: source, to: node, capacity })
    for choice in list {
      edges.push(Edge { from: node, to: choice.license, capacity, cost: choice.cost })
    }
  }

  edges.append(demands)
  for license, quantity in quantities {
    edges.push(Edge { from: license, to: sink, capacity: u32(min(quantity, choices.size + 1)) })
  }

  flow = cheapest_flow(edges, source, sink)
  var assignment: Assignment = List.filled(choices.size, none), edge = 0
  for list, members in groups {
    var served = 0
    for choice in list {
      for _ in 0..flow.edge_flows[edge] {
        assignment[members[served]] = choice.license
        served += 1
      }

      edge += 1
    }
  }

  (assignment, copy flow.is_source_side[..quantities.size])
}

type Edge { from: Int, to: Int, capacity: u32, cost: u32 = 0 }

// The sink has to be the last node.
fn cheapest_flow(edges: [Edge], source: Size, sink: Size) -> graph.Flow {
  network = graph.Network.from_edges(sink + 1, edges.map(edge => (edge.from, edge.to)))
    else panic("every edge joins two of the nodes")
  capacities = edges.map(edge => edge.capacity)
  network.min_cost_flow(source, sink, capacities, edges.map(edge => edge.cost), Int.max_value())
}

spec fn is_marked(marks: [Bool], license: Int) -> Bool {
  0 <= license < marks.size and marks[license]
}

// The scarce licenses are used up, and whoever holds one or goes without can use no other kind. So
// moving one of them only moves the shortage.
spec fn is_bottleneck(
  choices: [Choices],
  quantities: [Int],
  assignment: [Size?],
  is_scarce: [Bool],
) -> Bool {
  assignment.size == choices.size
    and (every license, quantity in quantities {
      if is_marked(is_scarce, license) { uses_of(assignment, license) == quantity }
    })
    and every at, given in assignment {
      (given is some(license) and not is_marked(is_scarce, license))
        or every choice in choices[at] { is_marked(is_scarce, choice.license) }
    }
}

fn passes_check(
  choices: [Choices],
  quantities: [Int],
  assignment: [Size?],
  is_scarce: [Bool],
) -> Bool {
  claim if result { is_allowed(choices, quantities, assignment) }
  claim if result { is_bottleneck(choices, quantities, assignment, is_scarce) }

  if assignment.size != choices.size or is_scarce.size != quantities.size { return false }
  for at, given in assignment {
    if given is some(license) {
      if not choices[at].any(choice => choice.license == license) { return false }
      if not is_scarce[license] { continue }
    }

    if not choices[at].all(choice => is_scarce[choice.license]) { return false }
  }

  used = count_uses(assignment, quantities.size)
  every license, quantity in quantities {
    if is_scarce[license] { used[license] == quantity } else { used[license] <= quantity }
  }
}

// Returns how many installations use each license.
pub fn count_uses(assignment: [Size?], license_count: Size) -> List<Int> {
  claim result.size == license_count
  claim every license in 0..license_count { result[license] == uses_of(assignment, license) }

  var used = List.filled(license_count, 0)
  for given in assignment {
    if given is some(license) { used[license] += 1 }
  }

  used
}

// Another assignment can't use more of the scarce licenses, and can give the rest only to
// installations that already hold one of the rest.
proof fn none_covers_more(
  choices: [Choices],
  quantities: [Int],
  assignment: [Size?],
  is_scarce: [Bool],
  other: [Size?],
) {
  require is_allowed(choices, quantities, assignment), is_allowed(choices, quantities, other)
  require is_bottleneck(choices, quantities, assignment, is_scarce)
  claim covered(other) <= covered(assignment)

  fewer_scarce_uses(other, assignment, is_scarce, quantities.size)
  fewer_plentiful_uses(other, assignment, is_scarce)
  covered_splits(other, is_scarce, quantities.size)
  covered_splits(assignment, is_scarce, quantities.size)
}

spec fn scarce_uses(assignment: [Size?], is_scarce: [Bool], below: Int) -> Int {
  assignment.count(
    given => given is some(license) and license < below and is_marked(is_scarce, license)
  )
}

spec fn is_plentiful(given: Size?, is_scarce: [Bool]) -> Bool {
  given is some(license) and not is_marked(is_scarce, license)
}

spec fn plentiful_uses(assignment: [Size?], is_scarce: [Bool]) -> Int {
  assignment.count(given => is_plentiful(given, is_scarce))
}

proof fn covered_splits(assignment: [Size?], is_scarce: [Bool], license_count: Int) {
  require every given in assignment {
    if given is some(license) { license < license_count }
  }

  claim covered(assignment)
    == scarce_uses(assignment, is_scarce, license_count) + plentiful_uses(assignment, is_scarce)
}

proof fn scarce_uses_step(assignment: [Size?], is_scarce: [Bool], license: Int) {
  claim scarce_uses(assignment, is_scarce, license + 1)
    == scarce_uses(assignment, is_scarce, license)
      + (if is_marked(is_scarce, license) { uses_of(assignment, license) } else { 0 })
}

proof fn fewer_scarce_uses(a: [Size?], b: [Size?], is_scarce: [Bool], below: Int) {
  require every license in 0..below {
    if is_marked(is_scarce, license) { uses_of(a, license) <= uses_of(b, license) }
  }

  decreases below
  claim scarce_uses(a, is_scarce, below) <= scarce_uses(b, is_scarce, below)

  if below > 0 {
    fewer_scarce_uses(a, b, is_scarce, below - 1)
    scarce_uses_step(a, is_scarce, below - 1)  // One side gains its uses of the last license,
    scarce_uses_step(b, is_scarce, below - 1)  // and so does the other.
  }
}

proof fn fewer_plentiful_uses(a: [Size?], b: [Size?], is_scarce: [Bool]) {
  require a.size == b.size
  require every at in 0..a.size {
    if is_plentiful(a[at], is_scarce) { is_plentiful(b[at], is_scarce) }
  }

  claim plentiful_uses(a, is_scarce) <= plentiful_uses(b, is_scarce)

  if a.size > 0 {
    fewer_plentiful_uses(a[..a.size - 1], b[..b.size - 1], is_scarce)
  }
}
