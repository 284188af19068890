// Splits a computer's programs into families that can choose their ways apart. Ten choices that
// have nothing to do with each other are then twenty ways to try, and not a thousand.
import graph
import ./catalog { Catalog }
import ./license { License }
import ./outlines { Outline }
import ./positions { positions_below }

// Products are related if one is listed in the other, or if one license covers both. A change among
// some related products moves no license that another product could use.
pub type Families { eldest: Map<Text, Text> }  // One product stands for all that are related to it.

pub fn Families.new(catalog: Catalog, licenses: [License]) -> Families {
  covered_together =
    licenses.flat_map(purchase => { purchase.also_covers.map(other => (purchase.product, other)) })

  pairs = catalog.listings() + covered_together
  edges = pairs + pairs.map(((one, other)) => (other, one))
  products = Set.of(edges.map(edge => edge.0)).keys()
  var eldest = Map<Text, Text>()
  for related in graph.strongly_connected_components(products, edges) {
    for product in related { eldest[product] = related[0] }
  }

  Families { eldest }
}

// A program stays with its hosts, since it goes where they go.
pub fn Families.split(self, whole: Outline) -> List<Outline> {
  var together = graph.UnionFind(), first_of = Map<Text, Size>()
  for at, program in whole.programs {
    for host in whole.hosts[at] { _ = together.union(at, host.at) }
    family = @eldest.get(program.release.product) else program.release.product
    _ = together.union(at, first_of.get_or_insert(family, at))
  }

  positions_below(whole.programs.size)
    .group_by(at => together.find(at))
    .values()
    .map(members => whole.only(members))
}
