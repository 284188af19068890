// Drawn catalogs of overlapping suites, and drawn computers that have their products.
import random
import ./catalog { Component, Product }
import ./evidence { Evidence }
import ./samples { link_to, seen }
import ./sketches { one_of }

// The first half are applications. Each of the rest may list any that come before it.
pub fn drawn_products(count: Size, edit rng: random.Rng) -> List<Product> {
  List.filled_by(count, at => {
    below = List.filled_by(if at < count / 2 { 0 } else { at }, other => other)
    listed = below.filter(other => rng.below(if other < count / 2 { 2 } else { 5 }) == 0)
    Product {
      name: "P{at}",
      free: rng.below(6) == 0,
      sold_separately: rng.below(2) == 0,
      components: listed.map(other => Component { product: "P{other}" }),
    }
  })
}

// Most of the files are linked to another, or are inside its folder. Some are unrecognized.
pub fn linked_files(products: [Product], edit rng: random.Rng) -> List<Evidence> {
  names = products.map(product => product.name) + ["Zap"]
  var files = List.filled_by(2 + rng.below(6), at => {
    seen("{at}", one_of(names, edit rng), one_of(["1", "1", "1", "2", ""], edit rng))
  })

  for at in 0..files.size {
    other = rng.below(files.size)
    match rng.below(4) {
      0 => files[at].belongs_to.push(link_to("{other}"))
      1 => files[other].components.push(link_to("{at}"))
      2 if other < at => {
        (files[at].source, files[other].source) = (:application, :application)
        files[at].inside = ["{other}"] + files[other].inside
      }
      else => {}
    }
  }

  files
}

// Whether the terms list one product in another, at any depth.
pub fn lists(products: [Product], suite: Str, part: Str) -> Bool {
  listing = products.first_where(product => product.name == suite) else return false
  listing.components.any(inner => inner.product == part or lists(products, inner.product, part))
}
