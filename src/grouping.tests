// Checks folding against a plain model, on drawn catalogs. Products are numbers here, and each can
// include only those with lower numbers.
import random
import ./catalog { Component, Product }
import ./folding { fold }
import ./samples { seen }
import ./sketches { one_of }

const applications = 5  // The rest of the products are suites.
const products = 11

type Listed { components: List<Int>, sold_separately: Bool }
type Item { product: Int, version: Int? }
type World { listed: List<Listed>, installed: List<Item> }
type Counted { could_be: List<Item>, items: List<Item> }

fn drawn_world(versions: [Int?], edit rng: random.Rng) -> World {
  thirds_sold_separately = rng.below(3)
  listed = List.filled_by(products, product => {
    below = List.filled_by(if product < applications { 0 } else { product }, other => Int(other))
    Listed {
      components: below.filter(other => rng.below(if other < applications { 3 } else { 10 }) == 0),
      sold_separately: rng.below(3) < thirds_sold_separately,
    }
  })

  var installed = List<Item>()
  for _ in 0..1 + rng.below(12) {
    product = rng.below(if rng.below(4) == 0 { products } else { applications })
    item = Item { product, version: one_of(versions, edit rng) }
    if not installed.any(other => other.fits(item) or item.fits(other)) { installed.push(item) }
  }

  World { listed, installed }
}

fn World.count(self) -> List<Counted> {
  known = Catalog(List.filled_by(@listed.size, at => Product {
    name: "{at}",
    sold_separately: @listed[at].sold_separately,
    components: @listed[at].components.map(product => Component { product: "{product}" }),
  }))

  files = List.filled_by(@installed.size, at => {
    seen("{at}", "{@installed[at].product}", @installed[at].version.map(major => "{major}") else "")
  })

  fold(files, known).installations.map(found => Counted {
    could_be: found.releases.map(release => Item {
      product: number(release.product),
      version: release.version.parts.first(),
    }),
    items: found.files.map(file => @installed[number(file.file)]),
  })
}

fn number(text: Str) -> Int { text.to_int() else panic("the names are numbers") }

fn Item.fits(self, other: Item) -> Bool {
  @product == other.product and (@version is none or @version == other.version)
}

fn World.includes(self, whole: Item, part: Item) -> Bool {
  part.fits(whole)
    or @listed[whole.product].components.any(product => @includes(Item { ..whole, product }, part))
}

fn World.stands_alone(self, item: Item) -> Bool {
  @listed[item.product].sold_separately
    or not @listed.any(suite => suite.components.has(item.product))
}

fn World.every_release(self) -> List<Item> {
  List.filled_by(2 * @listed.size, at => Item { product: at / 2, version: 1 + at % 2 })
}

// Returns the suites that can be bought and have all of these.
fn World.suites_with(self, items: [Item]) -> List<Item> {
  @every_release()
    .filter(suite => @stands_alone(suite) and items.all(item => @includes(suite, item)))
}

fn World.fewest_suites_with(self, items: [Item]) -> Int {
  first = items.first() else return 0
  sizes = @suites_with([first])
    .map(suite => 1 + @fewest_suites_with(items.filter(item => not @includes(suite, item))))
  sizes.min() else panic("every component has a suite")
}

fn World.infers_fewest_suites(self) -> Bool {
  shown = @installed.filter(item => @stands_alone(item))
  unexplained = @installed.filter(item => not shown.any(whole => @includes(whole, item)))
  inferred = @count().filter(found => not found.could_be.any(item => shown.has(item)))
  inferred.size == @fewest_suites_with(unexplained)
}

test "no more suites are inferred than trying every suite needs" (seed: u64) {
  var rng = random.new(seed)
  for _ in 0..5 {
    world = drawn_world([1, 1, 1, 2], edit rng)
    expect world.infers_fewest_suites()
  }
}

// Drawn catalogs seldom have the chains of overlapping suites in which a first choice goes wrong.
test "nor in any catalog whose suites have one or two of four components" {
  var listed = List.filled(4, Listed { components: [], sold_separately: false })
  for first in 0..4 {
    for second in first..4 {
      if each(false, true) {
        listed.push(Listed { components: [first, second], sold_separately: false })
      }
    }
  }

  installed = List.filled_by(4, product => Item { product, version: 1 })
  expect World { listed, installed }.infers_fewest_suites()
}

test "whichever an installation is, one release of it includes all that it cites" (seed: u64) {
  var rng = random.new(seed)
  for _ in 0..5 {
    world = drawn_world([1, 2, none], edit rng)
    for found in world.count() {
      fitting =
        world.every_release().filter(whole => found.items.all(item => world.includes(whole, item)))
      expect found.could_be.size > 0
      expect found.could_be.all(vague => fitting.any(whole => vague.fits(whole)))
    }
  }
}

test "nothing is counted beside a suite that surely includes it" (seed: u64) {
  var rng = random.new(seed)
  for _ in 0..5 {
    world = drawn_world([1, 2, none], edit rng)
    counted = world.count()
    for whole in counted {
      for part in counted {
        if part == whole { continue }
        expect not whole.could_be.all(suite => part.items.all(item => world.includes(suite, item)))
      }
    }
  }
}

test "an inferred suite can take a license for any suite that has its components" (seed: u64) {
  var rng = random.new(seed)
  for _ in 0..5 {
    world = drawn_world([1, 2, none], edit rng)
    for found in world.count() {
      if found.items.any(item => world.stands_alone(item)) { continue }
      expect world.suites_with(found.items)
        .all(suite => found.could_be.any(item => item.fits(suite)))
    }
  }
}
