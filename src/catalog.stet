// The purchaser's products: how each is recognized, and which suites include it.
import graph
import json { Json }
import ./evidence { Evidence }
import ./pattern { Name, Pattern }
import ./version { Release, Version }

// A file meets a rule if it matches every pattern that's given.
pub data Rule {
  name: Pattern? = none,
  id: Pattern? = none,
  publisher: Pattern? = none,
  edition: Pattern? = none,
}
  where name is not none or id is not none or publisher is not none or edition is not none,
    "needs a name, an id, a publisher or an edition"

pub data Component {
  product: Text,
  version: Version = Version {},
  suite_version: Version? = none,  // Without this, the suite is numbered as its component is.
}

pub type VersionParts = Size where it >= 1

pub data Product {
  name: Text,
  found_by: List<Rule>? = none,  // Without this, it's found by its name.
  patches: List<Rule> = [],      // These find the patches whose files don't say what they are.
  free: Bool = false,
  sold_separately: Bool = false,
  version_parts: VersionParts = 1,
  components: List<Component> = [],
}

pub Product is Json

pub type Catalog {
  products: Map<Text, Product>,
  rules: List<(Rule, Recognition)>,          // The first that a file meets decides.
  memberships: Map<Text, List<Membership>>,  // The key is the component's name.
  pub readonly version_depth: Size,          // No later part of any version makes a difference.
}

pub data Recognition { product: Text, is_patch: Bool }
type Membership { suite: Text, component: Component }

// Something in the purchaser's terms that makes no sense.
pub data Mistake { message: Text }

pub fn Catalog.new(products: [Product]) -> Catalog {
  depths = products.flat_map(product => {
    product.components.map(component => component.version.parts.size) + [product.version_parts]
  })

  var catalog = Catalog {
    products: Map(),
    rules: rules_of(products),
    memberships: Map(),
    version_depth: depths.max() else 0,
  }

  var names = Set<Text>()
  for product in products {
    if not names.add(Name(product.name).key) {
      fail Mistake { message: "product {product.name} is listed twice" }
    }

    catalog.products[product.name] = product
    for component in product.components {
      membership = Membership { suite: product.name, component }
      catalog.memberships.get_or_insert(component.product, []).push(membership)
    }
  }

  for product in products { catalog.check_components(product) }
  catalog
}

// Patches come first, since "Office Update 3" is likely to match Office's own pattern too.
fn rules_of(products: [Product]) -> List<(Rule, Recognition)> {
  var for_patches = List<(Rule, Recognition)>(), for_software = List<(Rule, Recognition)>()
  for product in products {
    for rule in product.patches {
      for_patches.push((rule, Recognition { product: product.name, is_patch: true }))
    }

    by_name: List<Rule> = [Rule { name: Pattern.exactly(Name(product.name)) }]
    for rule in (product.found_by else by_name) {
      for_software.push((rule, Recognition { product: product.name, is_patch: false }))
    }
  }

  for_patches + for_software
}

fn Catalog.check_components(self, suite: Product) {
  around = @with_its_suites(suite.name)
  for component in suite.components {
    if not @products.has(component.product) {
      fail Mistake { message: "product {suite.name}: {component.product} isn't among the products" }
    }

    if around.has(component.product) {
      fail Mistake { message: "product {suite.name} is a component of itself" }
    }
  }
}

fn Catalog.with_its_suites(self, product: Text) -> Set<Text> {
  graph.reachable([product], name => @memberships_of(name).map(each_one => each_one.suite))
}

fn Catalog.memberships_of(self, product: Str) -> [Membership] { @memberships.get(product) else [] }

pub fn Catalog.find(self, name: Str) -> read Product? { @products.get(name) }

pub fn Catalog.product(self, name: Str) -> read Product {
  @find(name) else panic("the name came from this catalog")
}

pub fn Catalog.recognize(self, found: Evidence) -> Recognition? {
  (name, id) = (Name(found.name), Name(found.id))
  publisher = Name(found.publisher)
  edition = Name(if found.edition == "" { found.assumed_edition } else { found.edition })
  for (rule, recognition) in @rules {
    if accepts(rule.name, name)
        and accepts(rule.id, id)
        and accepts(rule.publisher, publisher)
        and accepts(rule.edition, edition) {
      return recognition
    }
  }

  none
}

fn accepts(wanted: Pattern?, found: Name) -> Bool {
  if wanted is some(pattern) { pattern.matches(found) } else { true }
}

// Keeps only as much of a version as the product is licensed by.
pub fn Catalog.release(self, product: Str, version: Version) -> Release {
  Release { product, version: version.shortened(@product(product).version_parts) }
}

pub fn Catalog.has_free(self, releases: [Release]) -> Bool {
  releases.any(release => @product(release.product).free)
}

// Whether a suite has any version of a product, directly or through another suite.
pub fn Catalog.lists(self, suite: Str, product: Str) -> Bool { @contents_of(suite).has(product) }

// Whether this product needs a license, whichever suite it came in.
pub fn Catalog.is_always_paid(self, product: Str) -> Bool {
  @with_its_suites(product).all(name => not @product(name).free)
}

// Whether this is a paid suite that has, at any version or depth, a program that's sold separately.
pub fn Catalog.can_gather(self, suite: Str) -> Bool {
  not @product(suite).free and @contents_of(suite).any(part => @is_sold_separately(part))
}

fn Catalog.contents_of(self, suite: Str) -> Set<Text> {
  graph.reachable(@components_of(suite), inner => @components_of(inner))
}

// Returns each suite paired with each product that's directly in it.
pub fn Catalog.listings(self) -> List<(Text, Text)> {
  @products.keys().flat_map(suite => @components_of(suite).map(part => (suite, part)))
}

fn Catalog.components_of(self, suite: Str) -> List<Text> {
  @product(suite).components.map(component => component.product)
}

// Whether this product needs a license of its own where it's in none of its suites.
pub fn Catalog.is_sold_separately(self, name: Str) -> Bool {
  product = @product(name)
  product.sold_separately and not product.free
}

// Whether the only way to buy this product is to buy a suite.
pub fn Catalog.is_only_in_suites(self, name: Str) -> Bool {
  product = @product(name)
  @memberships.has(name) and not product.sold_separately and not product.free
}

// Whether this version of a product can only have come in a suite.
pub fn Catalog.counts_as_suite(self, product: Str, version: Version) -> Bool {
  @is_only_in_suites(product) and @nearest_suites(Release { product, version }).size > 0
}

// Returns the suites that include this version of a product, directly or through another suite.
pub fn Catalog.suites_including(self, product: Str, version: Version) -> List<Release> {
  @suites_above(Release { product, version }, inner => @nearest_suites(inner))
}

// Returns the suites that include any of the versions that this one could mean.
pub fn Catalog.suites_that_may_include(self, product: Str, version: Version) -> List<Release> {
  @suites_above(Release { product, version }, inner => {
    listed = @memberships_of(inner.product).map(membership => membership.component.version)
    meanings = Set.of([inner.version] + listed.filter(exact => inner.version.includes(exact)))
    meanings.keys().flat_map(meaning => @nearest_suites(Release { ..inner, version: meaning }))
  })
}

fn Catalog.suites_above(
  self,
  part: Release,
  nearest: fn(Release) -> List<Release>,
) -> List<Release> {
  var suites = List<Release>()
  for suite in graph.reachable(nearest(part), nearest) {
    suites.push_unique(@release(suite.product, suite.version))
  }

  suites
}

fn Catalog.nearest_suites(self, inner: Release) -> List<Release> {
  @memberships_of(inner.product).filter_map(membership => {
    component = membership.component
    if not component.version.includes(inner.version) { return none }
    Release { product: membership.suite, version: component.suite_version else inner.version }
  })
}
