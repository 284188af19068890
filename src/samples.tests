// Evidence and a catalog, for tests.
import json
import ./catalog { Catalog, Component, Product }
import ./evidence { Address, Evidence }

// Basic and Pro are suites, and Complete is a suite with Pro inside it.
const sample_products = `
  [
    {"name": "Draw", "found_by": [{"name": "Draw"}, {"name": "Acme Draw"}],
     "patches": [{"name": "Draw Update *"}]},
    {"name": "Plot", "version_parts": 2},
    {"name": "Viewer", "free": true},
    {"name": "Write", "sold_separately": true},
    {"name": "Sheet"}, {"name": "Base"}, {"name": "Chat"},
    {"name": "Basic", "components": [{"product": "Write"}, {"product": "Sheet"}]},
    {"name": "Pro", "sold_separately": true, "components": [
      {"product": "Write"}, {"product": "Sheet"}, {"product": "Base"}, {"product": "Viewer"}]},
    {"name": "Complete", "components": [{"product": "Pro"}, {"product": "Chat"}]}
  ]
  `

pub fn sample_catalog() -> Catalog { catalog_of(sample_products) }

pub fn catalog_of(products: Str) -> Catalog { Catalog(json.decode_strict<List<Product>>(products)) }

// The file's name is also its key.
pub fn seen(file: Str, name: Str, version: Str) -> Evidence {
  Evidence { file, key: file, name, version }
}

// `older` has the keys that it supersedes, with spaces between them.
pub fn upgrade(file: Str, name: Str, version: Str, older: Str) -> Evidence {
  Evidence { ..seen(file, name, version), supersedes: older.words().map(key => copy key) }
}

// `around` has the keys of the folders, nearest first, with spaces between them.
pub fn in_folders(file: Evidence, around: Str) -> Evidence {
  Evidence { ..file, inside: around.words().map(key => copy key) }
}

// Its key is its folder.
pub fn application(folder: Str, name: Str, version: Str, around: Str = "") -> Evidence {
  Evidence { ..in_folders(seen(folder, name, version), around), source: :application }
}

// `wholes` has keys, with spaces between them.
pub fn part_of(file: Evidence, wholes: Str) -> Evidence {
  Evidence { ..file, belongs_to: wholes.words().map(link_to) }
}

pub fn link_to(key: Str) -> Address { Address { key } }

// Each suite has the components in its name.
pub fn lettered(suites: [Str], sold_separately: Str = "", free: [Str] = []) -> Catalog {
  var products = Map<Text, Product>()
  for suite in suites {
    components = suite.char_list().map(letter => Component { product: "{letter}" })
    products[suite] = Product { name: suite, free: free.has(suite), components }
    for component in components {
      name = component.product
      products[name] = Product { name, sold_separately: sold_separately.contains(name) }
    }
  }

  Catalog(products.values())
}

pub fn installed(names: Str) -> List<Evidence> { names.words().map(name => seen(name, name, "1")) }
