// Evidence and a catalog, for tests.
import json
import ./catalog { Catalog, Component, Product }
import ./evidence { Address, Evidence }

// Basic and Pro are suites, and Complete is a suite with Pro inside it.
const sample_products = `
  [
    {"name": "Draw", "found_by": [{"name": "Draw"}, {"name": "Acme Draw"}],
     "patches": [{"name": "Draw Update *"}]},
    {"name": "Plot", "version_parts": 2},
    {"name": "Viewer", "free": true},
    {"name": "Write", "sold_separately": true},
    {"name": "Sheet"}, {"name": "Base"}, {"name": "Chat"},
    {"name": "Basic", "components": [{"product": "Write"}, {"product": "Sheet"}]},
    {"name": "Pro", "sold_separately": true, "components": [
      {"product": "Write"}, {"product": "Sheet"}, {"product": "Base"}, {"product": "Viewer"}]},
    {"name": "Complete", "components": [{"product": "Pro"}, {"product": "Chat"}]}
  ]
  `

pub fn sample_catalog() -> Catalog { Catalog(json.decode_strict<List<Product>>(sample_products)) }

// The file's name is also its key.
pub fn seen(file: Str, name: Str, version: Str) -> Evidence {
  Evidence { file, key: file, name, version }
}

// `older` has the keys that it supersedes, with spaces between them.
pub fn upgrade(file: Str, name: Str, version: Str, older: Str) -> Evidence {
  Evidence { ..seen(file, name, version), supersedes: older.words().map(key => copy key) }
}

pub fn link_to(key: Str) -> Address { Address { key } }

pub fn tag_text(attributes: Str, children: Str = "") -> Text {
  namespace = "http://standards.iso.org/iso/19770/-2/2015/schema.xsd"
  "<SoftwareIdentity xmlns='{namespace}' {attributes}>{children}</SoftwareIdentity>"
}

// A blank regid is left out.
pub fn software_id(unique_id: Str, regid: Str) -> Text {
  creator = if regid == "" { "" } else { "<tag_creator_regid>{regid}</tag_creator_regid>" }
  "<software_id><unique_id>{unique_id}</unique_id>{creator}</software_id>"
}

pub fn tag_text_of_2009(name: Str, major: Int, children: Str) -> Text {
  """
    <software_identification_tag xmlns='http://standards.iso.org/iso/19770/-2/2009/schema.xsd'>
      <product_title>{name}</product_title>
      <product_version><name>{major}.0</name>
        <numeric><major>{major}</major><minor>0</minor><build>0</build><review>0</review></numeric>
      </product_version>
      {children}
    </software_identification_tag>
    """
}

// Each key is given without its CFBundle.
pub fn plist_text(entries: [(Str, Str)]) -> Text {
  pairs = entries.map(((key, value)) => "<key>CFBundle{key}</key><string>{value}</string>")
  "<?xml version='1.0'?><plist version='1.0'><dict>{pairs.join("")}</dict></plist>"
}

// Each suite has the components in its name.
pub fn lettered(suites: [Str], sold_separately: Str = "", free: [Str] = []) -> Catalog {
  var products = Map<Text, Product>()
  for suite in suites {
    components = suite.char_list().map(letter => Component { product: "{letter}" })
    products[suite] = Product { name: suite, free: free.has(suite), components }
    for component in components {
      name = component.product
      products[name] = Product { name, sold_separately: sold_separately.contains(name) }
    }
  }

  Catalog(products.values())
}

pub fn installed(names: Str) -> List<Evidence> { names.words().map(name => seen(name, name, "1")) }
