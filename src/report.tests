import ./catalog { Catalog, Component, Product }
import ./folding { fold }
import ./inventory { Computer }
import ./samples { seen }
import ./version { Version }

test "a shortage names only the first few of the licenses that ran out" {
  keys = List.filled_by(5, at => License {
    id: "K{at}",
    product: "Draw",
    quantity: 1,
    version: Version {},
  })

  need = Need { computer: Name("pc"), releases: [Release { product: "Draw", version: Version {} }] }
  day = time.date(Moment.epoch())
  expect why_short(need, keys[..3], day) == "nothing left of K0, K1, K2"
  expect why_short(need, keys, day) == "nothing left of K0, K1, K2 or 2 more"
}

test "a license's row shows all of its terms" {
  purchase = License {
    id: "PO",
    product: "Draw",
    quantity: 1,
    version: Version { parts: [3] },
    downgrade_to: Version {},
    also_covers: ["Lite"],
    computers: [],
  }

  expect terms_of(purchase, time.date(Moment.epoch()))
    == "Draw 3 or older, also Lite, named computers only"
  expect terms_of(License { ..purchase, covers_components: true }, time.date(Moment.epoch()))
    == "Draw 3 or older, covers components, also Lite, named computers only"
}

// Returns the rows of the Needed table, for computers that each have one of these programs.
fn rows_for(programs: [Str], products: [Product]) -> List<Text> {
  known = Catalog(products)
  computers = programs.map(name => Computer { name, found: fold([seen("a", name, "1")], known) })
  needs_table(entries(Inventory { computers }, :paid))[1..].map(row => row.words().list().join(" "))
}

fn product(name: Str, components: [Str] = []) -> Product {
  Product { name, components: components.map(part => Component { product: part }) }
}

test "components that show the same suites share a row" {
  suites = [product("Inner", ["B"]), product("X", ["A", "Inner"]), product("Y", ["A", "B"])]
  expect rows_for(["A", "B"], [product("A"), product("B")] + suites) == ["X 1 or Y 1 2 0 2"]
}

test "components share a row, however deeply each suite holds each of them" {
  var products: List<Product> = [product("A"), product("B")]
  for name in ["X", "Y", "Z"] {
    var suite = product(name, ["A", "B"])
    for edit component in suite.components {
      if each(true, false) { continue }
      inner = "{component.product} for {name}"
      products.push(product(inner, [component.product]))
      component.product = inner
    }

    products.push(suite)
  }

  expect rows_for(["A", "B"], products) == ["X 1 or Y 1 or Z 1 2 0 2"]
}

test "a gathered suite is listed with installed ones, and names its programs" {
  office = Release { product: "Office", version: Version { parts: [16] } }
  found = Installation { standing: :paid, releases: [office], files: [] }
  gathered = [
    Release { ..office, product: "Excel" },
    Release { product: "Word", version: Version {} },
  ]
  listed = [
    Entry { computer: "mac", installation: Installation { ..found, gathered } },
    Entry { computer: "pc", installation: found },
  ]
  expect listing(listed, _ => ": S")
    == ["Office 16: 2", "  mac: S (for Excel 16, Word (version unknown))", "  pc: S"]
  expect listed.map(entry => entry.need().is_gathered) == [true, false]
}
