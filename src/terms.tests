import ./folding
import ./samples { seen }
import ./version { Version }

const products = `[{"name": "Write"}, {"name": "Office", "components": [{"product": "Write"}]}]`
const office = `{"id": "PO", "product": "Office", "quantity": 5, "version": "16"}`

fn read_licenses(licenses: Str) -> Terms {
  Terms.read("\{\"products\": {products}, \"licenses\": [{licenses}]}")
}

fn refusal(licenses: Str) -> Text {
  _ = read_licenses(licenses) catch Mistake(mistake) { return mistake.message }
  "accepted"
}

test "every term is read" {
  more = `"16", "downgrade_to": "any", "computers": ["Sales-*"], "expires": "2027-06-30"`
  purchase = read_licenses(office.replace(`"16"`, more)).licenses[0]
  expect purchase.quantity == 5 and purchase.version.parts == [16]
  expect purchase.oldest_version().is_any() and purchase.expires?.month == 6
  expect purchase.computers?.size == 1
}

test "a byte-order mark is allowed" {
  expect Terms.read("\u{feff}" + `{"products": [], "licenses": []}`).licenses.is_empty()
}

test "a field that's misspelled, missing or out of range is refused" {
  (right, wrong) = each(
    ("5", "-1"),
    ("5", "1.5"),
    ("16", "16.x"),
    (`, "version": "16"`, ""),
    ("5", `5, "expiry": "2020-01-01"`),
  )
  expect read_licenses(office.replace(right, wrong)) fails json.Error { .. }
}

test "terms that can't be applied are refused" {
  expect refusal("{office}, {office}") == "license PO is listed twice"
  expect refusal(office.replace("Office", "Ofice")) == "license PO: Ofice isn't among the products"
  expect refusal(office.replace("5", `5, "also_covers": ["X"]`))
    == "license PO: X isn't among the products"
  expect refusal(office.replace("5", `5, "downgrade_to": "17"`))
    == "license PO: downgrade_to is newer than version"
  expect refusal(office.replace("Office", "Write")).contains("mark it sold_separately")
  expect refusal(office.replace("16", "16.5")).contains("version_parts of Office to 2")
  expect refusal(office.replace("16", "16.0")) == "accepted"
}

// Studio has Paint 2.5 and 3, and so the other versions of Paint count as themselves.
fn studio_terms(licenses: Str) -> Terms {
  studio = `
    {"name": "Paint", "version_parts": 2},
    {"name": "Studio", "components": [
      {"product": "Paint", "version": "2.5", "suite_version": "5"},
      {"product": "Paint", "version": "3", "suite_version": "6"}]}
    `
  Terms.read("\{\"products\": [{studio}], \"licenses\": [{licenses}]}")
}

fn accepts_paint(version: Str, oldest: Str) -> Bool {
  fields = "'product': 'Paint', 'version': '{version}', 'downgrade_to': '{oldest}'"
  _ = studio_terms("\{'id': 'PO', 'quantity': 1, {fields}}".replace("'", "\"")) catch Mistake(_) {
    return false
  }

  true
}

test "a version of a component that no suite has can be licensed" { expect accepts_paint("4", "4") }

test "a component's license is refused only if nothing that it covers counts as itself" {
  bounds: List<Text> = ["any", "2", "2.5", "2.6", "3", "3.1", "4"]
  (newest, oldest) = (each(bounds), each(bounds))
  purchase = License {
    id: "PO",
    product: "Paint",
    quantity: 1,
    version: Version.leading(newest),
    downgrade_to: Version.leading(oldest),
  }

  known = studio_terms("").catalog
  is_of_use = bounds.any(version => {
    counted = folding.fold([seen("a", "Paint", version)], known).installations[0]
    counted.releases.any(release => purchase.allows_release(release))
  })

  if is_of_use or newest == oldest { expect accepts_paint(newest, oldest) == is_of_use }
}

test "only a paid suite with a separately sold program may cover components" {
  listed = `
    {'name': 'Word', 'sold_separately': true}, {'name': 'Spell'},
    {'name': 'Viewer', 'sold_separately': true, 'free': true},
    {'name': 'Office', 'components': [{'product': 'Word'}]},
    {'name': 'Starter', 'components': [{'product': 'Word'}], 'free': true},
    {'name': 'Complete', 'components': [{'product': 'Starter'}]},
    {'name': 'Tools', 'components': [{'product': 'Spell'}, {'product': 'Viewer'}]}
    `
  product = each("Word", "Viewer", "Office", "Starter", "Complete", "Tools")
  covers = each(true, false)
  purchase = "'id': 'PO', 'product': '{product}', 'quantity': 1, 'version': '1'"
    + ", 'also_covers': ['Office'], 'covers_components': {covers}"
  text = "\{'products': [{listed}], 'licenses': [\{{purchase}}]}".replace("'", "\"")
  if covers and product is not ("Office" | "Complete") {
    expect Terms.read(text) fails Mistake { .. }
  } else {
    expect Terms.read(text).licenses[0].covers_components == covers
  }
}
