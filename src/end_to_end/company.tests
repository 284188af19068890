// Builds a company's terms and files, and reads its report. In the terms, ' stands for ".
import server/scenarios { CommandResult }
import ../file_texts { plist_text, tag_text, tag_text_of_2009 }

// These are products that several subjects use.
pub const just_draw = `{'name': 'Draw'}`
pub const loose_draw = `{'name': 'Draw', 'found_by': [{'name': 'Draw*'}]}`

pub const home_and_business = `
  {'name': 'Home', 'components': [{'product': 'Sheet'}]},
  {'name': 'Business', 'components': [{'product': 'Sheet'}, {'product': 'Mail'}]},
  {'name': 'Sheet'}, {'name': 'Mail', 'sold_separately': true}
  `

pub fn terms_text(products: Str, licenses: [Text] = []) -> Text {
  "\{'products': [{products}], 'licenses': [{licenses.join(", ")}]}".replace("'", "\"")
}

pub fn suite_text(name: Str, components: [Text]) -> Text {
  listed = components.map(product => "\{'product': '{product}'}")
  "\{'name': '{name}', 'components': [{listed.join(", ")}]}"
}

// Returns a license. `more` has any other fields.
pub fn bought(id: Str, product: Str, quantity: Int, version: Str, more: Str = "") -> Text {
  var fields =
    "'id': '{id}', 'product': '{product}', 'quantity': {quantity}, 'version': '{version}'"
  if more != "" { fields.add(", {more}") }
  "\{{fields}}"
}

// Its path starts at the inventory.
pub data File { path: Text, text: Text }

// Here and below, the path comes without its ending. A blank version or id is left out.
pub fn tag_at(
  path: Str,
  name: Str,
  version: Str = "",
  id: Str = "",
  children: Str = "",
  more: Str = "",
) -> File {
  var attributes = "name='{name}' {more}"
  if version != "" { attributes.add(" version='{version}'") }
  if id != "" { attributes.add(" tagId='{id}'") }
  File { path: "{path}.swidtag", text: tag_text(attributes, children) }
}

pub const acme_regid = "regid.2001-01.com.acme"

pub fn tag_of_2009_at(path: Str, name: Str, major: Int, children: Str) -> File {
  File { path: "{path}.swidtag", text: tag_text_of_2009(name, major, children) }
}

pub fn plist_at(path: Str, entries: [(Str, Str)]) -> File {
  File { path: "{path}.plist", text: plist_text(entries) }
}

pub fn application_at(path: Str, name: Str, version: Str) -> File {
  entries: List<(Str, Str)> = [
    ("Name", name),
    ("PackageType", "APPL"),
    ("ShortVersionString", version),
  ]
  plist_at("{path}.app/Contents/Info", entries)
}

// These two are children for a tag. The ids have spaces between them.
pub const by_acme = "<Entity name='Acme' role='softwareCreator tagCreator'/>"

pub fn linked(relation: Str, ids: Str) -> Text {
  ids.words().map(id => "<Link rel='{relation}' href='swid:{id}'/>").join("")
}

// This company has nothing short, until PO-2 expires.
pub fn sample_terms() -> Text {
  products = `
    {'name': 'Office', 'components': [{'product': 'Write'}]},
    {'name': 'Write'}, {'name': 'Draw'}, {'name': 'Viewer', 'free': true}
    `
  terms_text(products, [
    bought("PO-1", "Office", 1, "16", "'downgrade_to': '9'"),
    bought("PO-2", "Draw", 3, "any", "'expires': '2027-06-30'"),
  ])
}

pub fn sample_files() -> List<File> {
  [tag_at("pc/office", "Office", "16.0", "o16"), tag_at("pc/draw", "Draw")]
}

pub fn refused(message: Str) -> CommandResult {
  CommandResult { exit_code: 2, stderr: "licensecount: {message}\n" }
}

pub fn lines_under(title: Str, printed: Str) -> List<Text> {
  rest = printed.cut_text("\n\n{title}\n").1 else return []
  rest.cut_text("\n\n").0.lines().map(line => copy line.trim())
}
