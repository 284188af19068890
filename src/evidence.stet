// What one file says about software, in the same form for a tag and for a property list.
import unicode
import ./parsers { Bundle, Malformed, Parsers, Tag }
import ./version { is_too_large }

pub type Role =
  | software    // It's installed.
  | patch       // It changes other software.
  | supplement  // It adds to another tag.
  | installer   // It could be installed.
  | outdated    // Another tag corrects it, which only the computer's other files can show.
  | superseded  // An upgrade left it behind, which only those can show too.

pub type Source =
  | tag_of_2015
  | tag_of_2009
  | application    // It's the main property list of an .app folder.
  | property_list  // It's any other.

// A key is what the files on one computer call each other by: a tag's id, or a bundle's folder.
pub data Evidence {
  file: Text,
  key: Text,
  creator: Text = "",
  source: Source = :tag_of_2015,
  role: Role = :software,
  name: Text,
  version: Text,
  id: Text = "",
  publisher: Text = "",
  edition: Text = "",
  assumed_edition: Text = "",  // If it can't give one, the computer's other files may.
  revision: Int = 0,
  belongs_to: List<Address> = [],  // This is what it's part of, patches or adds to.
  components: List<Address> = [],  // These are its parts.
  supersedes: List<Text> = [],  // These are keys, since only a link of 2009 could give a regid.
  inside: List<Text> = [],  // These are the keys of the applications around it, nearest first.
}

// An id of 2009 is unique only among one creator's tags, so such a tag or link may give that
// creator's regid too.
pub data Address { key: Text, creator: Text = "" }

pub fn Address.agrees_with(self, other: Address) -> Bool {
  @key == other.key and (@creator == other.creator or @creator == "" or other.creator == "")
}

pub fn Evidence.is_tag(self) -> Bool { @source is :tag_of_2015 | :tag_of_2009 }

pub fn Evidence.address(self) -> Address { Address { key: @key, creator: @creator } }

pub fn Evidence.folders(self) -> List<Address> { @inside.map(key => Address { key }) }

pub type Format = swidtag | xml | plist

pub fn Format.of_file(file: Str) -> Format? {
  // A Mac that copies x to another kind of disk puts its attributes in ._x.
  if (file.cut_last('/').1 else file).starts_with("._") { return none }
  (_, extension) = file.cut_last('.')
  Format.from_name((try extension).lower_ascii())
}

// Returns none for a sound file that describes no software, such as an application's preferences.
pub fn read(file: Str, format: Format, contents: [u8]) -> Evidence? {
  match format {
    :plist => of_bundle(file, Parsers.read_bundle(contents))
    :xml if Parsers.is_property_list(contents) => of_bundle(file, Parsers.read_bundle(contents))
    :xml => of_tag(file, try Parsers.read_tag(contents))
    :swidtag => {
      tag = Parsers.read_tag(contents)
        else fail Malformed { reason: "not a software identification tag" }
      of_tag(file, tag)
    }
  }
}

fn of_tag(file: Str, tag: Tag) -> Evidence {
  name = unicode.trim(tag.name)
  if name.is_empty() { fail Malformed { reason: "the tag has no name" } }
  role = role_of(tag)
  Evidence {
    file,
    key: if tag.tag_id.is_blank() { "file:{file}" } else { tag_key(tag.tag_id) },
    creator: unicode.name_key(tag.creator),
    source: if tag.is_of_2009 { :tag_of_2009 } else { :tag_of_2015 },
    role,
    name,
    version: checked_version(tag.version),
    id: tag.tag_id.trim(),
    publisher: tag.publisher.trim(),
    edition: tag.edition.trim(),
    revision: revision_of(tag),
    belongs_to: match role {
      :software => links_of(tag, ["parent"])
      :patch => links_of(tag, ["patches"])
      :supplement => links_of(tag, ["supplemental"])
      :installer | :outdated | :superseded => []
    },
    components: links_of(tag, ["component", "feature"]),
    supersedes: links_of(tag, ["supersedes"]).map(link => link.key),
    inside: enclosing_bundles(file).reversed(),
  }
}

fn role_of(tag: Tag) -> Role {
  if is_set("corpus", tag.corpus) { return :installer }
  if is_set("supplemental", tag.supplemental) { return :supplement }
  if is_set("patch", tag.patch) or links_of(tag, ["patches"]).size > 0 { return :patch }
  :software
}

// A flag that can't be understood is refused, since a guess could count a patch as software.
fn is_set(attribute: Str, value: Str) -> Bool {
  match value.trim().lower_ascii() {
    "true" | "1" => true
    "false" | "0" | "" => false
    else => fail Malformed { reason: "{attribute} is neither true nor false" }
  }
}

fn revision_of(tag: Tag) -> Int {
  if tag.tag_version.is_blank() { return 0 }
  tag.tag_version.trim().to_int() else fail Malformed { reason: "tagVersion isn't a whole number" }
}

// An unknown version would join whichever release is beside it, so one that's too large is refused.
fn checked_version(text: Str) -> Text {
  if is_too_large(text) { fail Malformed { reason: "the version is too large" } }
  text.trim()
}

fn tag_key(id: Str) -> Text { "swid:" + id.trim().lower_ascii().trim_prefix("swid:") }

fn links_of(tag: Tag, relations: [Str]) -> List<Address> {
  tag.links
    .filter(link => relations.has(link.relation.trim()))
    .map(link => Address { key: tag_key(link.target), creator: unicode.name_key(link.creator) })
}

fn of_bundle(file: Str, bundle: Bundle) -> Evidence? {
  if not describes_application(file, bundle) { return none }
  names = [bundle.display_name, bundle.name, bundle.identifier]
  name = try names.first_where(each_name => not each_name.is_blank())

  // A bare build number, such as 4512, would look like another major version.
  has_only_build = bundle.short_version.is_blank() and bundle.build_version.has('.')
  version = if has_only_build { bundle.build_version } else { bundle.short_version }

  var bundles = enclosing_bundles(file)
  own_key = if is_main_property_list(file) { bundles.pop() } else { none }
  Evidence {
    file,
    key: own_key else "file:{file}",
    source: if own_key is none { :property_list } else { :application },
    name: unicode.trim(name),
    version: checked_version(version),
    id: bundle.identifier.trim(),
    inside: bundles.reversed(),
  }
}

// Frameworks, plug-ins and services have types of their own. Some applications leave theirs out, or
// misspell it. But so do preferences and other bundles, which only their folders then show.
fn describes_application(file: Str, bundle: Bundle) -> Bool {
  is_main_property_list(file) or match bundle.package_type.trim() {
    "APPL" => true
    "" => folder_of(file).lower_ascii() is not "preferences" | "contents" | "resources"
    else => false
  }
}

// Returns the name of the folder that a file is directly in, or "" if that's its computer's.
fn folder_of(file: Str) -> Str {
  (path, some(_)) = file.cut_last('/') else return ""
  path.cut_last('/').1 else path
}

fn is_main_property_list(file: Str) -> Bool {
  [".app/contents/info.plist", ".app/info.plist"].any(
    ending => file.lower_ascii().ends_with(ending)
  )
}

// Returns the keys of the applications that a file is inside, outermost first.
fn enclosing_bundles(file: Str) -> List<Text> {
  var keys = List<Text>(), key = "app:"
  for folder in file.split('/') {
    key.add("{folder}/")
    if folder.lower_ascii().ends_with(".app") { keys.push(key) }
  }

  keys
}
