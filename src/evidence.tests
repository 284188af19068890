import ./file_texts { plist_text, tag_text, tag_text_of_2009 }
import ./samples { link_to }
import ./version { Version }

fn read_file(file: Str, contents: [u8]) -> Evidence? {
  read(file, Format.of_file(file) else panic("the name has a known ending"), contents)
}

fn read_tag(attributes: Str, children: Str = "") -> Evidence {
  read_file("a.swidtag", tag_text(attributes, children)) else panic("that's a tag")
}

test "a tag of 2015" {
  found = read_tag(
    "name='Office' version='16.0' tagId='AB-1' tagVersion='2'",
    """
      <Entity name='Packager' role='tagCreator'/><Entity name='Acme' role='licensor softwareCreator'/>
      <Meta product='Office'/><Meta edition='Pro'/>
      <Link rel='component' href='swid:Write%201'/><Link rel='requires' href='swid:system'/>
      <Link rel='supersedes' href='SWID:AB%2D0'/>
      """,
  )
  expect found == Evidence {
    file: "a.swidtag",
    key: "swid:ab-1",
    name: "Office",
    version: "16.0",
    id: "AB-1",
    publisher: "Acme",
    edition: "Pro",
    revision: 2,
    components: [link_to("swid:write 1")],
    supersedes: ["swid:ab-0"],
  }
}

test "a tag of 2009" {
  text = """
    <s:software_identification_tag xmlns:s='http://standards.iso.org/iso/19770/-2/2009/schema.xsd'>
      <s:product_title>Paint</s:product_title>
      <s:product_version>
        <s:name>CS6</s:name><s:numeric><s:major>13</s:major><s:minor>1</s:minor></s:numeric>
      </s:product_version>
      <s:software_creator><s:name>Acme</s:name></s:software_creator>
      <s:software_id><s:unique_id>paint</s:unique_id></s:software_id>
      <s:component_of><s:software_id><s:unique_id>studio</s:unique_id></s:software_id></s:component_of>
    </s:software_identification_tag>
    """
  expect read_file("a.XML", text) == Evidence {
    file: "a.XML",
    key: "swid:paint",
    source: :tag_of_2009,
    name: "Paint",
    version: "13.1",
    id: "paint",
    publisher: "Acme",
    belongs_to: [link_to("swid:studio")],
  }
}

test "a tag's flags and links give its role" {
  expect read_tag("name='a' patch='false'").role == :software
  expect read_tag("name='a' patch='{each("true", "1", "True")}'").role == :patch
  expect read_tag("name='a' corpus='true' patch='true'").role == :installer
  expect read_tag("name='a' supplemental='true'").role == :supplement
  unflagged = read_tag("name='a'", "<Link rel='patches' href='swid:b'/>")
  expect unflagged.role == :patch and unflagged.belongs_to == [link_to("swid:b")]
}

test "a tag that can't be trusted is refused" {
  expect read_tag(
    each("", "name='a' patch='maybe'", "name='a' tagVersion='x'", "<")
  ) fails Malformed { .. }
  expect read_file("a.swidtag", "<settings/>") fails Malformed { .. }
  expect read_file(each("a.swidtag", "a.plist"), each("", "bplist00")) fails Malformed { .. }
}

test "a tag can't pull in another file" {
  entity = "<!DOCTYPE a [<!ENTITY other SYSTEM 'other.xml'>]>"
  expect read_file("a.swidtag", entity + tag_text("name='a'", "&other;")) fails Malformed { .. }
}

test "an application inside another belongs to it" {
  file = "Write.app/Contents/Helpers/Spell.app/Contents/Info.plist"
  text =
    plist_text([("Identifier", "com.acme.spell"), ("Name", "Spell"), ("ShortVersionString", "2.1")])
  expect read_file(file, text) == Evidence {
    file,
    key: "app:Write.app/Contents/Helpers/Spell.app/",
    source: :application,
    name: "Spell",
    version: "2.1",
    id: "com.acme.spell",
    inside: ["app:Write.app/"],
  }
}

test "a build's version stands in for a missing one only if it has a dot" {
  expect read_file("a.plist", plist_text([("Name", "a"), ("Version", "3.2")]))?.version == "3.2"
  expect read_file("a.plist", plist_text([("Name", "a"), ("Version", "4512")]))?.version == ""
}

test "frameworks, preferences and other XML describe no software" {
  expect read_file("Info.plist", plist_text([("Name", "a"), ("PackageType", "FMWK")])) is none
  expect read_file("a.plist", each("<plist><dict/></plist>", "<plist><array/></plist>")) is none
  expect read_file("a.xml", "<settings/>") is none
}

test "a damaged file is read or refused, and never panics" (position: u16, new_byte: u8?) {
  (file, text) = each(
    ("a.swidtag", tag_text("name='a' version='1' patch='1'", "<Link rel='patches' href='b%41'/>")),
    ("a.plist", plist_text([("Name", "a"), ("Version", "1.0")])),
  )
  var contents = copy text.bytes
  index = Int(position) % contents.size
  if new_byte is some(byte) { contents[index] = byte } else { contents.truncate(index) }
  found = read_file(file, contents) catch Malformed(_) { return }
  if found is some(described) { expect described.file == file }
}

test "a tag in a multi-byte encoding" {
  start = "<?xml version='1.0' encoding='Shift_JIS'?><SoftwareIdentity name='"
  expect read_file("a.swidtag", concat([start, [0x88, 0xea], "'/>"]))?.name == "一"
}

test "a property list may begin with its DOCTYPE, but can't be other XML" {
  text = plist_text([("Name", "a")]).replace("<?xml version='1.0'?>", "<!DOCTYPE plist>")
  expect read_file("a.plist", text)?.name == "a"
  expect read_file("a.plist", "<settings/>") fails Malformed { .. }
}

test "a number that's too long to print is refused" {
  entry = "<key>CFBundleName</key><integer>0x{"f".repeat(5000)}</integer>"
  expect read_file("a.plist", "<plist><dict>{entry}</dict></plist>") fails Malformed { .. }
}

test "any kind of value under any key is read or refused" {
  key = each("PackageType", "Identifier", "Name", "DisplayName", "ShortVersionString", "Version")
  kind = each("string", "integer", "real", "date", "data", "true", "array", "dict")
  value = each("", "-", "0x") + "9".repeat(each(0, 4, 5000))
  text = "<plist><dict><key>CFBundle{key}</key><{kind}>{value}</{kind}></dict></plist>"
  found = read_file("a.plist", text) catch Malformed(_) { return }
  is_named = key is "Identifier" | "Name" | "DisplayName"
    and kind is "string" | "integer" | "real"
    and value.size > 0
  expect (found is not none) == is_named
}

test "an application isn't passed over for its file's ending or a misspelled type" {
  expect read_file("Info.xml", plist_text([("Name", "Draw")]))?.name == "Draw"
  misspelled = plist_text([("Name", "Draw"), ("PackageType", "AAPL")])
  expect read_file("Draw.app/Contents/Info.plist", misspelled)?.name == "Draw"
}

test "a tag inside other XML is refused" {
  expect read_file("a.xml", "<tags>{tag_text("name='Draw'")}</tags>") fails Malformed { .. }
}

test "whatever a description of software is named, it's read or refused" {
  tags: List<Text> = [
    tag_text("name='Draw'"),
    "<software_identification_tag><product_title>Draw</product_title></software_identification_tag>",
  ]
  descriptions = tags + ["<plist><dict><key>CFBundleName</key><string>Draw</string></dict></plist>"]
  text = each(descriptions + tags.map(tag => "<a><b/><b>{tag}</b></a>"))
  found = read_file("a.{each(Format.all).name}", text) catch Malformed(_) { return }
  expect found?.name == "Draw"
}

test "an application's own property list counts, whatever type it gives" (package_type: u32) {
  file = each("a.app/Contents/Info.plist", "a.app/Info.plist", "a.app/B.APP/Contents/Info.plist")
  text = plist_text([("Name", "Draw"), ("PackageType", package_type.hex(4))])
  expect read_file(file, text)?.name == "Draw"
}

fn version_of_2009(name: Str, numbers: [Int]) -> Text {
  var numeric = ""
  for at, number in numbers {
    part = ["major", "minor", "build", "review"][at]
    numeric.add("<{part}>{number}</{part}>")
  }

  text = """
    <software_identification_tag><product_title>Draw</product_title>
      <product_version><name>{name}</name><numeric>{numeric}</numeric></product_version>
    </software_identification_tag>
    """
  read_file("a.swidtag", text)?.version else panic("that's a tag")
}

test "a tag of 2009 whose numbers are left at zero has the version that it names" {
  expect version_of_2009("3.1", [0, 0, 0, 0]) == "3.1"
}

test "a tag of 2009 gives its release, in whichever of its two fields that is" {
  numbers = [each(0, 30), 0, 0, 0].first_items(each(0..=4))
  name = each("", "CS6", "30.0")
  if numbers.has(30) or name == "30.0" { expect version_of_2009(name, numbers).starts_with("30") }
  expect version_of_2009(name, [0, 9]) == "0.9"
}

test "a property list's type and folder decide whether it describes software" {
  (file, is_own, counts_untyped) = each(
    ("a.plist", false, true),
    ("Library/Preferences/a.plist", false, false),
    ("PREFERENCES/a.xml", false, false),
    ("a.pkg/contents/Info.plist", false, false),
    ("a.framework/Resources/Info.plist", false, false),
    ("a.app/Contents/version.plist", false, false),
    ("a.app/Contents/Resources/Info.plist", false, false),
    ("Preferences/ByHost/a.plist", false, true),
    ("My Preferences/a.plist", false, true),
    ("a/Resources.plist", false, true),
    ("a.app/Contents/Info.plist", true, true),
    ("Resources/a.APP/CONTENTS/info.plist", true, true),
    ("Preferences/a.app/Info.plist", true, true),
  )
  package_type = each("", " ", "APPL", "BNDL")
  found = read_file(file, plist_text([("Name", "Draw"), ("PackageType", package_type)]))
  expect (found is not none)
    == (is_own or package_type == "APPL" or (package_type.is_blank() and counts_untyped))
  expect read_file("{file}.xml", tag_text("name='Draw'")) is not none
}

test "a first number of any length is either read exactly or refused" {
  major = each("1", "9") + each("0", "9").repeat(each(0, 16, 17, 18, 19, 29))
  version = each("", " Version ", "v") + major + each("", ".0", "b.{"9".repeat(30)}")
  numeric = "<product_version><numeric><major>{version}</major></numeric></product_version>"
  (file, text) = each(
    ("a.swidtag", tag_text("name='a' version='{version}'")),
    ("a.swidtag", tag_text("name='a' version='{version}' patch='true'")),
    (
      "a.xml",
      tag_text_of_2009("a", 0, "").replace("<product_version>", "{numeric}<product_version>"),
    ),
    ("a.plist", plist_text([("Name", "a"), ("ShortVersionString", version)])),
    ("a.plist", plist_text([("Name", "a"), ("Version", "{version}.1")])),
  )
  if major.size > 18 {
    expect read_file(file, text) fails Malformed { reason: "the version is too large" }
  } else {
    found = read_file(file, text) else panic("that describes software")
    expect "{Version.leading(found.version).shortened(1)}" == major
  }
}
