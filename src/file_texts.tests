// The text of tags and property lists, for tests that go through the parsers.
import ./evidence { Evidence, Format }

pub fn tag_text(attributes: Str, children: Str = "") -> Text {
  namespace = "http://standards.iso.org/iso/19770/-2/2015/schema.xsd"
  "<SoftwareIdentity xmlns='{namespace}' {attributes}>{children}</SoftwareIdentity>"
}

// A blank regid is left out.
pub fn software_id(unique_id: Str, regid: Str) -> Text {
  creator = if regid == "" { "" } else { "<tag_creator_regid>{regid}</tag_creator_regid>" }
  "<software_id><unique_id>{unique_id}</unique_id>{creator}</software_id>"
}

pub fn tag_text_of_2009(name: Str, major: Int, children: Str) -> Text {
  """
    <software_identification_tag xmlns='http://standards.iso.org/iso/19770/-2/2009/schema.xsd'>
      <product_title>{name}</product_title>
      <product_version><name>{major}.0</name>
        <numeric><major>{major}</major><minor>0</minor><build>0</build><review>0</review></numeric>
      </product_version>
      {children}
    </software_identification_tag>
    """
}

// Each key is given without its CFBundle.
pub fn plist_text(entries: [(Str, Str)]) -> Text {
  pairs = entries.map(((key, value)) => "<key>CFBundle{key}</key><string>{value}</string>")
  "<?xml version='1.0'?><plist version='1.0'><dict>{pairs.join("")}</dict></plist>"
}

pub fn read_software(file: Str, text: Str) -> Evidence {
  format = Format.of_file(file) else panic("the name has a known ending")
  evidence.read(file, format, text) else panic("that describes software")
}

// Reads the property list of the application in this folder, such as a.app/b.app.
pub fn read_application(folder: Str, name: Str, version: Str, id: Str = "") -> Evidence {
  info = plist_text([("Name", name), ("ShortVersionString", version), ("Identifier", id)])
  read_software("{folder}/Info.plist", info)
}
