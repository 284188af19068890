// The text of tags and property lists, for tests.

pub fn tag_text(attributes: Str, children: Str = "") -> Text {
  namespace = "http://standards.iso.org/iso/19770/-2/2015/schema.xsd"
  "<SoftwareIdentity xmlns='{namespace}' {attributes}>{children}</SoftwareIdentity>"
}

// Each key is given without its CFBundle.
pub fn plist_text(entries: [(Str, Str)]) -> Text {
  pairs = entries.map(((key, value)) => "<key>CFBundle{key}</key><string>{value}</string>")
  "<?xml version='1.0'?><plist version='1.0'><dict>{pairs.join("")}</dict></plist>"
}
