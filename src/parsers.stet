// Asks Python's xml.etree.ElementTree and plistlib what a file says. parsers.py answers the port.
// It only copies out fields, with "" for one that's missing. What they mean is decided in Stet.

// Here and in a tag, `creator` is a tag_creator_regid, which only a tag of 2009 has.
pub data Link { relation: Text, target: Text, creator: Text }

// A software identification tag, of ISO/IEC 19770-2:2015 or 2009.
pub data Tag {
  is_of_2009: Bool,
  name: Text,
  version: Text,
  publisher: Text,
  edition: Text,
  tag_id: Text,
  creator: Text,
  tag_version: Text,
  patch: Text,
  corpus: Text,
  supplemental: Text,
  links: List<Link>,
}

// The top-level keys of a property list that describe a bundle.
pub data Bundle {
  package_type: Text,
  identifier: Text,
  name: Text,
  display_name: Text,
  short_version: Text,
  build_version: Text,
}

pub data Malformed { reason: Text }

pub port Parsers {
  // Returns none for XML that has no tag in it.
  read_tag(contents: [u8]) readonly -> Tag? fails Malformed
  is_property_list(xml: [u8]) readonly -> Bool fails Malformed
  read_bundle(contents: [u8]) readonly -> Bundle fails Malformed
}
