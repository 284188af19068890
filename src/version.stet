// Version numbers, such as 16.0.4266. One stands for all the versions that begin with it, so one
// with no parts says nothing, and could be any.
import ./pattern { Name }

pub data Version { parts: List<Int> = [] }

// A product at one version.
pub data Release { product: Text, version: Version }

// This is the form in the purchaser's terms: numbers with dots between them, or "any".
pub Version is Shown, FromText {
  misfit = "must be a version such as \"16\" or \"2.5\", or \"any\""

  fn text(self) -> Text {
    if @is_any() { "any" } else { @parts.map(part => "{part}").join(".") }
  }

  fn read(text: Str) -> Version? {
    if text == "any" { return Version {} }
    var parts = List<Int>()
    for digits in text.split('.') { parts.push(try digits.parse_digits(10)) }
    Version { parts }
  }
}

const decimal_digits = ascii_set("0123456789")

// Takes the numbers that a publisher's version begins with, such as 4.2 from "v4.2b1 (build 7)".
pub fn Version.leading(text: Str) -> Version {
  var parts = List<Int>()
  for piece in without_label(text).split('.') {
    end = piece.bytes.skip(0, decimal_digits)
    parts.push(piece.bytes[..end].parse_digits(10) else break)
    if end < piece.size { break }
  }

  Version { parts }
}

// Any number of this many digits fits in an Int.
const max_major_digits = 18

// Whether a publisher's version begins with a number that `Version.leading` might take for none.
pub fn is_too_large(text: Str) -> Bool {
  without_label(text).bytes.skip(0, decimal_digits) > max_major_digits
}

fn without_label(text: Str) -> Text {
  text.trim().lower_ascii().trim_prefix("version ").trim_prefix("v")
}

pub fn Version.is_any(self) -> Bool { @parts.is_empty() }

pub fn Version.shortened(self, size: Size) -> Version {
  Version { parts: @parts.first_items(size) }
}

// Returns the most exact version that includes both, and so all those between them.
pub fn Version.shared_with(self, other: Version) -> Version {
  for at, part in @parts {
    if other.parts.get(at) != part { return @shortened(at) }
  }

  self
}

// Whether `other` is this version, or says more exactly which of its kind it is.
pub fn Version.includes(self, other: Version) -> Bool {
  claim result == @parts.is_prefix_of(other.parts)

  other.parts.first_items(@parts.size) == @parts
}

// Whether two versions are the same as far as both go.
pub fn Version.agrees_with(self, other: Version) -> Bool {
  @includes(other) or other.includes(self)
}

fn Version.part(self, at: Size) -> Int {
  if at < @parts.size { @parts[at] } else { 0 }
}

// Returns -1 if this is older than `bound`, 1 if it's newer, and otherwise 0. Only as many parts
// count as the bound has, so 16.3 isn't newer than 16. A missing part is 0.
pub fn Version.compared_to(self, bound: Version) -> Int {
  for at, limit in bound.parts {
    if @part(at) < limit { return -1 }
    if @part(at) > limit { return 1 }
  }

  0
}

// Whether two descriptions could be of the same release.
pub fn Release.overlaps(self, other: Release) -> Bool {
  @product == other.product and @version.agrees_with(other.version)
}

// Headings are in this order: by name, and then by version.
pub fn Release.sort_key(self) -> (Text, List<Int>) { (Name(@product).key, @version.parts) }
