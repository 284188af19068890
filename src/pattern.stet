// Names, and the purchaser's patterns for them. Both ignore case, and spaces at either end.
import unicode

pub type Name { pub readonly key: Text }

pub fn Name.new(text: Str) -> Name { Name { key: unicode.name_key(text) } }

// A * stands for any text. Nothing else is special, since product names have brackets and slashes.
pub type Pattern { pieces: List<Text> } where pieces.size > 0

pub fn Pattern.new(text: Str) -> Pattern {
  Pattern { pieces: Name(text).key.split('*').map(piece => copy piece) }
}

// This matches only the name, even if that has a * in it.
pub fn Pattern.exactly(name: Name) -> Pattern { Pattern { pieces: [name.key] } }

pub Pattern is Shown, FromText {
  fn text(self) -> Text { @pieces.join("*") }
  fn read(text: Str) -> Pattern? { Pattern(text) }
}

pub fn Pattern.matches(self, name: Name) -> Bool {
  var rest = name.key.bytes.strip_prefix(@pieces[0]) else return false
  last = @pieces.size - 1
  if last == 0 { return rest.is_empty() }
  for piece in @pieces[1..last] {
    start = rest.find_bytes(piece) else return false
    rest = rest[start + piece.size..]
  }

  rest.ends_with(@pieces[last])
}
