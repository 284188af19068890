test "case and outer spaces don't matter, but the whole name does" {
  expect Pattern("Écrit (x64)").matches(Name(" éCRIT (X64) "))
  expect not Pattern("Word").matches(Name(each("WordPad", "Password", "")))
  expect Pattern("com.adobe.*").matches(Name("com.Adobe.Photoshop"))
}

table Symbol | text: Str {
  a          | "a"
  b          | "b"
  star       | "*"
}

type Symbols = List<Symbol> where it.size <= 7

fn matches_slowly(pattern: [u8], name: [u8]) -> Bool {
  first = pattern.first() else return name.is_empty()
  if first == '*' {
    matches_slowly(pattern[1..], name) or (name.size > 0 and matches_slowly(pattern, name[1..]))
  } else {
    name.first() == first and matches_slowly(pattern[1..], name[1..])
  }
}

test "matches trying every length for each star" (wanted: Symbols, found: Symbols) {
  pattern = wanted.map(symbol => symbol.text).join("")
  name = found.map(symbol => symbol.text).join("")
  expect Pattern(pattern).matches(Name(name)) == matches_slowly(pattern, name)
}
