// What the files on one computer say that they belong to.
import ./evidence { Evidence }

pub type Links {
  belongs_to: Map<Text, List<Text>>,  // These are the links that the part's own files make.
  listed_by: Map<Text, List<Text>>,   // These are the links that the whole's files make.
}

pub fn Links.new(files: [Evidence]) -> Links {
  var links = Links { belongs_to: Map(), listed_by: Map() }
  for file in files {
    if file.role == :outdated { continue }
    for whole in file.belongs_to { links.belongs_to.get_or_insert(file.key, []).push(whole) }
    for part in file.components { links.listed_by.get_or_insert(part, []).push(file.key) }
  }

  links
}

// Returns the keys that a file is directly part of. Another tag with the same id can't speak for
// it.
pub fn Links.wholes_of(self, file: Evidence) -> List<Text> {
  file.belongs_to + (@listed_by.get(file.key) else [])
}

// Whether two files are part of the same thing, by a link or by their folders.
pub fn Links.are_siblings(self, one: Evidence, other: Evidence) -> Bool {
  wholes = @wholes_of(other) + other.inside
  (@wholes_of(one) + one.inside).any(whole => wholes.has(whole))
}

// Returns the nearest wanted keys that a file is part of, by its links and by its folders.
pub fn Links.holders_of(self, file: Evidence, is_wanted: fn(Text) -> Bool) -> List<Text> {
  @nearest(@wholes_of(file), is_wanted) + file.inside.filter(is_wanted).first_items(1)
}

// Follows the links upward from these keys, and returns the nearest that are wanted. It returns all
// that are equally near, since their order comes from the names of the files.
pub fn Links.nearest(self, keys: [Text], is_wanted: fn(Text) -> Bool) -> List<Text> {
  var level = copy keys, reached = Set.of(keys)
  while level.size > 0 and not level.any(is_wanted) {
    var above = List<Text>()
    for key in level {
      for whole in (@belongs_to.get(key) else []) + (@listed_by.get(key) else []) {
        if reached.add(whole) { above.push(whole) }
      }
    }

    level = above
  }

  level.filter(is_wanted)
}
