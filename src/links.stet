// What the files on one computer say that they belong to.
import graph
import ./evidence { Evidence }

pub type Links { wholes: Map<Text, List<Text>> }

pub fn Links.new(files: [Evidence]) -> Links {
  var wholes = Map<Text, List<Text>>()
  for file in files {
    if file.role == :outdated { continue }
    wholes.get_or_insert(file.key, []).extend(file.belongs_to)
    for component in file.components { wholes.get_or_insert(component, []).push(file.key) }
  }

  Links { wholes }
}

// Follows the links upward from these keys, and returns the first key that's wanted.
pub fn Links.find_whole(self, keys: [Text], is_wanted: fn(Text) -> Bool) -> Text? {
  graph.first_reachable(keys, is_wanted, key => @wholes.get(key) else [])
}
