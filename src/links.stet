// What the files on one computer say that they belong to.
import ./evidence { Address, Evidence }

pub type Links {
  addresses: Map<Text, List<Address>>,      // These are the files that have each key.
  belongs_to: Map<Address, List<Address>>,  // These are the links that the part's own files make.
  listed_by: Map<Text, List<Listing>>,      // These are the links that the whole's files make.
}

type Listing { part: Address, whole: Address }

// A superseded tag's own links don't count, but its patches can still find it.
pub fn Links.new(files: [Evidence], superseded: Set<Evidence> = Set()) -> Links {
  var links = Links { addresses: Map(), belongs_to: Map(), listed_by: Map() }
  for file in files {
    if file.role == :outdated { continue }
    own = file.address()
    links.addresses.get_or_insert(file.key, []).push_unique(own)
    if superseded.has(file) { continue }
    for whole in file.belongs_to { links.belongs_to.get_or_insert(own, []).push(whole) }
    for part in file.components {
      links.listed_by.get_or_insert(part.key, []).push(Listing { part, whole: own })
    }
  }

  links
}

// Returns the addresses of the files that a link leads to. If there are none, it returns the link,
// since another file may list the missing one as its part.
pub fn Links.targets_of(self, link: Address) -> List<Address> {
  found = (@addresses.get(link.key) else []).filter(address => link.agrees_with(address))
  if found.is_empty() { [link] } else { found }
}

// Returns what a file is directly part of. Another tag with the same id can't speak for it.
pub fn Links.wholes_of(self, file: Evidence) -> List<Address> {
  @wholes(file.address(), file.belongs_to)
}

fn Links.wholes(self, part: Address, own_links: [Address]) -> List<Address> {
  listings = (@listed_by.get(part.key) else []).filter(listing => listing.part.agrees_with(part))
  (own_links + listings.map(listing => listing.whole)).flat_map(link => @targets_of(link))
}

// Whether two files are part of the same thing, by a link or by their folders.
pub fn Links.are_siblings(self, one: Evidence, other: Evidence) -> Bool {
  wholes = @wholes_of(other) + other.folders()
  (@wholes_of(one) + one.folders()).any(whole => wholes.any(same => same.agrees_with(whole)))
}

// Returns the nearest wanted addresses that a file is part of, by its links and by its folders.
pub fn Links.holders_of(self, file: Evidence, is_wanted: fn(Address) -> Bool) -> List<Address> {
  @nearest(@wholes_of(file), is_wanted) + file.folders().filter(is_wanted).first_items(1)
}

// Follows the links upward from these addresses, and returns the nearest that are wanted. It
// returns all that are equally near, since their order comes from the names of the files.
pub fn Links.nearest(self, starts: [Address], is_wanted: fn(Address) -> Bool) -> List<Address> {
  var level = copy starts, reached = Set.of(starts)
  while level.size > 0 and not level.any(is_wanted) {
    var above = List<Address>()
    for part in level {
      for whole in @wholes(part, @belongs_to.get(part) else []) {
        if reached.add(whole) { above.push(whole) }
      }
    }

    level = above
  }

  level.filter(is_wanted)
}
