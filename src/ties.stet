// What the links and folders of a computer's files say about its whole programs, which are known
// here by their positions.
import ./evidence { Address, Evidence }
import ./links { Links }
import ./programs { Program }

pub type Ties {
  pub readonly programs: [Program],
  pub readonly main_files: List<List<Evidence>>,  // These are each one's files, less its helpers.
  links: read Links,
}

pub fn Ties.new(programs: [Program], links: read Links) -> Ties {
  main_files = programs.map(program => without_helpers(program.files, links))
  Ties { programs, main_files, links }
}

// One of a program's files that's linked as a part of another is only its helper, and so is any
// copy of that tag. Other programs may share it, so it can't say what the whole program is part of.
fn without_helpers(files: [Evidence], links: Links) -> List<Evidence> {
  own = Set.of(files.filter(Evidence.is_tag).map(Evidence.address))
  if own.size <= 1 { return files }
  files.filter(file => {
    copies = links.targets_of(file.address())
    links.nearest(copies, whole => own.has(whole) and not copies.has(whole)).is_empty()
  })
}

// Returns the nearest wanted addresses that a program is linked to as a part.
pub fn Ties.linked_wholes(self, part: Size, is_wanted: fn(Address) -> Bool) -> List<Address> {
  @links.nearest(@main_files[part].flat_map(file => @links.wholes_of(file)), is_wanted)
}

pub fn Ties.is_linked_as_part(self, part: Size, whole: Size) -> Bool {
  addresses = Set.of(@programs[whole].files.map(Evidence.address))
  @linked_wholes(part, address => addresses.has(address)).size > 0
}

// Returns the keys of those of the whole's .app folders that hold the part.
pub fn Ties.folders_around(self, part: Size, whole: Size) -> List<Text> {
  around = Set.of(@main_files[part].flat_map(file => file.inside))
  @programs[whole].files.map(file => file.key).filter(key => around.has(key))
}
