// Decides which tags are superseded. It trusts the `supersedes` links, unless one would make
// another paid product free.
import ./catalog { Catalog }
import ./evidence { Evidence }
import ./families { Families }
import ./grouping { Showing }
import ./outlines { Outline }
import ./programs { Sighting, identify }
import ./settling { settle }
import ./supersedes_links {
  Replacements, are_justified, follow_supersedes_links, without_superseded,
}
import ./ways { countings_of }

// The files come without their patches, and with outdated tags marked.
pub fn find_replacements(files: [Evidence], catalog: Catalog) -> Replacements {
  claim are_justified(result, files)

  if files.all(file => file.supersedes.is_empty()) { return Map() }
  sightings = files.map(file => identify(file, catalog))
  paid_before = paid_files(files, [], catalog)

  // Whether a replacement is paid for is known only once the rest is placed. So this follows the
  // links again, distrusting each that wasn't, until none hides a paid product.
  var distrusted = Set<Size>()
  loop {
    var relied_on = Set<Size>()
    replacements = follow_supersedes_links(files, (newer, older) => {
      if not could_hide(sightings[newer], sightings[older], paid_before) { return true }
      if distrusted.has(newer) { return false }
      relied_on.add(newer)
      true
    })

    current = without_superseded(copy files, replacements)
    doubted = relied_on.keys().filter(at => not is_always_paid(sightings[at], catalog))
    paid = paid_in_every_way(doubted.map(at => files[at].file), current, catalog)
    hiding = doubted.filter(at => not paid.has(files[at].file))
    if hiding.is_empty() { return replacements }
    distrusted.extend(hiding)
  }
}

fn could_hide(newer: Sighting, older: Sighting, paid_before: Set<Text>) -> Bool {
  older.standing == :paid
    and paid_before.has(older.file.file)
    and newer.product_key() != older.product_key()
}

fn is_always_paid(seen: Sighting, catalog: Catalog) -> Bool {
  seen.standing == :paid and catalog.is_always_paid(seen.release.product)
}

// Returns those of the named files that a paid installation cites, whichever way is chosen later.
fn paid_in_every_way(names: [Text], files: [Evidence], catalog: Catalog) -> Set<Text> {
  if names.is_empty() { return Set() }
  var paid = Set.of(names).intersection(paid_files(files, [], catalog))
  if paid.is_empty() { return paid }
  for family in Families(catalog, []).split(Outline(files, catalog)) {
    members = Set.of(family.programs.flat_map(program => program.files.map(cited => cited.file)))
    if paid.intersection(members).is_empty() { continue }
    countings = countings_of(family, catalog)
    if not countings.is_complete { paid = paid.difference(members) }
    for counting in countings.found[1..] {
      paid = paid.intersection(paid_files(files, counting.way, catalog))
    }
  }

  paid
}

fn paid_files(files: [Evidence], way: [Showing], catalog: Catalog) -> Set<Text> {
  paid = settle(files, catalog, way).installations.filter(found => found.standing == :paid)
  Set.of(paid.flat_map(found => found.files.map(cited => cited.file)))
}
