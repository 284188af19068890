import random
import ./corrections { mark_corrected }
import ./folding { fold }
import ./samples { installed, lettered, part_of, sample_catalog, seen, upgrade }
import ./settling { Folded }
import ./sketches { crowded_computer, files_of, one_of }
import ./summaries { all_cited, cites, every_way, names_of, summary, summary_showing }
import ./tangles { drawn_products, linked_files }

test "a free or unrecognized program supersedes any but a paid product" {
  name = each("Viewer", "Zap")
  newer = upgrade("b", name, "4", "a")
  expect summary([seen("a", each("Viewer", "Sketch"), "3"), newer]) == ["{name} 4: b a"]
  expect summary([seen("a", "Draw", "3"), newer]) == ["Draw 3: a", "{name} 4: b"]
}

test "it's the final replacement of a paid product that has to be paid for" {
  (oldest, known) = (seen("a", "Draw", "3"), sample_catalog())
  expect summary([oldest, upgrade("b", "Zap", "4", "a"), upgrade("c", "Plot", "5", "b")], known)
    == ["Plot 5: c a b"]
  expect summary([oldest, upgrade("b", "Draw", "4", "a"), upgrade("c", "Zap", "5", "b")], known)
    == ["Draw 4: b a", "Zap 5: c"]
  expect summary([oldest, upgrade("b", "Art", "4", "a"), upgrade("c", "Plot", "5", "a")], known)
    == ["Art 4: b", "Plot 5: c a"]
}

test "any part of a paid installation can supersede a paid product" {
  part = part_of(upgrade("b", each("Viewer", "Zap"), "4", "a"), "c")
  expect summary([seen("a", "Draw", "3"), part, seen("c", "Pro", "4")]) == ["Pro 4: c b a"]
}

test "a program in a free suite supersedes its own releases, but no other paid product" {
  known = lettered(["DE", "PQ"], "DP", free: ["DE"])
  (newer, suite) = (upgrade("b", "D", "2", "a"), seen("c", "DE", "2"))
  expect summary([seen("a", "D", "1"), newer, suite], known) == ["DE 2: c b a"]
  expect summary([seen("a", "P", "1"), newer, suite], known) == ["P 1: a", "DE 2: c b"]
  expect summary([seen("a", "P", "1"), newer], known) == ["D 2: b a"]
}

test "a free suite supersedes a component that was free already" {
  files = [seen("a", "DE", "1"), seen("b", each("D", "E"), "1"), upgrade("c", "DE", "2", "a b")]
  expect summary(files, lettered(["DE"], "D", free: ["DE"])) == ["DE 2: c a b"]
}

test "a program that another way would make free supersedes no other paid product" {
  files = installed("P A") + [upgrade("M", "M", "1", "P")]
  suites = ["AE", "AM", "PQ", "MZ"]
  expect summary(files, lettered(suites, "MP", free: ["AE", "AM"]))
    == ["P 1: P", "AE 1 or AM 1: A", "M 1: M"]
  expect summary(files, lettered(suites, "MP", free: ["MZ"])) == ["AE 1 or AM 1: A", "M 1: M P"]
}

// Gives most files a link or two, which may lead in circles.
fn with_upgrades(take files: List<Evidence>, edit rng: random.Rng) -> List<Evidence> {
  keys = files.map(file => file.key) + ["missing"]
  for edit file in files {
    file.supersedes = List.filled_by(rng.below(3), _ => one_of(keys, edit rng))
  }

  files
}

// In this plain model, a tag is superseded by any link to it that isn't part of a circle. The model
// knows nothing of what's paid for.
fn leads_to(from: Text, goal: Text, tags: [Evidence]) -> Bool {
  var reached = Set.of([from])
  for _ in tags {
    for tag in tags {
      if reached.has(tag.key) { reached.extend(tag.supersedes) }
    }
  }

  reached.has(goal)
}

fn final_replacements(tag: Evidence, tags: [Evidence]) -> List<Evidence> {
  newer =
    tags.filter(other => other.supersedes.has(tag.key) and not leads_to(tag.key, other.key, tags))
  newer.flat_map(other => {
    later = final_replacements(other, tags)
    if later.is_empty() { [other] } else { later }
  })
}

fn software_tags(files: [Evidence]) -> List<Evidence> {
  files.filter(file => {
    file.role == :software
      and not files.any(other => other.key == file.key and other.revision > file.revision)
  })
}

fn superseded_in(folded: Folded) -> List<Text> {
  names_of(all_cited(folded).filter(file => file.role == :superseded))
}

// Takes away the named files, all outdated tags and all supersedes links.
fn cleaned_up(files: [Evidence], gone: [Text]) -> List<Evidence> {
  mark_corrected(files)
    .filter(file => file.role != :outdated and not gone.has(file.file))
    .map(file => Evidence { ..file, supersedes: [] })
}

fn counted(folded: Folded) -> List<Text> { summary_showing(folded, file => file.role == :software) }

// Draws either repeated ids, corrections and patches, or free suites and several ways.
fn drawn_computer(edit rng: random.Rng) -> (List<Evidence>, Catalog) {
  if rng.below(2) == 0 {
    // No file is read as superseded, since only folding gives that role.
    sketches = crowded_computer(edit rng).filter(sketch => sketch.role != :superseded)
    return (with_upgrades(files_of(sketches), edit rng), sample_catalog())
  }

  products = drawn_products(6, edit rng)
  (with_upgrades(linked_files(products, edit rng), edit rng), Catalog(products))
}

fn is_paid(file: Evidence, folded: Folded, known: Catalog) -> Bool {
  known.recognize(file) is some(recognized)
    and not known.product(recognized.product).free
    and folded.installations.any(found => found.standing == :paid and cites(found, file.file))
}

test "the links decide as in the plain model, unless a paid product could be made free" (
  seed: u64,
) {
  var rng = random.new(seed)
  for _ in 0..30 {
    (files, known) = drawn_computer(edit rng)
    tags = software_tags(files)
    gone = tags.filter(tag => final_replacements(tag, tags).size > 0)
    before = fold(cleaned_up(files, []), known)
    unpaid = every_way(cleaned_up(files, names_of(gone)), known)
      .flat_map(way => way.installations.filter(found => found.standing != :paid))
    could_be_made_free = gone.any(tag => {
      is_paid(tag, before, known)
        and final_replacements(tag, tags)
          .any(newer => unpaid.any(found => cites(found, newer.file)))
    })

    for folded in every_way(files, known) {
      expect superseded_in(folded).all(name => names_of(gone).has(name))
      if could_be_made_free { continue }
      expect superseded_in(folded) == names_of(gone)
      for tag in gone {
        first = folded.installations
          .filter(found => final_replacements(tag, tags).any(newer => cites(found, newer.file)))
          .min_by(
            found => found.releases
              .map(one => (one.product.lower_ascii(), one.version.parts))
              .sorted()
          )
        expect first is some(found) and cites(found, tag.file)
      }
    }
  }
}

test "the rest count as they would without the superseded tags, and all are cited once" (
  seed: u64,
) {
  var rng = random.new(seed)
  for _ in 0..30 {
    (files, known) = drawn_computer(edit rng)
    ways = every_way(files, known)
    expect ways.map(counted)
      == every_way(cleaned_up(files, superseded_in(ways[0])), known).map(counted)
    for folded in ways { expect names_of(all_cited(folded)) == names_of(files) }
  }
}

test "a superseded tag is cited with a replacement, which makes no other product free" (seed: u64) {
  var rng = random.new(seed)
  for _ in 0..100 {
    (files, known) = drawn_computer(edit rng)
    (tags, before) = (software_tags(files), fold(cleaned_up(files, []), known))
    for found in every_way(files, known).flat_map(way => way.installations) {
      for tag in found.files.filter(file => file.role == :superseded) {
        newer = found.files.filter(file => {
          file.role == :software and file.supersedes.any(key => leads_to(key, tag.key, tags))
        })

        expect newer.size > 0
        if found.standing != :paid and is_paid(tag, before, known) {
          expect newer.any(file => file.name == tag.name)
        }
      }
    }
  }
}

test "the order of the files changes nothing about upgrades" (seed: u64) {
  var rng = random.new(seed)
  for _ in 0..30 {
    (files, known) = drawn_computer(edit rng)
    var shuffled = copy files
    rng.shuffle(edit shuffled)
    expect places(shuffled, known) == places(files, known)
  }
}

// Returns each installation, with its superseded tags.
fn places(files: [Evidence], known: Catalog) -> List<Text> {
  fold(files, known).installations
    .map(
      found => "{found.releases} {names_of(found.files.filter(file => file.role == :superseded))}"
    )
    .sorted()
}

test "choices among unrelated suites don't stop a helper from superseding" {
  pairs = ["AB", "CD", "EF", "GH", "IJ", "KL", "MN", "OP", "QR", "ST", "UV"]
  suites: List<Text> = pairs.flat_map(pair => ["{pair}", pair.first_bytes(1).repeat(2)]) + ["XY"]
  known = lettered(suites.map(suite => suite[..]), "BDFHJLNPRTVXY")
  helper = part_of(upgrade("helper", "Zap", "1", "X"), "Y")
  files = installed("A B C D E F G H I J K L M N O P Q R S T U V X Y") + [helper]
  expect summary(files, known).has("Y 1: Y helper X")
}
