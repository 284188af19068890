import random
import ./catalog { Product }
import ./evidence { Role }
import ./file_texts { read_application, read_software, tag_text }
import ./samples { link_to, part_of, sample_catalog, seen, upgrade }
import ./sketches { Sketch, crowded_computer, files_of, one_of }
import ./summaries { all_cited, every_way, names_of, needs, paid_releases, summary }
import ./tangles { drawn_products, linked_files, lists }

fn patch(file: Str, name: Str, base: Str) -> Evidence {
  Evidence { ..seen(file, name, "99"), role: :patch, belongs_to: [link_to(base)] }
}

test "a patch is cited with the suite of what it patches, even through another patch" {
  files = [
    patch("d", "Fix 2", "c"),
    patch("c", "Write", "b"),
    seen("b", "Write", "2"),
    seen("a", "Pro", "2"),
  ]
  expect summary(files) == ["Pro 2: a b d c"]
}

test "a patch that only the catalog knows goes with its product" {
  files: List<Evidence> = [seen("a", "Draw", "3"), seen("b", "Draw Update 7", "7")]
  expect summary(files) == ["Draw 3: a b"]
  expect summary(files + [seen("c", "Draw", "2")]) == ["Draw 3: a", "Draw 2: c", "patch b"]
}

test "patches with nothing to patch need no license" {
  expect summary([patch("a", "Draw", "b"), patch("b", "Sheet", "a")]) == ["patch a", "patch b"]
}

test "an installer isn't an installation" {
  expect summary([Evidence { ..seen("a", "Draw", "3"), role: :installer }]) == ["installer a"]
}

test "what an installer could install isn't thereby part of anything" {
  installer = Evidence {
    ..seen("b", "Pro", "2"),
    key: "a",
    role: :installer,
    components: [link_to("c")],
  }

  expect summary([seen("a", "Pro", "2"), installer, seen("c", "Draw", "3")])
    == ["Pro 2: a", "Draw 3: c", "installer b"]
}

test "a supplement can list a suite's components" {
  supplement = Evidence {
    ..seen("b", "More", ""),
    role: :supplement,
    belongs_to: [link_to("a")],
    components: [link_to("c")],
  }

  expect summary([seen("a", "Pro", "2"), supplement, seen("c", "Draw", "3")]) == ["Pro 2: a c b"]
}

fn Evidence.correcting(self, key: Str) -> Evidence { Evidence { ..self, key, revision: 1 } }

test "a corrected tag counts as its correction" {
  correction = seen("b", "Draw", "3").correcting("a")
  expect summary([seen("a", each("Drwa", "Draw"), "2"), correction]) == ["Draw 3: b a"]
  expect summary([patch("a", "Draw", "c"), correction]) == ["Draw 3: b a"]
}

test "a tag that's corrected to something other than software needs no license" {
  role = each(Role.patch, :installer, :supplement)
  correction = Evidence { ..seen("b", "Draw", "7").correcting("a"), role }
  expect summary([seen("a", "Draw", "7"), correction]) == ["outdated a", "{role.name} b"]
  expect summary([seen("a", "Draw", "7"), seen("b", "Draw Update 7", "7").correcting("a")])
    == ["outdated a", "patch b"]
}

test "a tag that's corrected to a patch is cited with what that patches" {
  files = [seen("a", "Draw", "7"), patch("b", "Draw", "c").correcting("a"), seen("c", "Draw", "3")]
  expect summary(files) == ["Draw 3: c a b"]
}

test "a patch that only shares a tag's id corrects nothing" {
  sharing = Evidence { ..patch("b", "Draw", "c"), key: "a", revision: each(-1, 0) }
  expect summary([seen("a", "Draw", "7"), sharing]) == ["Draw 7: a b"]
}

test "a link that a correction leaves out no longer folds anything" {
  (plot, draw) = (seen("a", "Plot", "1.0"), seen("b", "Draw", "3"))
  new_draw = seen("c", "Draw", "3").correcting("b")
  expect summary([plot, Evidence { ..draw, belongs_to: [link_to("a")] }, new_draw])
    == ["Plot 1.0: a", "Draw 3: c b"]
  new_plot = seen("c", "Plot", "1.0").correcting("a")
  expect summary([Evidence { ..plot, components: [link_to("b")] }, draw, new_plot])
    == ["Draw 3: b", "Plot 1.0: c a"]
}

test "a superseded tag's patches, supplements and outdated tags go to what replaced it" {
  files = [
    seen("a", "Draw", "2"),
    seen("b", "Draw", "3").correcting("a"),
    patch("c", "Fix 2", "d"),
    patch("d", "Fix 1", "a"),
    Evidence { ..patch("e", "More", "a"), role: :supplement },
    upgrade("f", "Plot", "4.0", "a"),
  ]
  expect summary(files) == ["Plot 4.0: f a b c d e"]
  expect fold(files, sample_catalog()).installations[0].files.map(file => file.role)
    == [:software, :outdated, :superseded, :patch, :patch, :supplement]
}

test "a superseded tag's other links fold nothing, and place no patch" {
  left_behind = Evidence {
    ..seen("a", "Draw", "3"),
    belongs_to: [link_to("b")],
    components: [link_to("c"), link_to("d")],
  }

  others: List<Evidence> = [seen("b", "Pro", "1"), seen("c", "Plot", "1.0"), patch("d", "Fix", "x")]
  expect summary(others + [left_behind]) == ["Pro 1: b c a d"]
  expect summary(others + [left_behind, upgrade("e", "Draw", "4", "a")])
    == ["Pro 1: b", "Plot 1.0: c", "Draw 4: e a", "patch d"]
}

test "a patch that only the catalog or its folder shows neither supersedes nor is superseded" {
  middle = each(upgrade("b", "Draw Update 7", "7", "a"), Evidence {
    ..upgrade("b", "Draw", "7", "a"),
    inside: ["app:u.app/"],
  })

  updater = read_application("u.app", "Draw Update 7", "7")
  expect summary([seen("a", "Draw", "3"), middle, upgrade("c", "Draw", "8", "b"), updater])
    == ["Draw 3: a", "Draw 8: c", "patch b", "patch u.app/Info.plist"]
}

test "of the installations that finally replaced a tag, the first by name and version cites it" {
  (first, second, heading) = each(
    (upgrade("b", "Draw", "9", "a"), upgrade("c", "Draw", "10", "a"), "Draw 9"),
    (upgrade("b", "draw", "9", "a"), upgrade("c", "Plot", "1.0", "a"), "Draw 9"),
    (upgrade("b", "Chat", "9", "a"), upgrade("c", "Acme Draw", "1", "a"), "Complete 9"),
    (upgrade("b", "canvas", "9", "a"), upgrade("c", "Draw", "1", "a"), "canvas 9"),
  )
  var files: List<Evidence> = [seen("a", "Zap", "1"), second]
  files.insert(each(1, 2), first)
  expect summary(files).has("{heading}: b a")
  expect summary(files + [upgrade("d", "Write", "1", "b")]).has("Write 1: d b")
}

test "a file with no version joins the same release, whichever file comes first" {
  (older, newer) = (seen("a", "Draw", "2"), seen("b", "Draw", "3"))
  vague = part_of(seen("d", "Draw", ""), "c")
  var files: List<Evidence> = [seen("c", "Pro", "1")]
  for file in [older, newer, vague] { files.insert(each(0..=files.size), file) }
  expect needs(files) == ["Draw 3", "Pro 1"]
}

test "a second file with no version hides no other release" {
  first = part_of(seen("b", "Draw", "3"), "c")
  second = Evidence { ..first, file: "d", key: each("b", "d"), version: "" }
  expect needs([seen("a", "Draw", "2"), first, seen("c", "Pro", "1"), second])
    == ["Draw 2", "Pro 1"]
}

test "a second file that says the same needs nothing more" (sketches: List<Sketch>, pick: u8) {
  if sketches.is_empty() { return }
  expect needs(files_of(sketches + [sketches[pick % sketches.size]])) == needs(files_of(sketches))
}

// This is what a property list is to a tag: it has another key and spelling, no links, and a
// version that's longer, shorter or missing.
fn in_other_words(first: Evidence, edit rng: random.Rng) -> Evidence {
  name: Text = if first.name == "draw" { "Acme Draw" } else { " {first.name.upper_ascii()}" }
  longer: Text = if first.version.has('.') { "{first.version}.4" } else { "v{first.version} beta" }
  versions: List<Text> = [first.version, longer, first.version.cut('.').0, ""]
  seen("second", name, one_of(versions, edit rng))
}

test "a second file in other words needs nothing more, and nothing less" (seed: u64) {
  var rng = random.new(seed)
  sketches = crowded_computer(edit rng)
  files = files_of(sketches)
  for at, first in files {
    if first.role != :software or sketches[at].is_corrected_by(sketches) { continue }
    var more = copy files
    more.insert(rng.below(files.size + 1), in_other_words(first, edit rng))
    expect needs(more) == needs(files)
    expect counts(more).size == counts(files).size
  }
}

test "no release is counted twice on a computer" (sketches: List<Sketch>) {
  releases = paid_releases(fold(files_of(sketches), sample_catalog())).flatten()
  expect Set.of(releases).size == releases.size
}

test "patches need nothing" (sketches: List<Sketch>, extra: List<Sketch>) {
  patches = extra.map(sketch => Sketch { ..sketch, role: :patch })
  not_patches = sketches.filter(sketch => not sketch.is_corrected_by(patches))
  expect needs(files_of(patches + sketches)) == needs(files_of(not_patches))
}

test "corrected tags change nothing" (sketches: List<Sketch>) {
  current = sketches.filter(sketch => not sketch.is_corrected_by(sketches))
  expect needs(files_of(sketches)) == needs(files_of(current))
}

test "every file is cited exactly once" (sketches: List<Sketch>) {
  files = files_of(sketches)
  expect names_of(all_cited(fold(files, sample_catalog()))) == names_of(files)
}

fn counts(files: [Evidence]) -> List<Text> {
  fold(files, sample_catalog()).installations
    .map(found => "{found.standing.name} {found.releases}")
    .sorted()
}

// An application's key is its folder, so keys change with the names too.
fn renamed(files: [Evidence], edit rng: random.Rng) -> List<Evidence> {
  var keys = Map<Text, Text>()
  for file in files {
    for key in [file.key]
        + (file.belongs_to + file.components).map(link => link.key)
        + file.inside {
      keys[key] = "{rng.below(99)} {key}"
    }
  }

  var copies = List<Evidence>()
  for file in files {
    copies.push(Evidence {
      ..file,
      file: "{rng.below(99)} {file.file}",
      key: keys[file.key],
      belongs_to: file.belongs_to.map(link => link_to(keys[link.key])),
      components: file.components.map(link => link_to(keys[link.key])),
      inside: file.inside.map(key => keys[key]),
    })
  }

  copies.sorted_by(file => file.file[..])
}

test "the counts are the same whatever the files are named" (seed: u64) {
  var rng = random.new(seed)
  for _ in 0..20 {
    files = files_of(crowded_computer(edit rng))
    expect counts(renamed(files, edit rng)) == counts(files)
  }
}

test "an application isn't hidden by a helper of its own that another one bundles" {
  helper = read_application("Plot.app/Importer.app", "Draw", each("", "2"))
  files = [
    read_application("Draw.app", "Draw", "2"),
    read_application("Plot.app", "Plot", "1.0"),
    helper,
  ]
  expect needs(files) == ["Draw 2", "Plot 1.0"]
}

test "a helper is cited with the nearest application around it" {
  files = [
    read_application("a.app", "Draw", "2"),
    read_application("a.app/b.app", "Write", "2"),
    read_application("a.app/b.app/c.app", "Helper", "1"),
  ]
  expect summary(files)[0] == "Draw 2: a.app/Info.plist"
}

// None of these is a suite, or shows one.
const lone_products: List<Text> = ["Draw", "Plot", "Write", "Viewer", "Zap"]
const exact_versions: List<Text> = ["1.0", "2.0", "3.0"]

fn applications_side_by_side(edit rng: random.Rng) -> List<Evidence> {
  List.filled_by(1 + rng.below(4), at => {
    read_application("{at}.app", one_of(lone_products, edit rng), one_of(exact_versions, edit rng))
  })
}

// Draws a few files inside an application, some of them inside each other.
fn contents_of(application_folder: Str, names: [Text], edit rng: random.Rng) -> List<Evidence> {
  var folders: List<Text> = [application_folder], files = List<Evidence>()
  for at in 0..rng.below(4) {
    folder = "{one_of(folders, edit rng)}/{at}.app"
    (name, version) = (one_of(names, edit rng), one_of(exact_versions + [""], edit rng))
    files.push(
      one_of([read_application(folder, name, version), tag_in(folder, name, version)], edit rng)
    )
    folders.push(folder)
  }

  files
}

test "an application that stands alone counts, whatever is inside the others" (seed: u64) {
  var rng = random.new(seed)
  alone = applications_side_by_side(edit rng)
  var files = copy alone
  for at in 0..alone.size {
    files.extend(contents_of("{at}.app", lone_products, edit rng))
  }

  expect Set.of(counts(alone)).difference(Set.of(counts(files))).keys() == []
}

test "a helper with no version joins the release that's bundled beside it" {
  files = [
    read_application("Draw.app", "Draw", "2"),
    read_application("Plot.app", "Plot", "1.0"),
    read_application("Plot.app/Draw.app", "Draw", "3"),
    read_application("Plot.app/Helper.app", "Draw", ""),
  ]
  expect summary(files)[0] == "Draw 2: Draw.app/Info.plist"
}

test "a part with no version doesn't make one of two releases side by side" {
  part = part_of(seen("c", "Draw", ""), "b")
  expect summary([seen("a", "Draw", "2"), seen("b", "Draw", "3"), part])
    == ["Draw 2: a", "Draw 3: b c"]
}

test "files with no version that are linked to a release of theirs change no need" (seed: u64) {
  var rng = random.new(seed)
  releases = List.filled_by(1 + rng.below(5), at => {
    seen("{at}", one_of(lone_products[..3], edit rng), one_of(exact_versions, edit rng))
  })

  // A chain runs up or down from one release, and either end may make each link.
  var files = copy releases, last = rng.below(releases.size)
  (names, runs_down) = ([releases[last].name, "Zap"], rng.below(2) == 0)
  for _ in 0..1 + rng.below(3) {
    next = files.size
    files.push(seen("{next}", one_of(names, edit rng), ""))
    (part, whole) = if runs_down { (next, last) } else { (last, next) }
    match rng.below(2) {
      0 => files[part].belongs_to.push(link_to("{whole}"))
      else => files[whole].components.push(link_to("{part}"))
    }

    last = next
  }

  expect needs(files) == needs(releases)
}

fn tag_in(folder: Str, name: Str, version: Str) -> Evidence {
  read_software("{folder}/a.swidtag", tag_text("name='{name}' version='{version}'"))
}

test "an application counts once, however its tag and its helper are numbered" {
  name = each("Draw", "Write")
  inner = each(tag_in("a.app/Contents", name, "2024"), read_application("a.app/b.app", name, "1.0"))
  expect needs([read_application("a.app", name, "25.1"), inner]) == ["{name} 25"]
}

test "another paid product's tag counts, even inside an application" {
  expect needs([read_application("a.app", "Draw", "2"), tag_in("a.app", "Plot", "1.0")])
    == ["Draw 2", "Plot 1.0"]
}

test "an application's own tags and helpers change no count" (seed: u64) {
  var rng = random.new(seed)
  alone = applications_side_by_side(edit rng)
  var files = copy alone
  for at, outer in alone {
    files.extend(contents_of("{at}.app", [outer.name], edit rng))
  }

  expect counts(files) == counts(alone)
}

test "what a patch has inside it needs no license" {
  files = [
    read_application("Draw.app", "Draw", "3"),
    read_application("Update.app", "Draw Update 7", "7"),
    read_application("Update.app/Helper.app", "Draw", "7"),
  ]
  expect needs(files) == ["Draw 3"]
}

test "a patch changes no count, whatever is inside it" (seed: u64) {
  var rng = random.new(seed)
  alone = applications_side_by_side(edit rng)
  folder = each("Update.app", "0.app/Update.app")
  update =
    [read_application(folder, "Draw Update 7", "7")] + contents_of(folder, lone_products, edit rng)
  expect counts(alone + update) == counts(alone)
}

test "helpers that hold copies of each other still fold into their application" {
  files = [
    read_application("a.app", "Plot", "3.0"),
    read_application("a.app/b.app", "Plot", "1.0"),
    read_application("a.app/b.app/c.app", "Plot", "2.0"),
    read_application("a.app/b.app/c.app/d.app", "Plot", "1.0"),
  ]
  expect needs(files) == ["Plot 3.0"]
}

test "folders fold the same way, whatever order their files come in" (seed: u64) {
  var rng = random.new(seed)
  var files = applications_side_by_side(edit rng)
  names = lone_products + ["Sheet", "Base", "Basic", "Pro"]
  for at in 0..files.size { files.extend(contents_of("{at}.app", names, edit rng)) }
  expect counts(renamed(files, edit rng)) == counts(files)
}

test "however they're linked, no suite counts as a product that's listed in it" (seed: u64) {
  var rng = random.new(seed)
  for _ in 0..30 {
    products = drawn_products(6, edit rng)
    ways = every_way(linked_files(products, edit rng), Catalog(products))
    for found in ways.flat_map(way => way.installations) {
      for file in found.files {
        expect found.releases.all(release => not lists(products, file.name, release.product))
      }
    }
  }
}

// Whether the terms put this file's product in a free suite that one of the files shows.
fn is_in_free_suite(file: Evidence, files: [Evidence], products: [Product]) -> Bool {
  suites = products.filter(suite => suite.free and lists(products, suite.name, file.name))
  signs = files.filter(sign => sign.version == file.version or [sign.version, file.version].has(""))
  suites.any(suite => signs.any(sign => {
    sign.name == suite.name
      or (lists(products, suite.name, sign.name)
        and products.any(part => part.name == sign.name and not part.sold_separately))
  }))
}

test "a paid product is free only where the terms put it in a free suite" (seed: u64) {
  var rng = random.new(seed)
  for _ in 0..100 {
    products = drawn_products(6, edit rng)
    files = linked_files(products, edit rng)
    for found in every_way(files, Catalog(products)).flat_map(way => way.installations) {
      if found.standing == :paid { continue }
      for product in products {
        cited = found.files.filter(file => file.name == product.name)
        if product.free or cited.is_empty() { continue }
        expect cited.any(file => is_in_free_suite(file, files, products))
      }
    }
  }
}
