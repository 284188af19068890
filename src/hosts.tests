// What a helper's links and folders may take along, on drawn computers.
import random
import time
import ./catalog { Component, Product }
import ./choosing { choose_ways }
import ./evidence { Evidence }
import ./folding { fold }
import ./inventory { Computer }
import ./license { License }
import ./samples { application, in_folders, installed, lettered, part_of, sample_catalog, seen }
import ./sketches { one_of }
import ./summaries { cites, every_way, needs, summary, summary_of, summary_showing }
import ./tangles { drawn_products, linked_files, lists }
import ./terms { Terms }

fn are_cited_together(files: [Evidence], one: Str, other: Str) -> Bool {
  fold(files, sample_catalog()).installations
    .any(found => cites(found, one) and cites(found, other))
}

// Links the first file to a whole: from either end, through a tag between them, or by a second
// copy of its own tag.
fn link_first_to(whole: Size, edit files: List<Evidence>, edit rng: random.Rng) {
  (part, target) = (files[0].address(), files[whole].address())
  new_name = "{files.size}"
  match rng.below(4) {
    0 => files[0].belongs_to.push(target)
    1 => files[whole].components.push(part)
    2 => files.push(Evidence {
      ..seen(new_name, "Extras {new_name}", "1"),
      belongs_to: [target],
      components: [part],
    })
    else => files.push(Evidence { ..files[0], file: new_name, belongs_to: [target] })
  }
}

test "a shared helper changes no need, and is cited with the release that it gives" (seed: u64) {
  var rng = random.new(seed)
  var releases = ["Draw", "Plot"].flat_map(name => {
    ["1.0", "2.0", "3.0"].map(version => seen("{name} {version}", name, version))
  })

  rng.shuffle(edit releases)
  releases.truncate(2 + rng.below(3))
  if rng.below(3) == 0 { releases[0].belongs_to.push(releases[1].address()) }

  name = one_of(["Draw", "Plot", "Viewer", "Zap"], edit rng)
  version = one_of(["", "1", "1.0", "2.0.7", "3.0", "9.0"], edit rng)
  var files = [seen("helper", name, version)] + releases
  for at, release in releases {
    if at == 0 or release.name == name or rng.below(2) == 0 {
      link_first_to(at + 1, edit files, edit rng)
    }
  }

  rng.shuffle(edit files)
  expect needs(files) == needs(releases)
  for release in releases {
    if release.name == name and version.first_bytes(1) == release.version.first_bytes(1) {
      expect are_cited_together(files, "helper", release.file)
    }
  }
}

test "a helper's folder doesn't take along a release that it's linked to" {
  helper = in_folders(part_of(seen("c", "Draw", "4.0"), "b"), "a")
  expect summary([application("a", "Draw", "3"), seen("b", "Draw", "4"), helper])
    == ["Draw 3: a", "Draw 4: b c"]
}

test "a release follows its own link, and its helper goes with it" {
  files = [
    seen("a", "Draw", "3"),
    part_of(seen("b", "Draw", "4"), "d"),
    part_of(seen("c", "Draw", each("", "4.0")), "b a"),
    seen("d", "Pro", "1"),
  ]
  expect needs(files) == needs([files[0], files[3]])
}

test "a helper's copy takes no release along, even if the other copy joins another release" {
  helper = part_of(seen("helper", "Draw", ""), "newer older")
  files = [
    seen("older", "Draw", "1"),
    part_of(seen("newer", "Draw", "3"), "older"),
    seen("plot", "Plot", "1.0"),
    helper,
    Evidence { ..part_of(helper, "plot"), file: "copy" },
  ]
  expect summary(files) == ["Draw 1: older copy newer helper", "Plot 1.0: plot"]
}

test "a tag that's linked to its own id is no helper" {
  files = [part_of(seen("a", "Draw", "4"), "a c"), seen("b", "Draw", "4"), seen("c", "Pro", "1")]
  expect summary(files) == ["Pro 1: c a b"]
}

// Returns the installations of every way to count these files, as if there were no helper.
fn ways_apart_from_helper(files: [Evidence], known: Catalog) -> List<List<Text>> {
  every_way(files, known).map(way => summary_showing(way, file => file.file != "helper"))
}

// Draws a computer, and a helper that's taken for a suite which the computer doesn't have. Its
// products include Host, which is in no suite.
fn computer_and_suite(edit rng: random.Rng) -> (List<Product>, List<Evidence>, Evidence) {
  var products = drawn_products(6, edit rng) + [Product { name: "Host" }]
  at = 3 + rng.below(3)
  if products[at].components.is_empty() {
    products[at].components.push(Component { product: "P0" })
  }

  suite = products[at].name
  files = linked_files(products[..6], edit rng).filter(file => file.name != suite)
  (products, files, application("helper", suite, one_of(["1", "1", "2", ""], edit rng)))
}

test "what's outside a folder counts as it would without the suite that it folds" (seed: u64) {
  var rng = random.new(seed)
  for _ in 0..30 {
    (products, outside, suite) = computer_and_suite(edit rng)
    known = Catalog(products)

    // The folder is another program's, or that of another release of the suite.
    var hosts = List<Text>()
    if not known.is_sold_separately(suite.name) { hosts.push("Host") }
    if known.is_always_paid(suite.name) { hosts.push(suite.name) }
    for host in hosts {
      files = outside + [application("app", host, "9")]
      expect ways_apart_from_helper(files + [in_folders(suite, "app")], known)
        == ways_apart_from_helper(files, known)
    }
  }
}

test "a helper that's taken for a suite takes along no program that it's linked to" (seed: u64) {
  var rng = random.new(seed)
  for _ in 0..30 {
    (products, others, suite) = computer_and_suite(edit rng)
    known = Catalog(products)
    if known.is_sold_separately(suite.name) { continue }
    if not others.any(file => lists(products, suite.name, file.name)) { continue }
    files = others + [seen("host", "Host", "9")]
    helper = Evidence { ..suite, source: :tag_of_2015, belongs_to: files.map(Evidence.address) }
    expect ways_apart_from_helper(files + [helper], known) == ways_apart_from_helper(files, known)
  }
}

// D is in no suite with the others, and its folder is "d".
fn with_suite_inside(others: [Evidence]) -> List<Evidence> {
  [application("d", "D", "1"), application("s", "AB", "1", "d")] + others
}

test "a folded suite takes in what's wholly inside the folder, and nothing else" {
  known = lettered(["AB", "DE"], "ABD", free: each([], ["AB"]))
  inside =
    with_suite_inside([application("a", "A", "1", "d"), in_folders(seen("b", "B", "1"), "d")])
  expect summary(inside, known) == ["D 1: d s a b"]
  outside = each(application("c", "A", "1"), seen("c", "A", "1"), application("c", "A", "1", "x"))
  expect summary(inside + [outside], known) == ["D 1: d s b", "A 1: a c"]
}

test "a component outside the folder shows its suites, as if the helper weren't there" {
  files = with_suite_inside([application("a", "A", "1")])
  expect summary(files, lettered(["AB", "AC", "DE"], "D")) == ["D 1: d s", "AB 1 or AC 1: a"]
}

test "a folded suite takes in what a link says is part of it, even if it's free" {
  known = lettered(["AB", "DE"], "ABD", free: each([], ["AB"]))
  tags = [
    in_folders(seen("t", "AB", "1"), "s d"),
    part_of(seen("a", "A", "1"), "t"),
    seen("b", "B", "1"),
  ]
  expect summary(with_suite_inside(tags), known) == ["D 1: d s t a", "B 1: b"]
}

test "a free suite inside an unrecognized application frees only what's in there with it" {
  files = with_suite_inside([application("a", "A", "1", "d"), application("b", "B", "1")])
  expect summary(files, lettered(["AB"], "AB", free: ["AB"])) == ["D 1: d s a", "B 1: b"]
}

test "a suite that's installed can still take in what's beside a folded one" {
  files = with_suite_inside([application("a", "A", "1", "d"), seen("r", "AA", "1")])
  expect summary(files, lettered(["AA", "AB", "DE"], "AD")) == ["D 1: d s", "AA 1: r a"]
}

test "a smaller suite inside the folder brings in nothing from outside" {
  files = [
    application("d", "Draw", "1"),
    application("c", "Complete", "1", "d"),
    application("p", "Pro", "1", "d"),
    application("w", "Write", "1"),
  ]
  expect summary(files) == ["Draw 1: d c p", "Write 1: w"]
}

test "the licenses can narrow a suite beside a folded one" {
  known = lettered(["AB", "AM", "DE"], "BDM")
  files = installed("Zap A M") + with_suite_inside([application("b", "B", "1", "d")])
  terms = Terms {
    catalog: known,
    licenses: [License { id: "S", product: "AM", quantity: 1, version: Version.leading("1") }],
  }

  var computers = [Computer("pc", files, known)]
  choose_ways(edit computers, terms, time.date(Moment.epoch()))
  expect computers[0].found.installations.map(summary_of)
    == ["Zap 1: Zap", "AM 1: A M", "D 1: d s b"]
}

// Whether two versions are the same as far as both go.
fn agree(one: Str, other: Str) -> Bool {
  (parts, other_parts) = (one.split('.').list(), other.split('.').list())
  shared = min(parts.size, other_parts.size)
  one == "" or other == "" or parts[..shared] == other_parts[..shared]
}

test "a tag in no folder counts, unless a bundled copy could be what it describes" (seed: u64) {
  var rng = random.new(seed)
  versions: List<Text> = ["", "2", "2.0", "2.0.1", "2.0.2", "2.5", "2.50"]

  // These are sold alone, sold only in suites, and free.
  name = each("Draw", "Sheet", "Viewer")
  host = application("host", each("Plot", "Draw"), "4.0")
  var copies = List.filled_by(1 + rng.below(2), at => {
    application("copy-{at}", name, one_of(versions[1..], edit rng), "host")
  })

  if rng.below(2) == 0 {
    copies.push(in_folders(seen("own tag", name, one_of(versions[1..], edit rng)), "copy-0 host"))
  }

  tags = List.filled_by(1 + rng.below(2), at => {
    seen("tag {at}", name, one_of(versions[Int(name == host.name)..], edit rng))
  })

  var files = [host] + copies + tags
  rng.shuffle(edit files)
  follows =
    name == "Viewer" or tags.all(tag => copies.any(bundled => agree(bundled.version, tag.version)))
  expect needs(files) == needs(if follows { [host] } else { [host, seen("alone", name, "2")] })
  expect (copies + tags).all(file => are_cited_together(files, file.file, tags[0].file))
}

test "a copy with no version agrees with any tag" {
  files = [
    application("a", "Plot", "1.0"),
    application("b", "Draw", "", "a"),
    seen("c", "Draw", "2.5"),
  ]
  expect summary(files) == ["Plot 1.0: a b c"]
}

test "a helper's tag has to agree with a bundled copy, but is no bundled copy itself" {
  files: List<Evidence> = [
    application("a", "Plot", "1.0"),
    application("b", "Draw", "2.0", "a"),
    seen("c", "Draw", "2.0"),
  ]
  helper = part_of(seen("h", "Draw", "2.5"), "c")
  expect summary(files) == ["Plot 1.0: a b c"]
  expect summary(files + [helper]) == ["Plot 1.0: a", "Draw 2: b c h"]
  expect summary(files + [in_folders(helper, "a"), seen("d", "Draw", "2.5")])
    == ["Plot 1.0: a", "Draw 2: b c h d"]
}

test "a link folds a release whatever versions its tags give" {
  files = [
    application("a", "Plot", "1.0"),
    application("b", "Draw", "2.0", "a"),
    part_of(seen("c", "Draw", "2.5"), "d"),
    seen("d", "Pro", "1"),
  ]
  expect summary(files) == ["Plot 1.0: a", "Pro 1: d b c"]
}

test "a tag of 2009 is a tag too, inside an application or beside a bundled copy" {
  plot = application("a", "Plot", "1.0")
  tag = Evidence { ..seen("c", "Draw", "2.5"), source: :tag_of_2009 }
  expect summary([plot, in_folders(tag, "a")]) == ["Plot 1.0: a", "Draw 2: c"]
  expect summary([plot, application("b", "Draw", "2.0", "a"), tag])
    == ["Plot 1.0: a", "Draw 2: b c"]
}
