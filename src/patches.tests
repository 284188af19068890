import random
import ./catalog { Product, Rule }
import ./evidence { Address }
import ./folding { fold }
import ./pattern { Pattern }
import ./samples { application, link_to, sample_catalog, seen }
import ./settling { Folded }
import ./sketches { Tag, crowded_computer, files_of, one_of }
import ./summaries { summary }

// Returns what's counted and cited, with each file's role.
fn citations(folded: Folded) -> List<(Text, List<Text>)> {
  places = folded.installations.map(found => ("{found.releases}", found.files))
  (places + [("uncounted", folded.uncounted)]).map(
    ((place, files)) => (place, files.map(file => "{file.file} {file.role.name}"))
  )
}

fn of_2009(file: Str, key: Str, name: Str, version: Str) -> Evidence {
  Evidence { ..seen(file, name, version), key, creator: "acme", source: :tag_of_2009 }
}

fn some_link(edit rng: random.Rng) -> List<Address> {
  if rng.below(2) == 0 { [] } else { [link_to(one_of(Tag.all, edit rng).name)] }
}

test "a patch's second tag is cited beside it as a patch, and changes nothing else" (seed: u64) {
  var rng = random.new(seed)
  for _ in 0..10 {
    name = one_of(["Draw", "Write", "Pro", "Zap", "Draw Update 7"], edit rng)
    (version, same_version) = one_of(
      [("1", "1.0.0.0"), ("2.5.0", "2.5"), ("v2", "2.0"), ("", ""), ("SP1", "sp1")],
      edit rng,
    )
    patch = Evidence {
      ..seen("fix", name, version),
      role: :patch,
      revision: rng.below(2),
      belongs_to: some_link(edit rng),
    }

    second = Evidence {
      ..of_2009("second", "fix", one_of([name, name.upper_ascii()], edit rng), same_version),
      belongs_to: some_link(edit rng),
    }

    files = files_of(crowded_computer(edit rng)) + [patch]
    var expected = citations(fold(files, sample_catalog()))
    for edit place in expected {
      if place.1.has("fix patch") { place.1.push("second patch") }
    }

    expect citations(fold(files + [second], sample_catalog())) == expected
  }
}

test "a tag that differs from a patch in its id, name, version or format is software" {
  patch = Evidence { ..seen("fix", "Draw", "4.1"), role: :patch }
  other = each(
    of_2009("a", "other", "Draw", "4.1"),
    of_2009("a", "fix", "Acme Draw", "4.1"),
    of_2009("a", "fix", "Draw", each("4", "4.0.1", "4.10", "4.1.0.1")),
    Evidence { ..seen("a", "Draw", "4.1"), key: "fix" },
  )
  expect summary([other, patch]) == ["Draw 4: a fix"]
}

test "versions with no numbers have to read the same" {
  patch = Evidence { ..seen("fix", "Draw", "CS6 Update"), role: :patch }
  expect summary([of_2009("a", "fix", "Draw", each("CS6", "")), patch]) == ["Draw any: a fix"]
}

test "a tag that only the terms show to be a patch speaks for its tag of 2009" {
  hotfixes: List<Rule> = [Rule { edition: Pattern("Hotfix") }]
  known = Catalog([Product { name: "Draw" }, Product { name: "Plot", patches: hotfixes }])
  patch = Evidence { ..seen("fix", "Draw", "1"), edition: "Hotfix" }
  files = [seen("a", "Draw", "4"), seen("b", "Plot", "2"), patch, of_2009("c", "fix", "Draw", "1")]
  expect summary(files, known) == ["Draw 4: a", "Plot 2: b fix c"]
}

test "the copy of a tag that an updater carries doesn't make the installed one a patch" {
  updater = application("u", "Draw Update 7", "7")
  carried = Evidence { ..seen("b", "Draw", "4"), inside: ["u"] }
  expect summary([of_2009("a", "b", "Draw", "4"), updater, carried]) == ["Draw 4: a u b"]
}

test "a patch that's been corrected speaks for no tag" {
  files = [
    of_2009("a", "fix", "Draw", "1"),
    Evidence { ..seen("fix", "Draw", "1"), role: :patch },
    Evidence { ..seen("b", "Draw", "1"), key: "fix", revision: 1 },
  ]
  expect citations(fold(files, sample_catalog()))[0].1
    == ["b software", "a outdated", "fix outdated"]
}

test "a patch's component is software unless a rule says otherwise" {
  files: List<Evidence> = [
    seen("a", "Write", "4"),
    Evidence { ..seen("fix", "Fix", "1"), role: :patch, belongs_to: [link_to("a")] },
    Evidence { ..of_2009("b", "fix", "Fix", "1"), components: [link_to("c")] },
  ]
  expect summary(files + [seen("c", "Draw", "1")]) == ["Write 4: a fix b", "Draw 1: c"]
  expect summary(files + [seen("c", "Draw Update 1", "1")]) == ["Write 4: a fix b c"]
}
