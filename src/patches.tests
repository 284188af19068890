import random
import ./evidence { Evidence }
import ./folding { Folded, fold }
import ./samples { link_to, sample_catalog, seen, summary_of }
import ./sketches { Tag, crowded_computer, files_of, one_of }

// Returns what's counted and cited, with each file's role.
fn citations(folded: Folded) -> List<(Text, List<Text>)> {
  places = folded.installations.map(found => ("{found.releases}", found.files))
  (places + [("uncounted", folded.uncounted)]).map(
    ((place, files)) => (place, files.map(file => "{file.file} {file.role.name}"))
  )
}

fn of_2009(file: Str, key: Str, name: Str, version: Str) -> Evidence {
  Evidence { ..seen(file, name, version), key, creator: "acme", source: :tag_of_2009 }
}

fn some_link(edit rng: random.Rng) -> List<evidence.Address> {
  if rng.below(2) == 0 { [] } else { [link_to(one_of(Tag.all, edit rng).name)] }
}

test "a patch's second tag is cited beside it as a patch, and changes nothing else" (seed: u64) {
  var rng = random.new(seed)
  for _ in 0..10 {
    name = one_of(["Draw", "Write", "Pro", "Zap", "Draw Update 7"], edit rng)
    (version, same_version) = one_of(
      [("1", "1.0.0.0"), ("2.5.0", "2.5"), ("v2", "2.0"), ("", ""), ("SP1", "sp1")],
      edit rng,
    )
    patch = Evidence {
      ..seen("fix", name, version),
      role: :patch,
      revision: rng.below(2),
      belongs_to: some_link(edit rng),
    }

    second = Evidence {
      ..of_2009("second", "fix", one_of([name, name.upper_ascii()], edit rng), same_version),
      belongs_to: some_link(edit rng),
    }

    files = files_of(crowded_computer(edit rng)) + [patch]
    var expected = citations(fold(files, sample_catalog()))
    for edit place in expected {
      if place.1.has("fix patch") { place.1.push("second patch") }
    }

    expect citations(fold(files + [second], sample_catalog())) == expected
  }
}

test "a tag that differs from a patch in its id, name, version or format is software" {
  patch = Evidence { ..seen("fix", "Draw", "4.1"), role: :patch }
  other = each(
    of_2009("a", "other", "Draw", "4.1"),
    of_2009("a", "fix", "Acme Draw", "4.1"),
    of_2009("a", "fix", "Draw", each("4", "4.0.1", "4.10", "4.1.0.1")),
    Evidence { ..seen("a", "Draw", "4.1"), key: "fix" },
  )
  expect fold([other, patch], sample_catalog()).installations.map(summary_of) == ["Draw 4: a fix"]
}
