// These go from the text of the files to the installations.
import random
import ./file_texts { plist_text, read_application, read_software, tag_text, tag_text_of_2009 }
import ./folding { fold }
import ./samples { catalog_of }
import ./sketches { one_of }
import ./summaries { summary, summary_of }

const products = `
  [
    {"name": "Pro", "found_by": [{"name": "Draw", "edition": "Pro"}],
     "patches": [{"edition": "Pro", "id": "*fix"}]},
    {"name": "Home", "found_by": [{"name": "Draw", "edition": "Home"}]},
    {"name": "Draw"}, {"name": "Plot"}
  ]
  `

fn tag(id: Str, name: Str, version: Str, edition: Str, more: Str = "") -> Evidence {
  attributes = "name='{name}' version='{version}' tagId='{id}' {more}"
  read_software("{id}.swidtag", tag_text(attributes, "<Meta edition='{edition}'/>"))
}

// Adds a tag for Draw 4 that doesn't count, along with any file that it takes to stop it.
fn add_uncounted(id: Str, edition: Str, edit files: List<Evidence>, edit rng: random.Rng) {
  plain = tag(id, "Draw", "4.0", edition)
  other = tag("{id}-new", "Plot", "1", "")
  match rng.below(4) {
    0 => files.extend([plain, Evidence { ..other, key: plain.key, revision: 1 }])
    1 => files.extend([plain, Evidence { ..other, supersedes: [plain.key] }])
    2 => files.push(tag("{id}-fix", "Draw", "4.0", "Pro"))
    else => {
      flag = one_of(["patch", "corpus", "supplemental"], edit rng)
      files.push(tag(id, "Draw", "4.0", edition, "{flag}='true'"))
    }
  }
}

test "a file counts as the one edition that its counted tags give, or else as none" (seed: u64) {
  var rng = random.new(seed)
  info = plist_text([("Name", "Draw"), ("ShortVersionString", "4.2")])
  silent = each(
    read_software("Draw.app/Contents/Info.plist", info),
    read_software("draw.plist", info),
    read_software("draw.xml", tag_text_of_2009("Draw", 4, "")),
  )
  var files: List<Evidence> = [silent], given = Set<Text>()
  for at in 0..rng.below(5) {
    edition = one_of(["Pro", "Pro", "PRO", "Home", ""], edit rng)
    match rng.below(5) {
      0 => add_uncounted("{at}", edition, edit files, edit rng)
      1 => files.push(tag("{at}", "Draw", one_of(["3.0", "40"], edit rng), edition))
      2 => files.push(tag("{at}", "Plot", "4.0", edition))
      else => {
        name = one_of(["Draw", "DRAW"], edit rng)
        files.push(tag("{at}", name, one_of(["4", "4.0", "v4.7"], edit rng), edition))
        given.add(edition.lower_ascii())
      }
    }
  }

  rng.shuffle(edit files)
  product = if given == Set.of(["pro"]) {
    "Pro"
  } else if given == Set.of(["home"]) {
    "Home"
  } else {
    "Draw"
  }

  citing = fold(files, catalog_of(products)).installations.filter(found => {
    found.files.any(file => file.file == silent.file and file.edition == "")
  })

  expect citing.size == 1 and summary_of(citing[0]).starts_with("{product} 4: ")
}

test "a file with no version takes an edition only from tags with none" {
  (vague, known) = (read_application("a.app", "Draw", ""), catalog_of(products))
  expect summary([vague, tag("b", "Draw", "", "Pro")], known)
    == ["Pro any: a.app/Info.plist b.swidtag"]
  expect summary([vague, tag("b", "Draw", "4", "Pro")], known)
    == ["Draw any: a.app/Info.plist", "Pro 4: b.swidtag"]
}

test "an assumed edition meets the rules for patches too" {
  files = [read_application("a.app", "Draw", "4.1", "draw.fix"), tag("b", "Draw", "4", "Pro")]
  found = fold(files, catalog_of(products)).installations
  expect found.size == 1 and found[0].files.map(file => file.role) == [:software, :patch]
}
