import ./evidence { Role }
import ./samples { upgrade }

fn tag(key: Str, older: Str = "") -> Evidence { upgrade(key, "Draw", "", older) }

// As in "a by b c". The pairs in `refused` are written in the same way.
fn replaced(files: [Evidence], refused: [Text] = []) -> List<Text> {
  follow_supersedes_links(
    files,
    (newer, older) => not refused.has("{files[older].file} by {files[newer].file}"),
  )
    .map((gone, latest) => "{gone.file} by {latest.map(at => files[at].file).sorted().join(" ")}")
    .sorted()
}

test "upgrades follow one another, in whatever order their files come" {
  var files = List<Evidence>()
  for file in [tag("3", "missing"), tag("4", "3"), tag("5", "4")] {
    files.insert(each(0..=files.size), file)
  }

  expect replaced(files) == ["3 by 5", "4 by 5"]
}

test "a tag may have several replacements, and each is given once" {
  expect replaced([tag("a"), tag("b", "a"), tag("c", "a b"), tag("d", "a a")])
    == ["a by c d", "b by c"]
}

test "the links of a circle are ignored, but not those that enter or leave it" {
  circle: List<Evidence> = [tag("a", "b"), tag("b", "c"), tag("c", "a c out")]
  expect replaced(circle) == []
  expect replaced(circle + [tag("in", "a"), tag("out")]) == ["a by in", "out by c"]
}

test "a link back to a tag's id is ignored, even if another file has that id" {
  expect replaced([tag("a"), Evidence { ..tag("a", "a"), file: "second" }]) == []
  expect replaced([tag("a"), Evidence { ..tag("a", "b"), file: "second" }, tag("b", "a")]) == []
}

test "only software supersedes, is superseded or closes a circle" {
  other = Evidence { ..tag("b", "a c"), role: each(Role.patch, :installer, :supplement, :outdated) }
  expect replaced([tag("a"), other, tag("c", "b")]) == []
  expect replaced([tag("a", "b"), other, tag("c", "a")]) == ["a by c"]
}

test "a tag that nothing may replace still replaces older ones" {
  files = [tag("3"), tag("4", "3"), tag("5", "4")]
  expect replaced(files, ["4 by 5"]) == ["3 by 4"]
  expect replaced(files, ["3 by 5"]) == ["4 by 5"]
  expect replaced(files, ["3 by 4"]) == ["3 by 5", "4 by 5"]
}
