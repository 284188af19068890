import ./folding { fold }
import ./samples { installed, lettered, link_to, sample_catalog, seen, summary_of, upgrade }

fn summary(files: [Evidence], known: Catalog) -> List<Text> {
  fold(files, known).installations.map(summary_of)
}

test "a free or unrecognized program supersedes any but a paid product" {
  name = each("Viewer", "Zap")
  newer = upgrade("b", name, "4", "a")
  expect summary([seen("a", each("Viewer", "Sketch"), "3"), newer], sample_catalog())
    == ["{name} 4: b a"]
  expect summary([seen("a", "Draw", "3"), newer], sample_catalog()) == ["Draw 3: a", "{name} 4: b"]
}

test "it's the final replacement of a paid product that has to be paid for" {
  (oldest, known) = (seen("a", "Draw", "3"), sample_catalog())
  expect summary([oldest, upgrade("b", "Zap", "4", "a"), upgrade("c", "Plot", "5", "b")], known)
    == ["Plot 5: c a b"]
  expect summary([oldest, upgrade("b", "Draw", "4", "a"), upgrade("c", "Zap", "5", "b")], known)
    == ["Draw 4: b a", "Zap 5: c"]
  expect summary([oldest, upgrade("b", "Art", "4", "a"), upgrade("c", "Plot", "5", "a")], known)
    == ["Art 4: b", "Plot 5: c a"]
}

test "any part of a paid installation can supersede a paid product" {
  part = Evidence { ..upgrade("b", each("Viewer", "Zap"), "4", "a"), belongs_to: [link_to("c")] }
  expect summary([seen("a", "Draw", "3"), part, seen("c", "Pro", "4")], sample_catalog())
    == ["Pro 4: c b a"]
}

test "a program in a free suite supersedes its own releases, but no other paid product" {
  known = lettered(["DE", "PQ"], "DP", free: ["DE"])
  (newer, suite) = (upgrade("b", "D", "2", "a"), seen("c", "DE", "2"))
  expect summary([seen("a", "D", "1"), newer, suite], known) == ["DE 2: c b a"]
  expect summary([seen("a", "P", "1"), newer, suite], known) == ["P 1: a", "DE 2: c b"]
  expect summary([seen("a", "P", "1"), newer], known) == ["D 2: b a"]
}

test "a free suite supersedes a component that was free already" {
  files = [seen("a", "DE", "1"), seen("b", each("D", "E"), "1"), upgrade("c", "DE", "2", "a b")]
  expect summary(files, lettered(["DE"], "D", free: ["DE"])) == ["DE 2: c a b"]
}

test "a program that another way would make free supersedes no other paid product" {
  files = installed("P A") + [upgrade("M", "M", "1", "P")]
  suites = ["AE", "AM", "PQ", "MZ"]
  expect summary(files, lettered(suites, "MP", free: ["AE", "AM"]))
    == ["P 1: P", "AE 1 or AM 1: A", "M 1: M"]
  expect summary(files, lettered(suites, "MP", free: ["MZ"])) == ["AE 1 or AM 1: A", "M 1: M P"]
}
