import ./samples { sample_catalog, seen }

fn programs_in(files: [Evidence]) -> List<Text> {
  find_programs(files.map(file => identify(file, sample_catalog())), Links(files)).map(program => {
    cited = program.files.map(found => found.file).join(" ")
    "{program.standing.name} {program.release.product} {program.release.version}: {cited}"
  })
}

test "files that describe one release in different words are one program" {
  expect programs_in([seen("a", "Draw", "3.0.1"), seen("b", "ACME Draw", "3.2")])
    == ["paid Draw 3: a b"]
  expect programs_in([seen("a", "Zap", "1.0"), seen("b", "zap", "1.4")])
    == ["unrecognized Zap 1: a b"]
}

test "releases side by side are told apart as finely as the product is licensed" {
  expect programs_in([seen("a", "Viewer", "3"), seen("b", "Viewer", "2")])
    == ["free Viewer 3: a", "free Viewer 2: b"]
  expect programs_in([
    seen("a", "Plot", "2.5.1"),
    seen("b", "Plot", "2.6"),
    seen("c", "Plot", "2.5"),
  ]) == ["paid Plot 2.5: a c", "paid Plot 2.6: b"]
}

test "a file with a vague version joins one with an exact version" {
  vague = each("", "2")
  expect programs_in([seen("a", "Plot", vague), seen("b", "Plot", "2.5")]) == ["paid Plot 2.5: a b"]
  expect programs_in([seen("a", "Plot", "2.5"), seen("b", "Plot", vague)]) == ["paid Plot 2.5: a b"]
}

test "of several releases, a vague file joins the one with its tag id, or else the oldest" {
  files: List<Evidence> = [seen("a", "Draw", "3"), seen("b", "Draw", "2")]
  vague = seen("c", "Draw", "")
  expect programs_in(files + [vague]) == ["paid Draw 3: a", "paid Draw 2: b c"]
  expect programs_in(files + [Evidence { ..vague, key: "a" }])
    == ["paid Draw 3: a c", "paid Draw 2: b"]
}

test "a tag id that's used twice hides nothing" {
  other = Evidence { ..seen("b", "Draw", "3"), key: "a" }
  expect programs_in([seen("a", "Write", "3"), other]) == ["paid Write 3: a", "paid Draw 3: b"]
}
