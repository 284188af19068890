import ./folding { fold }
import ./samples { catalog_of, installed, lettered, part_of, sample_catalog, seen }
import ./summaries { paid_releases, summary_of, titles }

fn possible(known: Catalog, files: [Evidence], withheld: [Str] = []) -> List<Gathering> {
  folded = fold(files, known)
  possible_gatherings(
    paid_releases(folded),
    folded.outline.programs,
    known,
    suite => not withheld.has(suite.product),
  )
}

fn offered(known: Catalog, files: [Evidence], withheld: [Str] = []) -> List<Text> {
  possible(known, files, withheld)
    .map(one => { "{titles(one.suites)}: {titles(one.programs, ", ")}" })
}

// Gathers all that's possible.
fn gathered(known: Catalog, files: [Evidence]) -> List<Text> {
  gather(fold(files, known).installations, possible(known, files)).map(summary_of)
}

test "suites on offer that include the very same programs are one" {
  known = lettered(["WXY", "WX", "XZ", "WXZ"], "WXYZ")
  files = installed("Y X W")
  expect offered(known, files) == ["WX 1 or WXZ 1: W 1, X 1", "WXY 1: W 1, X 1, Y 1", "XZ 1: X 1"]
  expect offered(known, files, ["WX", "WXY"]) == ["WXZ 1: W 1, X 1", "XZ 1: X 1"]
}

test "each release is a suite of its own, and takes in no program of another or of none" {
  files = [seen("a", "W", "10"), seen("b", "X", "9.1"), seen("c", "W", "9"), seen("d", "Y", "")]
  expect offered(lettered(["WXY"], "WXY"), files)
    == ["WXY any: Y any", "WXY 9: W 9, X 9", "WXY 10: W 10"]
}

test "a free suite isn't gathered, and nor is a program that needs no license of its own" {
  known = lettered(["AW", "WX", "XY"], "WXY", free: ["XY"])
  expect offered(known, installed("A W X")) == ["WX 1: X 1"]
  expect offered(known, installed("XY W X")) == ["AW 1 or WX 1: W 1"]
}

test "a suite that's sold separately is gathered with all that it holds" {
  files = [seen("p", "Pro", ""), seen("b", "Base", "2"), seen("w", "Write", "2")]
  expect gathered(sample_catalog(), files) == ["Complete 2: p b w"]
}

const studio = `
  [{"name": "Paint", "sold_separately": true}, {"name": "Ink", "sold_separately": true},
   {"name": "Art", "components": [{"product": "Paint", "version": "13.1", "suite_version": "2"}]},
   {"name": "Studio", "version_parts": 2, "components": [
     {"product": "Art", "version": "2", "suite_version": "6"}, {"product": "Ink"}]}]
  `

test "a suite includes programs at any depth and in its own numbering, if their versions are sure" {
  known = catalog_of(studio)
  ink = seen("i", "Ink", "6.5")
  expect offered(known, [ink, seen("p", "Paint", "13.1.4")])
    == ["Studio 6: Paint 13", "Studio 6.5: Ink 6, Paint 13"]
  expect offered(known, [ink, seen("p", "Paint", each("13", "13.2", ""))]) == ["Studio 6.5: Ink 6"]
}

test "a program that two suites include goes to the first, and a suite needs a program" {
  expect gathered(lettered(["XY", "WX", "Y0"], "WXY"), installed("Y X W"))
    == ["WX 1: W X", "XY 1: Y"]
}

test "a program brings its helpers and patches, and the rest stay as they are" {
  files = [
    Evidence { ..seen("fix", "W", "7"), role: :patch },
    seen("x", "X", "1"),
    seen("w", "W", "1"),
    part_of(seen("helper", "Helper", "3"), "w"),
    seen("zap", "Zap", "1"),
  ]
  expect gathered(lettered(["WX"], "WX"), files) == ["Zap 1: zap", "WX 1: w helper x fix"]
}
