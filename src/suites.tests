import ./catalog { Component, Product }
import ./folding { fold }
import ./samples { application, installed, lettered, link_to, part_of, seen }
import ./summaries { summary }
import ./version { Version }

test "a suite and its components are one installation" {
  files = [
    seen("a", "Write", "2.1"),
    seen("b", "Pro", "2"),
    seen("c", "Sheet", "2"),
    seen("d", "Viewer", "2"),
  ]
  expect summary(files) == ["Pro 2: b a c d"]
}

test "a component that's left from another release of the suite counts apart" {
  expect summary([seen("a", "Pro", "2"), seen("b", "Write", "1")]) == ["Pro 2: a", "Write 1: b"]
}

test "a component counts apart from a suite that lacks it" {
  expect summary([seen("a", "Basic", "2"), seen("b", "Base", "2")])
    == ["Basic 2: a", "Pro 2 or Complete 2: b"]
}

test "components that aren't sold separately show that a suite with all of them is there" {
  files: List<Evidence> = [seen("a", "Write", "2"), seen("b", "Sheet", "2")]
  expect summary(files) == ["Basic 2 or Pro 2 or Complete 2: b a"]
  expect summary(files + [seen("c", "Base", "2")]) == ["Pro 2 or Complete 2: c a b"]
}

test "a free component, or one that's sold separately, shows no suite" {
  expect summary([seen("a", "Write", "2"), seen("b", "Viewer", "2")])
    == ["Write 2: a", "Viewer 2: b"]
  expect summary([seen("a", "Sheet", "2"), seen("b", "Viewer", "2")])
    == ["Basic 2 or Pro 2 or Complete 2: a", "Viewer 2: b"]
}

test "a suite folds into a larger one" {
  files = [seen("a", "Pro", "2"), seen("b", "Sheet", "2"), seen("c", each("Chat", "Complete"), "2")]
  expect summary(files) == ["Complete 2: c a b"]
}

test "a component of a free suite is free" {
  tools = Product { name: "Tools", free: true, components: [Component { product: "Saw" }] }
  known = Catalog([tools, Product { name: "Saw" }])
  expect fold([seen("a", "Saw", "1")], known).installations[0].standing == :free
}

test "a link from either end folds a component, whatever its version" {
  suite = Evidence { ..seen("a", "Pro", "2"), components: [link_to("b"), link_to("not installed")] }
  files = [
    suite,
    seen("b", "Sheet", "9"),
    part_of(seen("c", "Write", "7"), "a"),
    part_of(seen("d", "Helper", "1"), "c"),
  ]
  expect summary(files) == ["Pro 2: a b c d"]
}

test "a component's other file follows the one that's linked" {
  files = [seen("a", "Pro", "2"), part_of(seen("b", "Draw", "3"), "a"), seen("c", "Draw", "3.1")]
  expect summary(files) == ["Pro 2: a b c"]
}

test "a link is followed through an unrecognized tag" {
  files = [
    seen("a", "Pro", "2"),
    part_of(seen("b", "Extras", "1"), "a"),
    part_of(seen("c", "Draw", "3"), "b"),
  ]
  expect summary(files) == ["Pro 2: a b c"]
}

test "a paid program can't hide in one that needs no license" {
  outer = each("Viewer", "Unknown")
  expect summary([seen("a", outer, "2"), part_of(seen("b", "Draw", "3"), "a")])
    == ["{outer} 2: a", "Draw 3: b"]
}

test "a program that's sold separately folds only into a suite that lists it" {
  expect summary([seen("a", "Draw", "2"), part_of(seen("b", "Write", "2"), "a")])
    == ["Draw 2: a", "Write 2: b"]
}

test "programs that each claim to be part of the other count once" {
  expect summary([part_of(seen("a", "Draw", "2"), "b"), part_of(seen("b", "Plot", "1.0"), "a")])
    == ["Plot 1.0: b a"]
  expect summary([part_of(seen("a", "Draw", "2"), "a")]) == ["Draw 2: a"]
}

test "a part that two programs share doesn't make them one" {
  files = [
    Evidence { ..seen("a", "Draw", "2"), components: [link_to("c")] },
    Evidence { ..seen("b", "Pro", "2"), components: [link_to("c")] },
    seen("c", each("Helper", "Viewer", "Sheet"), "2"),
  ]
  expect summary(files) == ["Draw 2: a c", "Pro 2: b"]
}

test "a part that two programs share goes to the same one, whichever file comes first" {
  draw = Evidence { ..seen("a", "Draw", "2"), components: [link_to("c")] }
  pro = Evidence { ..seen("b", "Pro", "2"), components: [link_to("c")] }
  expect summary([seen("c", "Helper", "2"), pro, draw]) == ["Pro 2: b", "Draw 2: a c"]
}

test "the same program heads a circle of links, whichever file comes first" {
  expect summary([part_of(seen("a", "Plot", "1.0"), "b"), part_of(seen("b", "Draw", "2"), "a")])
    == ["Plot 1.0: a b"]
}

test "a tag id that's used twice is no link, and lends none" {
  other = Evidence { ..seen("b", "Draw", "3"), key: "a" }
  expect summary([seen("a", "Plot", "1.0"), other]) == ["Plot 1.0: a", "Draw 3: b"]
  expect summary([part_of(seen("a", "Draw", "2"), "c"), other, seen("c", "Pro", "2")])
    == ["Draw 3: b", "Pro 2: c a"]
}

test "a paid program can't hide in a component of a free suite" {
  tools = Product { name: "Tools", free: true, components: [Component { product: "Saw" }] }
  known = Catalog([tools, Product { name: "Saw" }, Product { name: "Draw" }])
  files = [seen("a", "Saw", "1"), part_of(seen("b", "Draw", "3"), "a")]
  expect summary(files, known) == ["Tools 1: a", "Draw 3: b"]
}

test "components count as the fewest suites that include them all" {
  expect summary(installed("A B C D"), lettered(["AB", "AC", "BD", "CE", "DF"]))
    == ["AC 1: A C", "BD 1: B D"]
}

test "a component goes to the suite where it rules out no license" {
  expect summary(installed("A B C D"), lettered(["AB", "AE", "BCD", "CE", "DF"]))
    == ["AB 1 or AE 1: A", "BCD 1: B C D"]
  expect summary(installed("A B C D"), lettered(["AB", "BE", "ACD", "CE", "DF"]))
    == ["ACD 1: A C D", "AB 1 or BE 1: B"]
}

test "components of two free suites are no sign of a paid one that has both" {
  known = lettered(["AB", "AE", "BF"], free: ["AE", "BF"])
  expect summary(installed("A B"), known) == ["AE 1: A", "BF 1: B"]
  expect summary(installed("A B AB"), known) == ["AB 1: AB A B"]
}

fn suite_of(name: Str, components: [Str]) -> Product {
  Product { name, components: components.map(product => Component { product }) }
}

test "a suite folds into a larger one that only two components together show" {
  known = Catalog([
    Product { name: "A" },
    Product { name: "B" },
    Product { name: "C" },
    Product { ..suite_of("Small", ["C"]), sold_separately: true },
    suite_of("Large", ["Small", "A", "B"]),
    suite_of("With A", ["A"]),
    suite_of("With B", ["B"]),
  ])
  expect summary(installed("Small A B"), known) == ["Large 1: A Small B"]
}

test "a suite that's only sold inside a larger one shows the larger one" {
  known = Catalog([
    Product { name: "A" },
    Product { name: "B", sold_separately: true },
    suite_of("Small", ["A"]),
    suite_of("Large", ["Small", "B"]),
  ])
  expect summary(installed("A B"), known) == ["Large 1: A B"]
}

test "a suite with no version takes in only one release of a component" {
  files: List<Evidence> = [seen("a", "Pro", ""), seen("b", "Write", "16"), seen("c", "Write", "15")]
  expect summary(files) == ["Pro any: a c", "Write 16: b"]
  expect summary(files + [seen("d", "Basic", "15")]) == ["Pro any: a b", "Basic 15: d c"]
  expect summary(files + [seen("d", "Viewer", "14")])
    == ["Pro any: a c", "Write 16: b", "Viewer 14: d"]
  expect summary([files[0], part_of(files[1], "a"), files[2]]) == ["Pro any: a b", "Write 15: c"]
}

test "a suite with no version is the release that has the most of what's installed" {
  files = [seen("s", "AB", ""), seen("a1", "A", "1"), seen("a2", "A", "2"), seen("b2", "B", "2")]
  expect summary(files, lettered(["AB"], "AB")) == ["AB any: s a2 b2", "A 1: a1"]
  expect summary([seen("a", "Pro", ""), seen("b", "Write", ""), seen("c", "Viewer", "2")])
    == ["Pro any: a b c"]
}

// Studio 6 has Paint 13.1, and no other Paint.
fn studio_catalog(sold_separately: Bool) -> Catalog {
  paint = Component {
    product: "Paint",
    version: Version.leading("13.1"),
    suite_version: Version.leading("6"),
  }

  Catalog([
    Product { name: "Paint", sold_separately },
    Product { name: "Studio", components: [paint] },
  ])
}

test "a component with no version folds into a suite that has its own numbering" {
  files = [seen("a", "Studio", "6"), seen("b", "Paint", "")]
  expect summary(files, studio_catalog(false)) == ["Studio 6: a b"]
}

test "a suite with its own numbering takes in just what could be its component" {
  (version, could_be_listed) = each(
    ("", true),
    ("13", true),
    ("13.1", true),
    ("13.1.4", true),
    ("1", false),
    ("6", false),
    ("13.2", false),
    ("14", false),
  )
  (known, paint) = (studio_catalog(each(false, true)), seen("b", "Paint", version))
  release = each("", "6", "6.2", "7", "13")
  is_one = could_be_listed and release is not "7" | "13"
  expect fold([seen("a", "Studio", release), paint], known).installations.size == 2 - Int(is_one)
}

test "a vague version is no sign of a suite that lists only some versions" {
  expect summary([seen("a", "Paint", "")], studio_catalog(false)) == ["Paint any: a"]
}

test "a vague component folds through one suite into another that has its own numbering" {
  small = Component {
    product: "Small",
    version: Version.leading("2"),
    suite_version: Version.leading("6"),
  }

  large = Product { name: "Large", components: [small] }
  known = Catalog([Product { name: "A" }, suite_of("Small", ["A"]), large])
  expect summary([seen("a", "Large", "6"), seen("b", "A", "")], known) == ["Large 6: a b"]
}

test "a suite isn't folded into its own component through another program" {
  files = [
    part_of(seen("a", "Complete", "2"), "b"),
    part_of(seen("b", "Draw", "3"), "c"),
    seen("c", each("Write", "Base"), "1"),
  ]
  expect summary(files)[0] == "Complete 2: a"
  expect summary(files)[1].ends_with(" 1: c b")
}

test "a suite that's kept out of its own component keeps its own parts" {
  files = [
    part_of(seen("a", "Basic", "2"), "b"),
    part_of(seen("b", "Basic", "3"), "c"),
    part_of(seen("c", "Draw", "3"), "d"),
    seen("d", "Write", "1"),
  ]
  expect summary(files) == ["Basic 3: b a", "Write 1: d c"]
}

test "a paid program folds into a component, unless that makes it free" {
  known = Catalog([
    Product { name: "Starter", free: true, components: [Component { product: "Draw" }] },
    Product { name: "Draw", sold_separately: true },
    Product { name: "Plot" },
    Product { name: "Chart" },
  ])
  draw = application("a", "Draw", "1")
  in_folder = application("b", "Plot", "2", "a")
  files: List<Evidence> = [
    draw,
    each(part_of(seen("b", "Plot", "2"), "a"), in_folder),
    part_of(seen("c", each("Plot", "Chart"), "1"), "b"),
    part_of(seen("d", each("Draw", "Helper"), "7"), "a"),
  ]
  expect summary(files, known) == ["Draw 1: a b c d"]
  expect summary(files + [seen("s", "Starter", "1")], known) == ["Plot 2: b c", "Starter 1: s a d"]
}

test "nor is it hidden where the free suite is part of something unrecognized" {
  known = lettered(["AF", "BC"], "ABC", free: ["AF"])
  files = [
    seen("z", "Zap", "1"),
    part_of(seen("s", "AF", "1"), "z"),
    seen("a", "A", "1"),
    part_of(seen("b", "BC", "1"), "a"),
    seen("c", "C", "1"),
  ]
  expect summary(files, known) == ["Zap 1: z s a", "BC 1: b c"]
}

test "a suite's link to a free release of itself doesn't make its components free" {
  known = Catalog([
    Product { name: "A", sold_separately: true },
    Product { ..suite_of("Small", ["A"]), sold_separately: true },
    Product { ..suite_of("Large", ["Small"]), free: true },
  ])
  files: List<Evidence> = [
    seen("a", "Large", "1"),
    seen("b", "Small", "1"),
    part_of(seen("c", "Small", "2"), "b"),
  ]
  expect summary(files, known) == ["Large 1: a b c"]
  expect summary(files + [seen("d", "A", "2")], known) == ["Large 1: a b", "Small 2: c d"]
}
