import ./catalog { Component, Product }
import ./programs { find_programs }
import ./samples { sample_catalog, seen, summary_of }

fn summary(files: [Evidence]) -> List<Text> {
  find_installations(find_programs(files, sample_catalog()), sample_catalog()).map(summary_of)
}

test "a suite and its components are one installation" {
  files = [
    seen("a", "Write", "2.1"),
    seen("b", "Pro", "2"),
    seen("c", "Sheet", "2"),
    seen("d", "Viewer", "2"),
  ]
  expect summary(files) == ["Pro 2: b a c d"]
}

test "a component that's left from another release of the suite counts apart" {
  expect summary([seen("a", "Pro", "2"), seen("b", "Write", "1")]) == ["Pro 2: a", "Write 1: b"]
}

test "a component counts apart from a suite that lacks it" {
  expect summary([seen("a", "Basic", "2"), seen("b", "Base", "2")])
    == ["Basic 2: a", "Pro 2 or Complete 2: b"]
}

test "components that aren't sold separately show that a suite with all of them is there" {
  files: List<Evidence> = [seen("a", "Write", "2"), seen("b", "Sheet", "2")]
  expect summary(files) == ["Basic 2 or Pro 2 or Complete 2: b a"]
  expect summary(files + [seen("c", "Base", "2")]) == ["Pro 2 or Complete 2: c a b"]
}

test "a free component, or one that's sold separately, shows no suite" {
  expect summary([seen("a", "Write", "2"), seen("b", "Viewer", "2")])
    == ["Write 2: a", "Viewer 2: b"]
  expect summary([seen("a", "Sheet", "2"), seen("b", "Viewer", "2")])
    == ["Basic 2 or Pro 2 or Complete 2: a", "Viewer 2: b"]
}

test "a suite folds into a larger one" {
  files = [seen("a", "Pro", "2"), seen("b", "Sheet", "2"), seen("c", each("Chat", "Complete"), "2")]
  expect summary(files) == ["Complete 2: c a b"]
}

test "a component of a free suite is free" {
  tools = Product { name: "Tools", free: true, components: [Component { product: "Saw" }] }
  known = Catalog([tools, Product { name: "Saw" }])
  expect find_installations(find_programs([seen("a", "Saw", "1")], known), known)[0].standing
    == :free
}
