import random
import ./catalog { Component, Product }
import ./evidence { Evidence }
import ./folding { fold }
import ./samples { installed, lettered, part_of, seen }
import ./summaries { every_way, paid_releases, summary_of }
import ./tangles { drawn_products, linked_files }
import ./version { Version }

// Returns the installations of each way.
fn ways_of(files: [Evidence], known: Catalog) -> List<Text> {
  every_way(files, known).map(way => way.installations.map(summary_of).join("; "))
}

test "each of the equally few sets of suites is a way, and no larger set is" {
  expect ways_of(installed("A B C D"), lettered(["AB", "CD", "AC", "BD", "AE"]))
    == ["AB 1: B A; CD 1: C D", "BD 1: B D; AC 1: C A"]
}

test "a suite can be narrowed to those that include what's sold separately" {
  expect ways_of(installed("A M N"), lettered(["AE", "AM", "AN", "AMN"], "MN")) == [
    "AE 1 or AM 1 or AN 1 or AMN 1: A; M 1: M; N 1: N",
    "AM 1 or AMN 1: A M; N 1: N",
    "AN 1 or AMN 1: A N; M 1: M",
    "AMN 1: A M N",
  ]
}

test "a narrowed suite can take in a smaller one that's sold separately" {
  parts = ["Chat", "Pro"].map(product => Component { product })
  known = Catalog([
    Product { name: "Base" },
    Product { name: "Chat" },
    Product { name: "Pro", sold_separately: true, components: [Component { product: "Base" }] },
    Product { name: "Team", components: parts[..1] },
    Product { name: "Complete", components: parts },
  ])
  expect ways_of(installed("Pro Base Chat"), known)
    == ["Pro 1: Pro Base; Team 1 or Complete 1: Chat", "Complete 1: Chat Pro Base"]
}

test "programs that are sold separately show no suite, nor one of another release" {
  known = lettered(["AE", "AMN"], "MN")
  expect ways_of(installed("M N"), known) == ["M 1: M; N 1: N"]
  expect ways_of([seen("A", "A", "1"), seen("M", "M", "2")], known) == ["AE 1 or AMN 1: A; M 2: M"]
}

test "a narrowed suite with no version takes in one release, and stays as vague" {
  files = [seen("a", "A", ""), seen("b", "M", "1"), seen("c", "M", "2")]
  expect ways_of(files, lettered(["AE", "AM"], "M"))
    == ["AE any or AM any: a; M 1: b; M 2: c", "AM any: a b; M 2: c"]
}

test "a component that may have come in a free suite can be narrowed to a paid one" {
  expect ways_of(installed("A M"), lettered(["AE", "AM"], "M", free: ["AE"]))
    == ["AE 1: A; M 1: M", "AM 1: A M"]
}

test "a component of an installed suite is no sign of a free one beside it" {
  files = [seen("s", "AE", ""), seen("a", "A", "1"), seen("m", "M", "1")]
  expect ways_of(files, lettered(["AE", "AM"], "M", free: ["AM"])) == ["AE any: s a; M 1: m"]
}

test "a way that makes a program free doesn't free what's linked to it" {
  known = lettered(["AE", "AM", "BE", "BN"], "MN", free: ["AE", "AM"])
  files = installed("A M N") + [part_of(seen("B", "B", "1"), "M")]
  ways = ways_of(files, known)
  expect ways[0] == "AE 1 or AM 1: A; M 1: M B; N 1: N"
  expect ways.has("AM 1: A M; N 1: N; BE 1 or BN 1: B") and ways.has("AM 1: A M; BN 1: B N")
}

test "trying the ways stops at its limit, and says so" {
  known = lettered(["AE", "AM", "AN", "AMN"], "MN")
  most = each(1..=5)
  countings = countings_of(fold(installed("A M N"), known).outline, known, most)
  expect countings.found.size == min(most, 4) and countings.is_complete == (most >= 4)
}

test "a way needs what folding by it gives, and the first is the usual way" (seed: u64) {
  var rng = random.new(seed)
  for _ in 0..20 {
    products = drawn_products(8, edit rng)
    (known, files) = (Catalog(products), linked_files(products, edit rng))
    countings = countings_of(fold(files, known).outline, known).found
    expect countings[0].way == []
    for counting in countings {
      paid = paid_releases(fold(files, known, counting.way))
      expect Set.of(paid) == Set.of(counting.needs)
      expect paid.size == counting.needs.size
    }
  }
}

test "computers share an outline unless a part of a version matters to the terms" {
  mail = Component { product: "Mail", version: Version.leading("1.2") }
  known = Catalog([Product { name: "Mail" }, Product { name: "Business", components: [mail] }])
  first = fold([seen("a", "Mail", "1.2.7")], known).outline
  expect fold([seen("b", "Mail", "1.2.8")], known).outline == first
  expect fold([seen("a", "Mail", each("1.3.7", "1"))], known).outline != first
}
