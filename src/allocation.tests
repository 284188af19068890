import random
import ./purchases { Deals, Installs, least_shortage }
import ./pattern { Pattern }
import ./version { Version }

fn january(day: Int) -> time.Date { time.Date.of(2027, 1, day) else panic("that's a date") }

fn draw_on(computer: Str, major: Int) -> Need {
  Need {
    computer: Name(computer),
    releases: [Release { product: "Draw", version: Version { parts: [major] } }],
  }
}

fn one_for(major: Int) -> License {
  License { id: "PO", product: "Draw", quantity: 1, version: Version { parts: [major] } }
}

test "a license with rights to older versions is kept for whoever needs them" {
  licenses = [License { ..one_for(3), downgrade_to: Version {} }, one_for(3)]
  expect allocate([draw_on("a", 3), draw_on("b", 2)], licenses, january(7)) == [1, 0]
}

test "a gathered suite takes only a license that covers components, and any suite may" {
  (installed, plain) = (draw_on("a", 3), one_for(3))
  gathered = Need { ..installed, is_gathered: true }
  covering = License { ..plain, covers_components: true }
  expect allocate([gathered], [plain], january(7)) == [none]
  expect allocate([installed], [covering], january(7)) == [0]
  expect allocate([installed, gathered], [covering, plain], january(7)) == [1, 0]
}

test "the license that would have to be renewed is the one left spare" {
  yearly = License { ..one_for(2), expires: january(31) }
  forever = License { ..one_for(3), downgrade_to: Version {} }
  expect allocate([draw_on("a", 2)], [yearly, forever], january(7)) == [1]
  expect allocate([draw_on("a", 2)], [yearly, forever, one_for(2)], january(7)) == [2]
}

test "the shortage is the least that trying everything finds" (installs: Installs, deals: Deals) {
  licenses = deals.map(deal => License {
    ..one_for(deal.newest + 2),
    quantity: deal.quantity,
    downgrade_to: Version { parts: [deal.newest + 2 - deal.back] },
    computers: if deal.only_on is some(computer) { [Pattern("pc{computer}")] } else { none },
    expires: deal.last_day.map(day => january(day + 1)),
  })

  needs = installs.map(install => draw_on("pc{install.computer}", install.major + 2))
  expect allocate(needs, licenses, january(2)).count(given => given is none)
    == least_shortage(installs, deals)
}

test "a renewal isn't needed just to give installations their very release" {
  forever = [1, 2, 3].map(major => {
    License { ..one_for(major + 1), downgrade_to: Version { parts: [major] } }
  })

  yearly = License { ..one_for(1), expires: january(31) }
  needs = [draw_on("a", 1), draw_on("b", 2), draw_on("c", 3)]
  expect allocate(needs, forever + [yearly], january(7)) == [0, 1, 2]
}

// A long chain of upgrades offers the most exact releases in return for one expiring license.
test "no more expiring units are used than the others leave short" (seed: u64) {
  var rng = random.new(seed), needs = List<Need>(), forever = List<License>()
  for major in 1..=1 + rng.below(12) {
    needs.push(draw_on("pc", major))
    if rng.below(8) == 0 { continue }
    forever.push(License { ..one_for(major + 1), downgrade_to: Version { parts: [major] } })
  }

  yearly = List.filled_by(3, _ => License { ..one_for(1 + rng.below(12)), expires: january(31) })
  with_yearly = allocate(needs, forever + yearly, january(7))
  expect with_yearly.count(given => given is some(used) and used >= forever.size)
    <= allocate(needs, forever, january(7)).count(given => given is none)
}
