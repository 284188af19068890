import random
import ./drawn_menus { all_picks, drawn_company }
import ./matching { Choice, assign }
import ./menus { Plan }

// A menu as the licenses that each installation of each way may use.
type PlainMenu = List<List<List<Size>>>

fn ways_for(quantities: [Int], plain: [PlainMenu], choosers: [Size]) -> List<Size> {
  var tally = Tally(quantities)
  menus = plain.map(menu => menu.map(way => Plan {
    needs: way.map(licenses => tally.kind_for(licenses)),
  }))

  for menu in choosers {
    for kind in menus[menu][0].needs { tally.add(kind) }
  }

  decide(edit tally, menus, choosers).map(pick => pick.found.way)
}

test "a chooser tries again once a later one has freed a license" {
  needs_first: PlainMenu = [[[]], [[0]]]
  frees_first: PlainMenu = [[[0], []], [[1]]]
  expect ways_for([1, 1], [needs_first, frees_first], [0, 1]) == [1, 1]
}

test "a chooser goes back to its usual way once the other is no better" {
  either: PlainMenu = [[[0]], [[1]]]
  frees_first: PlainMenu = [[[0], []], [[2]]]
  expect ways_for([1, 1, 1], [either, frees_first], [0, 1]) == [0, 1]
}

test "no one chooser could do better, or as well in its usual way" (seed: u64) {
  var rng = random.new(seed)
  quantities = List.filled_by(5, _ => Int(rng.below(3)))
  menus = List.filled_by(4, _ => List.filled_by(1 + rng.below(3), _ => {
    List.filled_by(rng.below(3), _ => {
      List.filled_by(5, at => Size(at)).filter(_ => rng.below(4) == 0)
    })
  }))

  choosers = List.filled_by(rng.below(9), _ => Size(rng.below(4)))
  chosen = ways_for(quantities, menus, choosers)
  least = shortage(quantities, menus, choosers, chosen)
  for at, menu in choosers {
    for way in 0..menus[menu].size {
      var other = copy chosen
      other[at] = way
      is_left = way == 0 and chosen[at] != 0
      expect shortage(quantities, menus, choosers, other) >= least + Int(is_left)
    }
  }
}

fn shortage(quantities: [Int], menus: [PlainMenu], choosers: [Size], ways: [Size]) -> Int {
  needs = List.filled_by(choosers.size, at => menus[choosers[at]][ways[at]]).flat_map(way => way)
  choices = needs.map(list => Frozen.of(list.map(license => Choice { license, cost: 0 })))
  assign(choices, quantities).count(given => given is none)
}

test "gathering leaves no more short, and neither one chooser nor one move could do better" (
  seed: u64,
) {
  var rng = random.new(seed), company = drawn_company(edit rng)
  choosers = List.filled_by(rng.below(7), _ => Size(rng.below(company.menus.size)))
  for menu in choosers {
    for kind in company.menus[menu][0].needs { company.tally.add(kind) }
  }

  var without_offers = copy company.tally
  plain = company.menus.map(menu => menu.map(plan => Plan { needs: plan.needs }))
  _ = decide(edit without_offers, plain, choosers)
  chosen = decide(edit company.tally, company.menus, choosers).map(pick => pick.found)
  (least, needed) = company.outcome(choosers, chosen)
  expect least <= without_offers.shortage()
  for at, menu in choosers {
    for pick in all_picks(company.menus[menu]) {
      var other = copy chosen
      other[at] = pick
      gathers_less = pick.gathered.size < chosen[at].gathered.size
      expect company.outcome(choosers, other).0 >= least + Int(gathers_less)
    }
  }

  plans = List.filled_by(choosers.size, at => company.menus[choosers[at]][chosen[at].way])
  for giver, pick in chosen {
    for given in pick.gathered {
      for taker, plan in plans {
        for number, offer in plan.offers {
          if taker == giver or offer.products != plans[giver].offers[given].products { continue }
          var other = copy chosen
          other[giver].gathered.retain(held => held != given)
          other[taker].gathered = (other[taker].gathered + [number]).sorted()
          expect company.outcome(choosers, other) >= (least, needed)
        }
      }
    }
  }
}
