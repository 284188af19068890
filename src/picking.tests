import random
import ./drawn_menus { all_picks, drawn_company }
import ./menus { Offer }

test "of equally good picks, one with fewer suites wins, and then one with fewer needs" {
  var tally = Tally([9])
  (spare, lacking) = (tally.kind_for([0]), tally.kind_for([]))
  takings: List<List<Size>> = [[0], [1], [0, 1], [0, 1, 2]]
  offers = takings.map(takes => Offer { kind: spare, takes })
  menu = [Plan { needs: [lacking, lacking, spare], offers }]
  for kind in menu[0].needs { tally.add(kind) }
  expect take_best_pick(edit tally, menu, Pick {}, may_gather: false).found == Pick {}
  expect take_best_pick(edit tally, menu, Pick {}, may_gather: true).found.gathered == [3]
}

test "a complete search finds the least shortage, and no search keeps a needless suite" (
  seed: u64,
) {
  var rng = random.new(seed)
  for most in [0, 1, 2, 3, 1000] {
    var company = drawn_company(edit rng)
    menu = company.menus[0]
    for kind in menu[0].needs { company.tally.add(kind) }
    best = take_best_pick(edit company.tally, menu, Pick {}, true, most)
    (short, needed) = company.outcome([0], [best.found])
    expect company.tally.shortage() == short and company.tally.needed == needed
    expect best.is_complete or most < 1000
    for pick in all_picks(menu) {
      if best.is_complete or pick.gathered.is_empty() {
        expect company.outcome([0], [pick]).0 >= short
      }
    }

    for offer in best.found.gathered {
      expect company.outcome([0], [best.found.without(offer)]).0 > short
    }
  }
}
