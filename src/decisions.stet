// Lets choosers change their ways, one at a time or by moving a suite, until neither helps.
import ./cover { Searched }
import ./menus { Menu, Pick }
import ./moves { move_suites }
import ./picking { take_best_pick }
import ./tally { Tally }

// Each chooser is the position of its menu, and the tally has to hold their usual ways. Returns
// each one's pick. They choose first as if nothing could be gathered, so that gathering, which
// never adds to the shortage, can't end with more short than that.
pub fn decide(edit tally: Tally, menus: [Menu], choosers: [Size]) -> List<Searched<Pick>> {
  var chosen = List.filled(choosers.size, Searched { found: Pick {}, is_complete: true })
  take_turns(edit tally, menus, choosers, edit chosen, may_gather: false)
  has_offers = menus.any(menu => menu.any(plan => plan.offers.size > 0))
  if tally.shortage() == 0 or not has_offers { return chosen }

  loop {
    take_turns(edit tally, menus, choosers, edit chosen, may_gather: true)
    if not move_suites(edit tally, menus, choosers, edit chosen) { return chosen }
  }
}

// This ends, since each change lessens the shortage, or else the number of gathered suites, or else
// the number of choosers that have left their usual ways, or else the number needed. So does
// each move.
fn take_turns(
  edit tally: Tally,
  menus: [Menu],
  choosers: [Size],
  edit chosen: [Searched<Pick>],
  may_gather: Bool,
) {
  // For a menu and a pick, this has the number of changes when that pick was last found the best,
  // and whether that search was complete. Until the next change, others with both needn't try.
  var confirmed = Map<(Size, Pick), (Int, Bool)>(), changes = 0
  loop {
    changes_before = changes
    for at, menu in choosers {
      current = chosen[at].found
      if confirmed.get((menu, current)) is some((when, is_complete)) and when == changes {
        chosen[at].is_complete = is_complete
        continue
      }

      best = take_best_pick(edit tally, menus[menu], current, may_gather)
      if best.found != current { changes += 1 }
      confirmed[(menu, best.found)] = (changes, best.is_complete)
      chosen[at] = best
    }

    if changes == changes_before { return }
  }
}
