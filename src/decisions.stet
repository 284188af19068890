// Lets choosers change their ways, one at a time, until none of them can lessen the shortage.
import ./tally { Kind, Tally }

// The installations that each of a chooser's ways needs. The usual way is first.
pub type Menu = List<List<Kind>>

// Each chooser is the position of its menu, and the tally has to hold their usual ways. Returns the
// position of each one's way. It ends, since each change either lessens the shortage, or leaves it
// as it is and goes back to a usual way.
pub fn decide(edit tally: Tally, menus: [Menu], choosers: [Size]) -> List<Size> {
  var chosen = List.filled(choosers.size, Size(0)), changes = 0

  // For a menu and a way, this has the number of changes when that way was last found the best.
  // Until the next change, other choosers with that menu and way needn't try.
  var confirmed = Map<(Size, Size), Int>()
  loop {
    changes_before = changes
    for at, menu in choosers {
      if confirmed.get((menu, chosen[at])) == changes { continue }
      best = take_best_way(edit tally, menus[menu], chosen[at])
      if best != chosen[at] { changes += 1 }
      chosen[at] = best
      confirmed[(menu, best)] = changes
    }

    if changes == changes_before { return chosen }
  }
}

// Of equally good ways, this takes the usual one, or else the current one, or else the first.
fn take_best_way(edit tally: Tally, menu: [List<Kind>], current: Size) -> Size {
  var best = current, least = tally.shortage()
  for kind in menu[current] { tally.remove(kind) }
  without_any = tally.shortage()
  for way, kinds in menu {
    if way > 0 and least == without_any { break }
    if way == current { continue }
    for kind in kinds { tally.add(kind) }
    if tally.shortage() < least or (tally.shortage() == least and way == 0) {
      (best, least) = (way, tally.shortage())
    }

    for kind in kinds { tally.remove(kind) }
  }

  for kind in menu[best] { tally.add(kind) }
  best
}
