// Moves gathered suites between choosers, where that leaves fewer short, or else fewer needed.
import ./cover { Searched }
import ./menus { Menu, Pick, Plan }
import ./tally { Kind, Tally }

// The tally has to hold the picks. No chooser takes part in more than one move. Returns false only
// if no move would help.
pub fn move_suites(
  edit tally: Tally,
  menus: [Menu],
  choosers: [Size],
  edit chosen: [Searched<Pick>],
) -> Bool {
  var moved = Map<Size, Pick>()
  markets = markets_of(menus, choosers, chosen)
  for product in markets.keys().sorted() {
    takings = in_order(markets[product].takings)
    for giving in in_order(markets[product].givings) {
      var first = 0
      while move_one(edit tally, giving, takings[first..], edit moved) is some(at) { first += at }
    }
  }

  for chooser, pick in moved { chosen[chooser].found = pick }
  moved.size > 0
}

// What giving up or gathering one suite does to the tally. Thousands of choosers may make the same
// change, and it's tried once for them all.
type Change { removed: List<Kind>, added: List<Kind> }

fn Change.between(before: [Kind], after: [Kind]) -> Change {
  var removed = before.sorted(), added = List<Kind>()
  for kind in after.sorted() {
    if removed.find(kind) is some(at) { _ = removed.remove(at) } else { added.push(kind) }
  }

  Change { removed, added }
}

fn Change.growth(self) -> Int { @added.size - @removed.size }

fn Change.apply(self, edit tally: Tally) {
  for kind in @removed { tally.remove(kind) }
  for kind in @added { tally.add(kind) }
}

fn Change.undo(self, edit tally: Tally) {
  for kind in @added { tally.remove(kind) }
  for kind in @removed { tally.add(kind) }
}

// A chooser that could make a change, and the pick that it would then have.
type Party { chooser: Size, pick: Pick }

// Those who could give up a release of one suite, and those who could gather one.
type Market { givings: Map<Change, List<Party>> = Map(), takings: Map<Change, List<Party>> = Map() }

// The key is the suite's product.
fn markets_of(menus: [Menu], choosers: [Size], chosen: [Searched<Pick>]) -> Map<Text, Market> {
  var markets = Map<Text, Market>()
  for chooser, menu in choosers {
    current = chosen[chooser].found
    plan = menus[menu][current.way]
    held = current.needs(menus[menu])
    for number, offer in plan.offers {
      is_held = current.gathered.has(number)
      pick = if is_held { current.without(number) } else { with_offer(current, number, plan) }
      if pick == current { continue }
      change = Change.between(held, pick.needs(menus[menu]))
      for product in offer.products {
        edit market = markets.get_or_insert(product, Market {})
        edit side = if is_held { market.givings } else { market.takings }
        side.get_or_insert(change, []).push(Party { chooser, pick })
      }
    }
  }

  markets
}

// Any offer that's left with nothing to take is dropped, and that may be the new one.
fn with_offer(pick: Pick, offer: Size, plan: Plan) -> Pick {
  var gathered = List<Size>(), taken = List<Size>()
  for number in (pick.gathered + [offer]).sorted() {
    takes = plan.offers[number].takes
    if takes.all(at => taken.has(at)) { continue }
    gathered.push(number)
    taken.extend(takes)
  }

  Pick { way: pick.way, gathered }
}

type Bid { change: Change, parties: List<Party> }

// Those that leave the fewest needed come first.
fn in_order(side: Map<Change, List<Party>>) -> List<Bid> {
  side.map((change, parties) => Bid { change, parties }).sorted_by(bid => bid.change.growth())
}

// Makes the first move from these givers that helps, and returns the position of its taking.
fn move_one(edit tally: Tally, giving: Bid, takings: [Bid], edit moved: Map<Size, Pick>) -> Size? {
  givers = first_two(giving.parties, moved)
  if givers.is_empty() { return none }
  before = (tally.shortage(), tally.needed)
  giving.change.apply(edit tally)
  is_scarce = tally.scarce_kinds()
  for at, taking in takings {
    change = taking.change
    least_shortage = tally.shortage()
      + change.added.count(kind => is_scarce[kind])
      - change.removed.count(kind => is_scarce[kind])
    if (least_shortage, tally.needed + change.growth()) >= before { continue }
    (giver, taker) = first_pair(givers, first_two(taking.parties, moved)) else continue
    change.apply(edit tally)
    if (tally.shortage(), tally.needed) < before {
      for party in [giver, taker] { moved[party.chooser] = party.pick }
      return at
    }

    change.undo(edit tally)
  }

  giving.change.undo(edit tally)
  none
}

// Returns the first two choosers that haven't moved, since one can't be on both sides of a move.
fn first_two(parties: [Party], moved: Map<Size, Pick>) -> List<Party> {
  var found = List<Party>()
  for party in parties {
    if moved.has(party.chooser) or found.any(first => first.chooser == party.chooser) { continue }
    found.push(party)
    if found.size == 2 { break }
  }

  found
}

fn first_pair(givers: [Party], takers: [Party]) -> (Party, Party)? {
  for giver in givers {
    for taker in takers {
      if giver.chooser != taker.chooser { return (giver, taker) }
    }
  }

  none
}
