// Finds one chooser's best way, and what it should gather, while all the others stay as they are.
import ./cover { Searched }
import ./menus { Pick, Plan }
import ./tally { Kind, Tally }

// Sets of suites multiply, so no more than this many are tried.
const max_sets = 10_000

// The tally has to hold the current pick, and is left with the best. Of those with equal ranks,
// that's the current one, or else the first.
pub fn take_best_pick(
  edit tally: Tally,
  menu: [Plan],
  current: Pick,
  may_gather: Bool,
  most: Size = max_sets,
) -> Searched<Pick> {
  var search = Search { best: current, least: rank_of(current, tally), sets_left: most }
  for kind in current.needs(menu) { tally.remove(kind) }
  for way, plan in menu {
    plain = Pick { way }
    if not search.could_improve(plain, tally) { break }
    if plain != current { search.consider(edit tally, plain, plan.needs) }
  }

  for way, plan in menu {
    if not may_gather or plan.offers.is_empty() { continue }
    search.gather_more(edit tally, plan, Pick { way }, open_needs(plan))
  }

  if search.has_stopped { search.drop_needless(edit tally, menu) }
  for kind in search.best.needs(menu) { tally.add(kind) }
  Searched { found: search.best, is_complete: not search.has_stopped }
}

// The lowest is best. It has the shortage, the number of gathered suites, whether the usual way is
// left, and the number needed if anything is gathered. Adding to a tally never lowers it.
type Rank = (Int, Int, Bool, Int)

fn rank_of(pick: Pick, tally: Tally) -> Rank {
  needed = if pick.gathered.is_empty() { 0 } else { tally.needed }
  (tally.shortage(), pick.gathered.size, pick.way > 0, needed)
}

type Search { best: Pick, least: Rank, sets_left: Int, has_stopped: Bool = false }

// The tally may hold only some of what the pick needs.
fn Search.could_improve(self, pick: Pick, tally: Tally) -> Bool { rank_of(pick, tally) < @least }

// The tally has to hold all that the pick needs, but for `rest`.
fn Search.consider(edit self, edit tally: Tally, pick: Pick, rest: [Kind]) {
  for kind in rest { tally.add(kind) }
  if @could_improve(pick, tally) { (@best, @least) = (pick, rank_of(pick, tally)) }
  for kind in rest { tally.remove(kind) }
}

// A need that's neither gathered nor in the tally yet. No offer after the last one takes it.
type OpenNeed { at: Size, kind: Kind, last_offer: Int }

fn open_needs(plan: Plan) -> List<OpenNeed> {
  List.filled_by(plan.needs.size, at => OpenNeed {
    at,
    kind: plan.needs[at],
    last_offer: plan.offers.find_last_where(offer => offer.takes.has(at)) else -1,
  })
}

// Tries each set of later offers along with those that the pick has, which are in the tally.
fn Search.gather_more(edit self, edit tally: Tally, plan: Plan, pick: Pick, open: [OpenNeed]) {
  var waiting = copy open, passed = List<Kind>()
  first = pick.gathered.last().map(last => last + 1) else 0
  var larger = Pick { way: pick.way, gathered: pick.gathered + [first] }
  for number in first..plan.offers.size {
    for need in waiting {
      if need.last_offer >= number { continue }
      tally.add(need.kind)
      passed.push(need.kind)
    }

    waiting.retain(need => need.last_offer >= number)
    larger.gathered[pick.gathered.size] = number
    if not @could_improve(larger, tally) { break }
    offer = plan.offers[number]
    rest = waiting.filter(need => not offer.takes.has(need.at))
    if rest.size == waiting.size { continue }
    if @sets_left == 0 {
      @has_stopped = true
      break
    }

    @sets_left -= 1
    tally.add(offer.kind)
    if @could_improve(larger, tally) {
      @consider(edit tally, larger, rest.map(need => need.kind))
      @gather_more(edit tally, plan, larger, rest)
    }

    tally.remove(offer.kind)
  }

  for kind in passed { tally.remove(kind) }
}

// A search that stopped early may not have tried its best pick without each of its suites.
fn Search.drop_needless(edit self, edit tally: Tally, menu: [Plan]) {
  loop {
    before = copy @best
    for offer in before.gathered {
      smaller = before.without(offer)
      @consider(edit tally, smaller, smaller.needs(menu))
    }

    if @best == before { return }
  }
}
