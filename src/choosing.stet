// Lets the licenses choose among the ways to count each computer's suites, and what it gathers.
import time
import ./alternatives { Alternatives, MenuBook }
import ./catalog { Catalog }
import ./cover { Searched }
import ./decisions { decide }
import ./families { Families }
import ./folding { fold }
import ./gathering { Gathering, gather }
import ./grouping { Way }
import ./inventory { Computer }
import ./menus { Menu, Pick }
import ./pattern { Name }
import ./settling { Folded }
import ./stock { Stock }
import ./terms { Terms }

// The computers come counted in their usual ways. One is counted again if another way leaves the
// company fewer installations short, and is marked if there were too many ways to try.
pub fn choose_ways(edit computers: [Computer], terms: Terms, day: time.Date) {
  may_gather = terms.allows_gathering()
  if not computers.any(computer => computer.found.may_change(may_gather)) { return }
  var stock = Stock(terms.licenses, day)
  stand_ins = computers.map(computer => stock.stand_in_for(computer.name))
  for at, computer in computers { add_needs(edit stock, stand_ins[at], computer.found) }
  if stock.tally.shortage() == 0 { return }

  (choosers, menus) = find_choosers(edit computers, stand_ins, terms, edit stock)
  picks = decide(edit stock.tally, menus, choosers.map(chooser => chooser.alternatives.menu))
  for at, outcome in outcomes_of(choosers, picks) {
    outcome.apply(edit computers[at], terms.catalog)
  }
}

fn add_needs(edit stock: Stock, stand_in: Name, found: Folded) {
  for installation in found.installations {
    if installation.standing != :paid { continue }
    kind = stock.kind_of(stand_in, installation.releases)
    stock.tally.add(kind)
  }
}

// A family of programs that can be counted in several ways, and the position of its computer.
type Chooser { computer: Size, alternatives: Frozen<Alternatives> }

// Returns the choosers and their menus. It marks each computer that has too many ways to list.
fn find_choosers(
  edit computers: [Computer],
  stand_ins: [Name],
  terms: Terms,
  edit stock: Stock,
) -> (List<Chooser>, List<Menu>) {
  (families, may_gather) = (Families(terms.catalog, terms.licenses), terms.allows_gathering())
  var book = MenuBook(may_gather), choosers = List<Chooser>()
  for at, edit computer in computers {
    if not computer.found.may_change(may_gather) { continue }
    for family in families.split(computer.found.outline) {
      alternatives = book.alternatives_for(family, stand_ins[at], terms.catalog, edit stock)
      if not alternatives.is_complete { computer.found.is_settled = false }
      if alternatives.has_choice() { choosers.push(Chooser { computer: at, alternatives }) }
    }
  }

  (choosers, book.menus())
}

// What all of one computer's families have picked. The usual way is empty.
type Outcome { way: Way = [], gatherings: List<Gathering> = [], is_complete: Bool = true }

// The key is a computer's position.
fn outcomes_of(choosers: [Chooser], picks: [Searched<Pick>]) -> Map<Size, Outcome> {
  var outcomes = Map<Size, Outcome>()
  for at, chooser in choosers {
    (way, gatherings) = chooser.alternatives.meaning_of(picks[at].found)
    edit outcome = outcomes.get_or_insert(chooser.computer, Outcome {})
    outcome.way.append(way)
    outcome.gatherings.append(gatherings)
    if not picks[at].is_complete { outcome.is_complete = false }
  }

  outcomes
}

fn Outcome.apply(self, edit computer: Computer, catalog: Catalog) {
  // A way leaves little to search for, so folding by it says nothing of the searches that found it.
  was_settled = computer.found.is_settled and @is_complete
  if @way.size > 0 {
    files = computer.kept_files else panic("a computer that may change keeps its files")
    computer.found = fold(files, catalog, @way)
  }

  if not was_settled { computer.found.is_settled = false }
  if @gatherings.size > 0 {
    computer.found.installations = gather(computer.found.installations, @gatherings)
  }
}
