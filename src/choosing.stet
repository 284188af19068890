// Lets the licenses choose among the ways to count each computer's suites.
import time
import ./catalog { Catalog }
import ./cover { Searched }
import ./decisions { decide }
import ./families { Families }
import ./folding { Folded, fold, outline }
import ./grouping { Way }
import ./inventory { Computer }
import ./menus { Menu, Plan }
import ./pattern { Name }
import ./placement { Outline }
import ./stock { Stock }
import ./terms { Terms }
import ./ways { Counting, countings_of }

// The computers come counted in their usual ways. One is counted again if another way leaves the
// company fewer installations short, and is marked if there were too many ways to try.
pub fn choose_ways(edit computers: [Computer], terms: Terms, day: time.Date) {
  if not computers.any(computer => computer.found.has_choice) { return }
  var stock = Stock(terms.licenses, day)
  stand_ins = computers.map(computer => stock.stand_in_for(computer.name))
  for at, computer in computers { add_needs(edit stock, stand_ins[at], computer.found) }
  if stock.tally.shortage() == 0 { return }

  families = Families(terms)
  var options = Options {}, choosers = List<Chooser>()
  for at, edit computer in computers {
    if not computer.found.has_choice { continue }
    for family in families.split(outline(computer.files, terms.catalog)) {
      number = options.number_of(family, terms.catalog)
      if not options.countings[number].is_complete { computer.found.is_settled = false }
      if options.countings[number].found.size == 1 { continue }
      menu = options.menu_for(number, stand_ins[at], edit stock)
      choosers.push(Chooser { computer: at, outline: number, menu })
    }
  }

  var ways = Map<Size, Way>()
  for at, chosen in decide(edit stock.tally, options.menus.keys(), choosers.map(one => one.menu)) {
    if chosen.found.way == 0 { continue }
    counting = options.countings[choosers[at].outline].found[chosen.found.way]
    ways.get_or_insert(choosers[at].computer, []).extend(counting.way)
  }

  for at, way in ways { count_again(edit computers[at], way, terms.catalog) }
}

fn add_needs(edit stock: Stock, stand_in: Name, found: Folded) {
  for installation in found.installations {
    if installation.standing != :paid { continue }
    kind = stock.kind_of(stand_in, installation.releases)
    stock.tally.add(kind)
  }
}

// A way leaves little to search for, so folding by it says nothing of the searches that found it.
fn count_again(edit computer: Computer, way: Way, catalog: Catalog) {
  was_settled = computer.found.is_settled
  computer.found = fold(computer.files, catalog, way)
  if not was_settled { computer.found.is_settled = false }
}

// A family of programs on one computer that can be counted in several ways. Each field is a
// position.
type Chooser { computer: Size, outline: Size, menu: Size }

// Many computers have the same programs, so their ways and menus are worked out and kept once.
type Options {
  outlines: Map<Outline, Size> = Map(),
  countings: List<Searched<List<Counting>>> = [],  // There's one for each outline.
  menus: Map<Menu, Size> = Map(),
  known_menus: Map<(Size, Name), Size> = Map(),  // The key is an outline and a stand-in.
}

fn Options.number_of(edit self, family: Outline, catalog: Catalog) -> Size {
  number = @outlines.get_or_insert(family, @outlines.size)
  if number == @countings.size { @countings.push(countings_of(family, catalog)) }
  number
}

fn Options.menu_for(edit self, outline_at: Size, stand_in: Name, edit stock: Stock) -> Size {
  if @known_menus.get((outline_at, stand_in)) is some(known) { return known }
  menu = @countings[outline_at].found.map(counting => {
    Plan { needs: counting.needs.map(releases => stock.kind_of(stand_in, releases)) }
  })

  number = @menus.get_or_insert(menu, @menus.size)
  @known_menus[(outline_at, stand_in)] = number
  number
}
