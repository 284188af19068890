// Lets the licenses choose among the ways to count each computer's suites.
import time
import ./catalog { Catalog }
import ./cover { Searched }
import ./decisions { Menu, decide }
import ./families { Families }
import ./folding { Folded, fold, outline }
import ./grouping { Way }
import ./inventory { Computer }
import ./pattern { Name }
import ./placement { Outline }
import ./stock { Stock }
import ./terms { Terms }
import ./ways { Counting, countings_of }

pub fn choose_ways(edit computers: [Computer], terms: Terms, day: time.Date) {
  if not computers.any(computer => computer.found.has_choice) { return }
  var stock = Stock(terms.licenses, day)
  stand_ins = computers.map(computer => stock.stand_in_for(computer.name))
  for at, computer in computers {
    for installation in computer.found.installations {
      if installation.standing != :paid { continue }
      kind = stock.kind_of(stand_ins[at], installation.releases)
      stock.tally.add(kind)
    }
  }

  if stock.tally.shortage() == 0 { return }
  families = Families(terms)
  var options = Options {}, choosers = List<Chooser>()
  for at, edit computer in computers {
    if not computer.found.has_choice { continue }
    for family in families.split(outline(computer.files, terms.catalog)) {
      programs = options.number_of(family, terms.catalog)
      if not options.countings[programs].is_complete { computer.found.is_settled = false }
      if options.countings[programs].found.size == 1 { continue }
      menu = options.menu_for(programs, stand_ins[at], edit stock)
      choosers.push(Chooser { computer: at, programs, menu })
    }
  }

  var ways = Map<Size, Way>()
  for at, chosen in decide(edit stock.tally, options.menus.keys(), choosers.map(one => one.menu)) {
    if chosen == 0 { continue }
    counting = options.countings[choosers[at].programs].found[chosen]
    ways.get_or_insert(choosers[at].computer, []).extend(counting.way)
  }

  for at, way in ways {
    edit computer = computers[at]
    counted = fold(computer.files, terms.catalog, way)
    computer.found = Folded {
      ..counted,
      is_settled: computer.found.is_settled and counted.is_settled,
    }
  }
}

// Programs on one computer that can be counted in several ways. Each field is a position.
type Chooser { computer: Size, programs: Size, menu: Size }

// Many computers have the same programs, so their ways and menus are worked out and kept once.
type Options {
  outlines: Map<Outline, Size> = Map(),
  countings: List<Searched<List<Counting>>> = [],  // There's one for each outline.
  menus: Map<Menu, Size> = Map(),
  known_menus: Map<(Size, Name), Size> = Map(),  // The key is an outline and a computer.
}

fn Options.number_of(edit self, programs: Outline, catalog: Catalog) -> Size {
  number = @outlines.get_or_insert(programs, @outlines.size)
  if number == @countings.size { @countings.push(countings_of(programs, catalog)) }
  number
}

fn Options.menu_for(edit self, programs: Size, computer: Name, edit stock: Stock) -> Size {
  if @known_menus.get((programs, computer)) is some(known) { return known }
  menu = @countings[programs].found.map(counting => {
    counting.needs.map(releases => stock.kind_of(computer, releases))
  })

  number = @menus.get_or_insert(menu, @menus.size)
  @known_menus[(programs, computer)] = number
  number
}
