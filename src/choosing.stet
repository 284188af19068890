// Lets the licenses choose among the ways to count each computer's suites, and what it gathers.
import time
import ./catalog { Catalog }
import ./cover { Searched }
import ./decisions { decide }
import ./families { Families }
import ./folding { fold }
import ./gathering { Gathering, gather, possible_gatherings }
import ./grouping { Way }
import ./inventory { Computer }
import ./menus { Menu, Offer, Plan }
import ./pattern { Name }
import ./outlines { Outline }
import ./programs { Program }
import ./settling { Folded }
import ./stock { Stock }
import ./terms { Terms }
import ./ways { Counting, countings_of }

// The computers come counted in their usual ways. One is counted again if another way leaves the
// company fewer installations short, and is marked if there were too many ways to try.
pub fn choose_ways(edit computers: [Computer], terms: Terms, day: time.Date) {
  if not computers.any(computer => computer.may_change()) { return }
  var stock = Stock(terms.licenses, day)
  stand_ins = computers.map(computer => stock.stand_in_for(computer.name))
  for at, computer in computers { add_needs(edit stock, stand_ins[at], computer.found) }
  if stock.tally.shortage() == 0 { return }

  families = Families(terms.catalog, terms.licenses)
  var options = Options { may_gather: terms.allows_gathering() }, choosers = List<Chooser>()
  for at, edit computer in computers {
    if not computer.may_change() { continue }
    for family in families.split(computer.found.outline) {
      number = options.number_of(family, terms.catalog)
      if not options.countings[number].is_complete { computer.found.is_settled = false }
      menu = options.menu_for(number, stand_ins[at], terms.catalog, edit stock) else continue
      choosers.push(Chooser { computer: at, outline: number, menu })
    }
  }

  var ways = Map<Size, Way>(), gathered = Map<Size, List<Gathering>>()
  for at, chosen in decide(edit stock.tally, options.menus.keys(), choosers.map(one => one.menu)) {
    (chooser, pick) = (choosers[at], chosen.found)
    if not chosen.is_complete { computers[chooser.computer].found.is_settled = false }
    counting = options.countings[chooser.outline].found[pick.way]
    if pick.way > 0 {
      ways.get_or_insert(chooser.computer, []).extend(counting.way)
    }

    if pick.gathered.is_empty() { continue }
    offered = options.gatherings_for(
      chooser.outline,
      counting,
      stand_ins[chooser.computer],
      terms.catalog,
      edit stock,
    )
    gathered.get_or_insert(chooser.computer, [])
      .extend(pick.gathered.map(number => offered[number]))
  }

  for at, way in ways { count_again(edit computers[at], way, terms.catalog) }
  for at, suites in gathered {
    computers[at].found.installations = gather(computers[at].found.installations, suites)
  }
}

fn add_needs(edit stock: Stock, stand_in: Name, found: Folded) {
  for installation in found.installations {
    if installation.standing != :paid { continue }
    kind = stock.kind_of(stand_in, installation.releases)
    stock.tally.add(kind)
  }
}

// A way leaves little to search for, so folding by it says nothing of the searches that found it.
fn count_again(edit computer: Computer, way: Way, catalog: Catalog) {
  was_settled = computer.found.is_settled
  computer.found = fold(computer.files, catalog, way)
  if not was_settled { computer.found.is_settled = false }
}

// A family of programs on one computer that can be counted in several ways. Each field is a
// position.
type Chooser { computer: Size, outline: Size, menu: Size }

// Many computers have the same programs, so their ways and menus are worked out and kept once.
type Options {
  may_gather: Bool,
  outlines: Map<Outline, Size> = Map(),
  programs: List<List<Program>> = [],              // There's one for each outline,
  countings: List<Searched<List<Counting>>> = [],  // and so there is here.
  menus: Map<Menu, Size> = Map(),
  known_menus: Map<(Size, Name), Size?> = Map(),  // The key is an outline and a stand-in.
}

fn Options.number_of(edit self, family: Outline, catalog: Catalog) -> Size {
  number = @outlines.get_or_insert(family, @outlines.size)
  if number == @countings.size {
    @programs.push(family.programs)
    @countings.push(countings_of(family, catalog))
  }

  number
}

// Returns none if there's nothing to choose.
fn Options.menu_for(
  edit self,
  outline_at: Size,
  stand_in: Name,
  catalog: Catalog,
  edit stock: Stock,
) -> Size? {
  if @known_menus.get((outline_at, stand_in)) is some(known) { return known }
  menu = @countings[outline_at].found.map(counting => {
    offered = @gatherings_for(outline_at, counting, stand_in, catalog, edit stock)
    Plan {
      needs: counting.needs.map(releases => stock.kind_of(stand_in, releases)),
      offers: offered.map(gathering => Offer {
        kind: stock.kind_of(stand_in, gathering.suites, is_gathered: true),
        products: Set.of(gathering.suites.map(suite => suite.product)).keys(),
        takes: gathering.programs.map(program => {
          counting.needs.find([program]) else panic("only what's needed is gathered")
        }),
      }),
    }
  })

  has_choice = menu.size > 1 or menu[0].offers.size > 0
  number: Size? = if has_choice { @menus.get_or_insert(menu, @menus.size) } else { none }
  @known_menus[(outline_at, stand_in)] = number
  number
}

fn Options.gatherings_for(
  self,
  outline_at: Size,
  counting: Counting,
  stand_in: Name,
  catalog: Catalog,
  edit stock: Stock,
) -> List<Gathering> {
  if not @may_gather { return [] }
  possible_gatherings(
    counting.needs,
    @programs[outline_at],
    catalog,
    suite => stock.offers(stand_in, suite),
  )
}
