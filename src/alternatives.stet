// Works out what a family of programs could be counted as on a computer, and makes a menu of that.
import ./catalog { Catalog }
import ./gathering { Gathering, possible_gatherings }
import ./grouping { Way }
import ./menus { Menu, Offer, Pick, Plan }
import ./outlines { Outline }
import ./pattern { Name }
import ./stock { Stock }
import ./ways { Counting, countings_of }

pub type Alternatives {
  list: List<Alternative>,         // The usual way is first.
  pub readonly menu: Size,         // This is the position of their menu in the book.
  pub readonly is_complete: Bool,  // Otherwise there were too many ways to list.
}

// A way to count the family, with the suites that it could then gather.
type Alternative { counting: Frozen<Counting>, gatherings: List<Gathering> }

pub fn Alternatives.has_choice(self) -> Bool { @list.size > 1 or @list[0].gatherings.size > 0 }

// Returns what a pick from their menu stands for.
pub fn Alternatives.meaning_of(self, pick: Pick) -> (Way, List<Gathering>) {
  picked = @list[pick.way]
  (picked.counting.way, pick.gathered.map(offer => picked.gatherings[offer]))
}

fn Alternative.plan(self, stand_in: Name, edit stock: Stock) -> Plan {
  Plan {
    needs: @counting.needs.map(releases => stock.kind_of(stand_in, releases)),
    offers: @gatherings.map(gathering => Offer {
      kind: stock.kind_of(stand_in, gathering.suites, is_gathered: true),
      products: Set.of(gathering.suites.map(suite => suite.product)).keys(),
      takes: gathering.programs.map(program => {
        @counting.needs.find([program]) else panic("only what's needed is gathered")
      }),
    }),
  }
}

// Many computers have the same programs, so their ways and menus are worked out and kept once.
pub type MenuBook {
  may_gather: Bool,
  families: Map<Outline, KnownFamily> = Map(),
  positions: Map<Menu, Size> = Map(),
}

// A family has the same ways on every computer, but its menu depends on that computer's licenses.
type KnownFamily {
  countings: List<Frozen<Counting>>,
  is_complete: Bool,
  by_stand_in: Map<Name, Frozen<Alternatives>> = Map(),
}

fn KnownFamily.new(family: Outline, catalog: Catalog) -> KnownFamily {
  countings = countings_of(family, catalog)
  KnownFamily {
    countings: countings.found.map(counting => Frozen.of(counting)),
    is_complete: countings.is_complete,
  }
}

pub fn MenuBook.new(may_gather: Bool) -> MenuBook { MenuBook { may_gather } }

pub fn MenuBook.menus(self) -> List<Menu> { @positions.keys() }

pub fn MenuBook.alternatives_for(
  edit self,
  family: Outline,
  stand_in: Name,
  catalog: Catalog,
  edit stock: Stock,
) -> Frozen<Alternatives> {
  edit known = @families.get_or_insert_by(family, () => KnownFamily(family, catalog))
  if known.by_stand_in.get(stand_in) is some(earlier) { return earlier }
  list = known.countings.map(counting => {
    if not @may_gather { return Alternative { counting, gatherings: [] } }
    gatherings = possible_gatherings(counting.needs, family.programs, catalog, suite => {
      stock.offers(stand_in, suite)
    })

    Alternative { counting, gatherings }
  })

  plans = list.map(alternative => alternative.plan(stand_in, edit stock))
  menu = @positions.get_or_insert(plans, @positions.size)
  found = Frozen.of(Alternatives { list, menu, is_complete: known.is_complete })
  known.by_stand_in[stand_in] = found
  found
}
