// Drawn menus, and a plain model of what their picks need.
import random
import ./matching { Choice, assign }
import ./menus { Menu, Offer, Pick, Plan }
import ./tally { Tally }

// Its menus' kinds are the tally's, and `licenses` has those that each kind may use.
pub data Company {
  quantities: List<Int>,
  tally: Tally,
  licenses: Map<Size, List<Size>> = Map(),
  menus: List<Menu> = [],
}

fn some_of(count: Size, one_in: Size, edit rng: random.Rng) -> List<Size> {
  List.filled_by(count, at => Size(at)).filter(_ => rng.below(one_in) == 0)
}

pub fn drawn_company(edit rng: random.Rng) -> Company {
  quantities = List.filled_by(6, _ => Int(rng.below(3)))
  var company = Company { quantities, tally: Tally(quantities) }
  for _ in 0..4 {
    menu = List.filled_by(1 + rng.below(2), _ => {
      needs = List.filled_by(1 + rng.below(5), _ => company.drawn_kind(edit rng))
      offers = List.filled_by(rng.below(5), _ => {
        Offer {
          kind: company.drawn_kind(edit rng),
          takes: some_of(needs.size, 2, edit rng),
          products: ["S{rng.below(2)}"],
        }
      })

      Plan { needs, offers }
    })

    company.menus.push(menu)
  }

  company
}

fn Company.drawn_kind(edit self, edit rng: random.Rng) -> Size {
  licenses = some_of(@quantities.size, 5, edit rng)
  kind = @tally.kind_for(licenses)
  @licenses[kind] = licenses
  kind
}

// Returns every way with every set of its offers, even those in which some take nothing.
pub fn all_picks(menu: [Plan]) -> List<Pick> {
  var picks = List<Pick>()
  for way, plan in menu {
    numbers = List.filled_by(plan.offers.size, number => Size(number))
    for bits in 0..(1 << numbers.size) {
      picks.push(Pick { way, gathered: numbers.filter(number => ((bits >> number) & 1) == 1) })
    }
  }

  picks
}

// Returns the numbers short and needed, by matching everything again.
pub fn Company.outcome(self, choosers: [Size], picks: [Pick]) -> (Int, Int) {
  var kinds = List<Size>()
  for at, pick in picks {
    plan = @menus[choosers[at]][pick.way]
    var holders = Set<Size>()
    for need, kind in plan.needs {
      holder = pick.gathered.first_where(number => plan.offers[number].takes.has(need))
      if holder is some(number) { _ = holders.add(number) } else { kinds.push(kind) }
    }

    for number in holders { kinds.push(plan.offers[number].kind) }
  }

  choices =
    kinds.map(kind => Frozen.of(@licenses[kind].map(license => Choice { license, cost: 0 })))
  (assign(choices, @quantities).count(given => given is none), kinds.size)
}
