// The company's licenses on one day, in the form that a tally needs. It's asked about every way of
// every computer, so it treats alike the licenses, and the computers, that the terms don't tell
// apart.
import time
import ./allocation { Need, is_eligible }
import ./license { License }
import ./pattern { Name }
import ./positions { positions_below }
import ./tally { Kind, Tally }
import ./version { Release }

pub type Stock {
  pub tally: Tally,
  day: time.Date,
  pools: List<License>,                      // Each stands for all the licenses with its terms.
  for_all: List<Size>,                       // These pools may be used on any computer,
  for_named: List<Size>,                     // and these are the others.
  stand_ins: Map<List<Size>, Name> = Map(),  // The key is the pools that name the computer.
  named_in: Map<Name, List<Size>> = Map(),   // This is the same, the other way around.
  kinds: Map<Need, Kind> = Map(),
}

pub fn Stock.new(licenses: [License], day: time.Date) -> Stock {
  var units = Map<License, Int>()
  for purchase in licenses {
    // An expired license has no units, but still puts a suite on offer.
    if purchase.has_expired(day) and not purchase.covers_components { continue }
    quantity = if purchase.has_expired(day) { 0 } else { purchase.quantity }
    var terms = copy purchase
    (terms.id, terms.quantity, terms.expires) = ("", 0, none)
    edit pooled = units.get_or_insert(terms, 0)
    pooled = pooled.saturating_add(quantity)  // Nobody has that many installations.
  }

  pools = units.keys()
  positions = positions_below(pools.size)
  for_all = positions.filter(at => pools[at].computers is none)
  for_named = positions.filter(at => pools[at].computers is not none)
  Stock { tally: Tally(units.values()), day, pools, for_all, for_named }
}

// Returns the same name for all the computers that the same licenses may be used on.
pub fn Stock.stand_in_for(edit self, computer: Str) -> Name {
  name = Name(computer)
  named_in = @for_named.filter(at => @pools[at].allows_computer(name))
  stand_in = copy @stand_ins.get_or_insert(named_in, name)
  @named_in[stand_in] = named_in
  stand_in
}

pub fn Stock.kind_of(
  edit self,
  stand_in: Name,
  releases: [Release],
  is_gathered: Bool = false,
) -> Kind {
  need = Need { computer: stand_in, releases, is_gathered }
  if @kinds.get(need) is some(known) { return known }
  eligible = (@for_all + @named_in[stand_in]).filter(at => is_eligible(@pools[at], need, @day))
  kind = @tally.kind_for(eligible)
  @kinds[need] = kind
  kind
}

// Whether any license would be eligible for this suite if it were gathered, expiry aside.
pub fn Stock.offers(edit self, stand_in: Name, suite: Release) -> Bool {
  @kind_of(stand_in, [suite], is_gathered: true) != @tally.kind_for([])
}
