// The company's licenses on one day, in the form that a tally needs. It's asked about every way of
// every computer, so it treats alike the licenses, and the computers, that the terms don't tell
// apart.
import time
import ./allocation { Need, is_eligible }
import ./license { License }
import ./pattern { Name }
import ./tally { Kind, Tally }
import ./version { Release }

pub type Stock {
  pub tally: Tally,
  day: time.Date,
  pools: List<License>,                      // Each stands for all the licenses with its terms.
  stand_ins: Map<List<Size>, Name> = Map(),  // The key is the pools that name the computer.
  kinds: Map<Need, Kind> = Map(),
}

pub fn Stock.new(licenses: [License], day: time.Date) -> Stock {
  var units = Map<License, Int>()
  for purchase in licenses {
    if purchase.has_expired(day) { continue }
    var terms = copy purchase
    (terms.id, terms.quantity, terms.expires) = ("", 0, none)
    edit pooled = units.get_or_insert(terms, 0)
    pooled = pooled.saturating_add(purchase.quantity)  // Nobody has that many installations.
  }

  Stock { tally: Tally(units.values()), day, pools: units.keys() }
}

// Returns the same name for all the computers that the same licenses may be used on.
pub fn Stock.stand_in_for(edit self, computer: Str) -> Name {
  name = Name(computer)
  var named_in = List<Size>()
  for at, pool in @pools {
    if pool.computers is not none and pool.allows_computer(name) { named_in.push(at) }
  }

  @stand_ins.get_or_insert(named_in, name)
}

pub fn Stock.kind_of(edit self, computer: Name, releases: [Release]) -> Kind {
  need = Need { computer, releases }
  if @kinds.get(need) is some(known) { return known }
  var eligible = List<Size>()
  for at, pool in @pools {
    if is_eligible(pool, need, @day) { eligible.push(at) }
  }

  kind = @tally.kind_for(eligible)
  @kinds[need] = kind
  kind
}
