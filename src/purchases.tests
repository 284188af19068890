// A plain model of one product's installations and licenses. The count is made on day 1.
pub type Few = Int where 0 <= it <= 2
pub data Install { computer: Few, major: Few }
pub data Deal { quantity: Few, newest: Few, back: Few, only_on: Few?, last_day: Few? }
pub type Installs = List<Install> where it.size <= 6
pub type Deals = List<Deal> where it.size <= 4

pub fn Deal.allows(self, install: Install) -> Bool {
  @last_day != 0
    and (@only_on is none or @only_on == install.computer)
    and @newest - @back <= install.major <= @newest
}

pub fn least_shortage(installs: [Install], deals: [Deal]) -> Int {
  first = installs.first() else return 0
  var least = 1 + least_shortage(installs[1..], deals)
  for at, deal in deals {
    if deal.quantity == 0 or not deal.allows(first) { continue }
    var left = copy deals
    left[at].quantity -= 1
    least = min(least, least_shortage(installs[1..], left))
  }

  least
}
