// What a chooser may choose among, in the form that a tally needs.
import ./tally { Kind }

// There's a plan for each way to count the suites that the files show. The usual way is first.
pub type Menu = List<Plan>

// The installations that a way needs, and the suites that could gather some of them.
pub data Plan { needs: List<Kind>, offers: List<Offer> = [] }

// `takes` has positions among the needs. One that two gathered offers take goes to the first.
pub data Offer {
  kind: Kind,
  takes: List<Size>,
  products: List<Text> = [],  // It may move to a chooser whose offer has any of these suites.
}

// The position of a way, and those of the offers that are gathered, in order. Each takes something.
pub data Pick { way: Size = 0, gathered: List<Size> = [] }

pub fn Pick.needs(self, menu: [Plan]) -> List<Kind> {
  plan = menu[@way]
  var needs = @gathered.map(number => plan.offers[number].kind)
  for at, kind in plan.needs {
    if not @gathered.any(number => plan.offers[number].takes.has(at)) { needs.push(kind) }
  }

  needs
}

pub fn Pick.without(self, offer: Size) -> Pick {
  Pick { way: @way, gathered: @gathered.filter(number => number != offer) }
}
