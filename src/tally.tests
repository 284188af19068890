import random
import ./matching { Choice, assign }

test "a unit is moved to make room, and is passed on when its holder goes" {
  var tally = Tally([1, 1])
  (either, first_only) = (tally.kind_for([0, 1]), tally.kind_for([0]))
  for kind in [either, first_only] { tally.add(kind) }
  expect tally.shortage() == 0
  tally.add(either)
  expect tally.shortage() == 1
  tally.remove(first_only)
  expect tally.shortage() == 0 and tally.kind_for([0]) == first_only
}

test "the shortage is always what matching everything again gives" (seed: u64) {
  var rng = random.new(seed)
  quantities = List.filled_by(6, _ => Int(rng.below(3)))
  var tally = Tally(quantities), present = List<List<Size>>()
  for _ in 0..40 {
    if rng.below(12) < present.size {
      kind = tally.kind_for(present.remove(rng.below(present.size)))
      tally.remove(kind)
    } else {
      licenses = List.filled_by(6, at => Size(at)).filter(_ => rng.below(4) == 0)
      kind = tally.kind_for(licenses)
      tally.add(kind)
      present.push(licenses)
    }

    choices = present.map(list => Frozen.of(list.map(license => Choice { license, cost: 0 })))
    expect tally.shortage() == assign(choices, quantities).count(given => given is none)
  }
}

test "the scarce kinds give a least shortage for any change" (seed: u64) {
  var rng = random.new(seed), tally = Tally(List.filled_by(5, _ => Int(rng.below(3))))
  kinds = List.filled_by(8, _ => {
    tally.kind_for(List.filled_by(5, at => Size(at)).filter(_ => rng.below(3) == 0))
  })

  var present = List.filled_by(rng.below(12), _ => kinds[rng.below(kinds.size)])
  for kind in present { tally.add(kind) }
  is_scarce = tally.scarce_kinds()
  var least = tally.shortage()
  for _ in 0..20 {
    if rng.below(12) < present.size {
      kind = present.remove(rng.below(present.size))
      tally.remove(kind)
      least -= Int(is_scarce[kind])
    } else {
      kind = kinds[rng.below(kinds.size)]
      tally.add(kind)
      present.push(kind)
      least += Int(is_scarce[kind])
    }

    expect tally.shortage() >= least
  }
}
