fn free_choices(licenses: [Int]) -> Choices {
  Frozen.of(licenses.map(license => Choice { license, cost: 0 }))
}

test "a license is moved to the installation that has no other" {
  expect assign([free_choices([0, 1]), free_choices([0])], [1, 1]) == [1, 0]
}

test "those who come last go without" {
  expect assign(List.filled(3, free_choices([0])), [2]) == [0, 0, none]
}

test "nothing to give, nobody to give it to, and the largest quantity" {
  expect assign([], []).is_empty()
  expect assign([], [3]).is_empty()
  expect assign([free_choices([]), free_choices([0])], [0]) == [none, none]
  expect assign([free_choices([0])], [Int.max_value()]) == [0]
}

test "the cheaper choice is taken, but never at the price of a shortage" {
  either: Choices = Frozen.of([Choice { license: 0, cost: 5 }, Choice { license: 1, cost: 0 }])
  expect assign([either], [1, 1]) == [1]
  expect assign([either, free_choices([1])], [1, 1]) == [0, 1]
}

test "the check refuses overuse, a wrong license and a needless shortage" {
  choices = [free_choices([0, 1]), free_choices([0])]
  is_scarce = [each(false, true), each(false, true)]
  expect not passes_check(choices, [1, 1], [0, 0], is_scarce)
  expect not passes_check(choices, [1, 1], [0, 1], is_scarce)
  expect not passes_check(choices, [1, 1], [0, none], is_scarce)
  expect not passes_check(choices, [1, 1], [1], is_scarce)
}

type Small = Int where 0 <= it <= 3
type Wish = List<(Small, Small)> where it.size <= 3
type Wishes = List<Wish> where it.size <= 7

// Tries every assignment, and returns the least shortage with its least cost.
fn best_by_trial(choices: [List<Choice>], edit left: List<Int>) -> (Int, Int) {
  first = choices.first() else return (0, 0)
  without = best_by_trial(choices[1..], edit left)
  var best = (without.0 + 1, without.1)
  for choice in first {
    if left[choice.license] == 0 { continue }
    left[choice.license] -= 1
    (short, cost) = best_by_trial(choices[1..], edit left)
    left[choice.license] += 1
    if (short, cost + choice.cost) < best { best = (short, cost + choice.cost) }
  }

  best
}

test "matches trying every assignment" (wishes: Wishes, stock: [Small; 4]) {
  choices = wishes.map(wish => wish.map(((license, cost)) => Choice { license, cost: u32(cost) }))
  var quantities = stock.map(quantity => Int(quantity))
  var short = 0, cost = 0
  for at, given in assign(choices.map(list => Frozen.of(list)), quantities) {
    cheapest =
      choices[at].filter(choice => choice.license == given).map(choice => choice.cost).min()
    if cheapest is some(paid) { cost += paid } else { short += 1 }
  }

  expect (short, cost) == best_by_trial(choices, edit quantities)
}
