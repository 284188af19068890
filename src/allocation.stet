// Matches installations to the licenses whose terms they meet.
import time
import ./license { License }
import ./matching { Assignment, Choice, Choices, covered, uses_of }
import ./pattern { Name }
import ./version { Release }

// An installation that needs a license, for any one of these releases.
pub data Need { computer: Name, releases: List<Release>, is_gathered: Bool = false }

pub fn is_eligible(purchase: License, need: Need, day: time.Date) -> Bool {
  // A license is never used for a product, or on a computer, that its terms don't name.
  claim if result {
    any release in need.releases {
      release.product == purchase.product or purchase.also_covers.has(release.product)
    }
  }

  claim if result and purchase.computers is some(named) {
    any pattern in named { pattern.matches(need.computer) }
  }

  // Nor is it used for a later major version of that product.
  claim if result and purchase.version.parts.first() is some(bought) {
    any release in need.releases {
      (release.product == purchase.product or purchase.also_covers.has(release.product))
        and release.version.parts.first() is some(installed)
        and installed <= bought
    }
  }

  // The purchaser can use what was bought, on any computer that it names, through its last day.
  claim if purchase.downgrade_to is none
      and (if need.is_gathered { purchase.covers_components })
      and (any release in need.releases {
        release.product == purchase.product
          and purchase.version.parts.is_prefix_of(release.version.parts)
      })
      and (if purchase.computers is some(named) {
        any pattern in named { pattern.matches(need.computer) }
      })
      and (if purchase.expires is some(last) { day <= last }) {
    result
  }

  need.releases.any(release => purchase.allows_release(release))
    and (purchase.covers_components or not need.is_gathered)
    and purchase.allows_computer(need.computer)
    and not purchase.has_expired(day)
}

// No license is used beyond its quantity, or outside its terms.
pub spec fn is_lawful(
  needs: [Need],
  licenses: [License],
  day: time.Date,
  assignment: [Size?],
) -> Bool {
  assignment.size == needs.size
    and (every at, purchase in licenses { uses_of(assignment, at) <= purchase.quantity })
    and every at, given in assignment {
      if given is some(used) {
        used < licenses.size and is_eligible(licenses[used], needs[at], day)
      }
    }
}

pub spec fn can_all_be_licensed(needs: [Need], licenses: [License], day: time.Date) -> Bool {
  any assignment: Assignment {
    is_lawful(needs, licenses, day, assignment) and covered(assignment) == needs.size
  }
}

pub fn allocate(needs: [Need], licenses: [License], day: time.Date) -> Assignment {
  claim is_lawful(needs, licenses, day, result)

  // No reassignment could make the shortage smaller.
  claim every other: Assignment {
    if is_lawful(needs, licenses, day, other) { covered(other) <= covered(result) }
  }

  claim (covered(result) == needs.size) == can_all_be_licensed(needs, licenses, day)

  // Nobody goes without while a license that they could use is spare.
  claim every at, given in result {
    every number, purchase in licenses {
      if given is none and is_eligible(purchase, needs[at], day) {
        uses_of(result, number) == purchase.quantity
      }
    }
  }

  // Nobody is told that they're covered by a license that has run out.
  claim every given in result {
    if given is some(used) and licenses[used].expires is some(last) { day <= last }
  }

  // Nor that a suite which isn't installed is covered by a license that doesn't allow that.
  claim every at, given in result {
    if given is some(used) and needs[at].is_gathered { licenses[used].covers_components }
  }

  choices = shared_choices(needs, licenses, day)
  quantities = licenses.map(purchase => Int(purchase.quantity))
  matching.assign(choices, quantities)
}

// Whether the choices are all of the eligible licenses, and no others.
spec fn are_choices_for(
  choices: [Choice],
  need: Need,
  licenses: [License],
  day: time.Date,
) -> Bool {
  (every choice in choices {
    choice.license < licenses.size and is_eligible(licenses[choice.license], need, day)
  })
    and every at, purchase in licenses {
      if is_eligible(purchase, need, day) { choices.any(choice => choice.license == at) }
    }
}

// Equal lists are kept once, since thousands of installations may each be open to thousands of
// keys.
fn shared_choices(needs: [Need], licenses: [License], day: time.Date) -> List<Choices> {
  claim result.size == needs.size
  claim every at, choices in result { are_choices_for(choices.value, needs[at], licenses, day) }

  var known = Map<List<Choice>, Choices>(), lists = List<Choices>()
  for need in needs {
    invariant every list, kept in known { kept.value == list }

    choices = choices_for(need, licenses, day, needs.size)
    lists.push(known.get_or_insert_by(choices, () => Frozen.of(choices)))
  }

  lists
}

fn choices_for(need: Need, licenses: [License], day: time.Date, need_count: Size) -> List<Choice> {
  claim are_choices_for(result, need, licenses, day)

  var choices = List<Choice>()
  for at, purchase in licenses {
    if is_eligible(purchase, need, day) {
      choices.push(Choice { license: at, cost: cost(purchase, need, need_count) })
    }
  }

  choices
}

// Licenses that never expire are used first, so that the spare ones are those that needn't be
// renewed. After that, a license is best used on the release that it was bought for. Costs are
// added up, so one unit that expires has to cost more than an inexact license for every need.
fn cost(purchase: License, need: Need, need_count: Size) -> u32 {
  is_exact = need.releases.any(release => purchase.was_bought_for(release))
  u32((need_count + 1) * Int(purchase.expires is not none) + Int(not is_exact))
}
