// Checks the chosen ways against a plain model of the ways, on drawn companies.
import random
import ./allocation { Need, allocate }
import ./catalog { Component, Product }
import ./evidence { Evidence }
import ./license { License }
import ./pattern { Pattern }
import ./samples { installed, lettered, seen }
import ./sketches { one_of }
import ./summaries { paid_releases }
import ./tangles { drawn_products, linked_files }
import ./version { Release, Version }
import ./ways { countings_of }

// The releases that each of a computer's paid installations could be.
type Needs = List<List<Release>>

fn today() -> time.Date { time.date(Moment.epoch()) }

fn needs_on(computer: Computer) -> Needs { paid_releases(computer.found) }

fn shortage(company: [Needs], licenses: [License]) -> Int {
  var all = List<Need>()
  for at, needs in company {
    for releases in needs { all.push(Need { computer: Name("pc{at}"), releases }) }
  }

  allocate(all, licenses, today()).count(given => given is none)
}

// A suite's name is the letters of its components. Some letters are sold separately.
type Vendor { suites: List<Text>, apart: Text }

const letters: List<Text> = ["A", "B", "C", "D", "E"]

fn drawn_vendor(edit rng: random.Rng) -> Vendor {
  // The digit is a component that's never installed, and makes the names differ.
  suites = List.filled_by(2 + rng.below(5), at => {
    letters.filter(_ => rng.below(5) < 2).join("") + "{at}"
  })

  apart = letters.filter(letter => rng.below(3) == 0 or not suites.join("").contains(letter))
  Vendor { suites, apart: apart.join("") }
}

fn Vendor.catalog(self) -> Catalog {
  Catalog(
    (letters + List.filled_by(@suites.size, at => "{at}")).map(name => {
      Product { name, sold_separately: @apart.contains(name) }
    })
      + @suites.map(name => {
        Product {
          name: "S{name}",
          components: name.char_list().map(c => Component { product: "{c}" }),
        }
      })
  )
}

fn release(product: Str, major: Int) -> Release {
  Release { product, version: Version { parts: [major] } }
}

// Tries every set of suites for the programs of one release. Each is counted as that very suite,
// and takes in all that it includes.
fn Vendor.ways(self, programs: [Text], major: Int) -> List<Needs> {
  sets = List.filled_by(1 << @suites.size, bits => {
    List
      .filled_by(@suites.size, at => at)
      .filter(at => ((bits >> at) & 1) == 1)
      .map(at => @suites[at])
  })

  allowed = sets.filter(set => programs.all(name => (@apart + set.join("")).contains(name)))
  fewest = allowed.map(set => set.size).min()
  allowed.filter(set => set.size == fewest).map(set => {
    beside = programs.filter(name => not set.join("").contains(name))
    (set.map(name => "S{name}") + beside).map(name => List.filled(1, release(name, major)))
  })
}

fn Vendor.drawn_license(self, id: Int, edit rng: random.Rng) -> License {
  names = @suites.map(name => "S{name}") + letters.filter(name => @apart.contains(name))
  License {
    id: "L{id}",
    product: one_of(names, edit rng),
    quantity: rng.below(3),
    version: Version { parts: [1 + rng.below(2)] },
    downgrade_to: if rng.below(2) == 0 { Version {} } else { none },
    also_covers: if rng.below(4) == 0 { [one_of(names, edit rng)] } else { [] },
    computers: if rng.below(4) == 0 { [Pattern("pc{rng.below(4)}")] } else { none },
    expires: if rng.below(6) == 0 { time.Date.of(1969 + rng.below(2), 6, 1) } else { none },
  }
}

test "each computer ends in a way that the model allows, and none could do better" (seed: u64) {
  var rng = random.new(seed)
  for _ in 0..5 {
    vendor = drawn_vendor(edit rng)
    licenses = List.filled_by(rng.below(9), id => vendor.drawn_license(id, edit rng))
    terms = Terms { catalog: vendor.catalog(), licenses }
    var computers = List<Computer>(), allowed = List<List<Needs>>()
    for at in 0..1 + rng.below(4) {
      (older, newer) =
        (letters.filter(_ => rng.below(4) > 0), letters.filter(_ => rng.below(4) == 0))
      files =
        older.map(name => seen("{name}1", name, "1")) + newer.map(name => seen(name, name, "2"))
      computers.push(Computer("pc{at}", files, terms.catalog))
      allowed.push(
        vendor.ways(older, 1).flat_map(way => vendor.ways(newer, 2).map(more => way + more))
      )
    }

    usual = computers.map(needs_on)
    choose_ways(edit computers, terms, today())
    chosen = computers.map(needs_on)
    least = shortage(chosen, licenses)
    for at, computer in computers {
      expect computer.found.is_settled
      var other = copy chosen
      other[at] = usual[at]
      expect chosen[at] == usual[at] or shortage(other, licenses) > least

      // The best way in the model is exactly as good, so the chosen one hides no shortage either.
      shortages = allowed[at].map(way => {
        other[at] = way
        shortage(other, licenses)
      })

      expect shortages.min() == least
    }
  }
}

// Links, free suites and unknown versions are beyond the model. So these ways come from trying each
// computer whole.
test "nor could any do better with links, free suites and unknown versions" (seed: u64) {
  var rng = random.new(seed)
  for _ in 0..10 {
    products = drawn_products(8, edit rng)
    licenses = List.filled_by(rng.below(5), id => License {
      ..one_of_release_1(one_of(products, edit rng).name),
      version: one_of([Version {}, Version { parts: [1] }], edit rng),
      also_covers: if rng.below(3) == 0 { [one_of(products, edit rng).name] } else { [] },
    })

    known = Catalog(products)
    files = List.filled_by(3, _ => linked_files(products, edit rng))
    var computers = List.filled_by(3, at => Computer("pc{at}", files[at], known))
    choose_ways(edit computers, Terms { catalog: known, licenses }, today())
    chosen = computers.map(needs_on)

    // The order of the files, which comes from their names, decides nothing.
    var renamed = List.filled_by(3, at => Computer("pc{at}", files[at].reversed(), known))
    choose_ways(edit renamed, Terms { catalog: known, licenses }, today())
    for at in 0..3 {
      expect Set.of(needs_on(renamed[at])) == Set.of(chosen[at])
      var other = copy chosen
      shortages = countings_of(fold(files[at], known).outline, known).found.map(counting => {
        other[at] = counting.needs
        shortage(other, licenses)
      })

      expect shortages.min() == shortage(chosen, licenses)
    }
  }
}

fn one_of_release_1(product: Str) -> License {
  License { id: product, product, quantity: 1, version: Version { parts: [1] } }
}

// Counts a computer that has the Sheet and the Mail of each of several vendors.
fn with_vendors(count: Size, licenses: [License]) -> Computer {
  var products = List<Product>(), files = List<Evidence>()
  for at in 0..count {
    (sheet, mail) = (Component { product: "Sheet{at}" }, Component { product: "Mail{at}" })
    products.push(Product { name: "Home{at}", components: [sheet] })
    products.push(Product { name: "Business{at}", components: [sheet, mail] })
    products.push(Product { name: sheet.product })
    products.push(Product { name: mail.product, sold_separately: true })
    for part in [sheet, mail] { files.push(seen(part.product, part.product, "1")) }
  }

  terms = Terms { catalog: Catalog(products), licenses }
  var computers = [Computer("pc", files, terms.catalog)]
  choose_ways(edit computers, terms, today())
  computers[0]
}

test "many unrelated choices on one computer are all settled" {
  licenses = List.filled_by(30, at => one_of_release_1("Business{at}"))
  computer = with_vendors(30, licenses)
  expect computer.found.is_settled and shortage([needs_on(computer)], licenses) == 0
}

test "two choices are made together if a license covers products of both" {
  // Either change alone leaves one short, as the usual way does.
  licenses = [
    License { ..one_of_release_1("Business0"), also_covers: ["Mail1"] },
    License { ..one_of_release_1("Home0"), also_covers: ["Business1"] },
    one_of_release_1("Home1"),
  ]
  expect shortage([needs_on(with_vendors(2, licenses))], licenses) == 0
}

test "a computer with too many related choices isn't settled, unless nothing is short" {
  set_time_limit(120s)
  covered = List.filled_by(11, at => ["Home{at}", "Mail{at}"]).flat_map(pair => copy pair[..])
  quantity = each(21, Int.max_value())
  site = License { ..one_of_release_1("Home0"), quantity, also_covers: covered }
  computer = with_vendors(11, [site, License { ..site, id: "more", quantity: quantity - 21 }])
  expect computer.found.is_settled == (quantity > 21)
}

test "a computer that takes the best way found before stopping is still not settled" {
  set_time_limit(120s)
  covered = List.filled_by(11, at => "Business{at}")
  licenses = [License { ..one_of_release_1("Home0"), quantity: 11, also_covers: covered }]
  computer = with_vendors(11, licenses)
  expect not computer.found.is_settled and shortage([needs_on(computer)], licenses) < 11
}

// This plain model of gathering tries every set of the suites on offer. Each of a computer's
// installations has the releases that it could be, and any programs that it was gathered from.
data Counted { releases: List<Release>, gathered: List<Release> = [] }

fn counted_on(computer: Computer) -> List<Counted> {
  paid = computer.found.installations.filter(found => found.standing == :paid)
  paid.map(found => Counted { releases: found.releases, gathered: found.gathered })
}

// Returns the numbers short and needed.
fn outcome(company: [List<Counted>], licenses: [License]) -> (Int, Int) {
  var all = List<Need>()
  for at, counted in company {
    for one in counted {
      all.push(Need {
        computer: Name("pc{at}"),
        releases: one.releases,
        is_gathered: one.gathered.size > 0,
      })
    }
  }

  (allocate(all, licenses, today()).count(given => given is none), all.size)
}

fn ungathered(counted: [Counted]) -> Needs {
  counted.flat_map(one => {
    if one.gathered.is_empty() {
      List.filled(1, one.releases)
    } else {
      one.gathered.map(program => List.filled(1, program))
    }
  })
}

// Returns the suites on offer in order of name and version, each with all that it would take in.
fn Vendor.offers(self, needs: Needs, computer: Int, licenses: [License]) -> List<Counted> {
  var offers = List<Counted>()
  for name in @suites.sorted() {
    for major in 1..=2 {
      suite = release("S{name}", major)
      is_on_offer = licenses.any(purchase => {
        purchase.covers_components
          and purchase.allows_release(suite)
          and purchase.allows_computer(Name("pc{computer}"))
      })

      programs = letters
        .filter(letter => name.contains(letter) and @apart.contains(letter))
        .map(letter => release(letter, major))
        .filter(program => needs.any(releases => releases == [program]))
      if not is_on_offer or programs.is_empty() { continue }
      if offers.find_where(offer => offer.gathered == programs) is some(same) {
        offers[same].releases.push(suite)
      } else {
        offers.push(Counted { releases: [suite], gathered: programs })
      }
    }
  }

  offers
}

fn with_gathered(needs: Needs, offers: [Counted]) -> List<Counted> {
  var left = copy needs, suites = List<Counted>()
  for offer in offers {
    taken = offer.gathered.filter(program => left.any(releases => releases == [program]))
    left.retain(releases => not taken.has(releases[0]))
    if taken.size > 0 { suites.push(Counted { ..offer, gathered: taken }) }
  }

  left.map(releases => Counted { releases }) + suites
}

fn subsets_of(offers: [Counted]) -> List<List<Counted>> {
  var subsets: List<List<Counted>> = [[]]
  for offer in offers { subsets += subsets.map(subset => subset + [offer]) }
  subsets
}

fn holds(counted: [Counted], offer: Counted) -> Bool {
  counted.any(one => one.gathered.size > 0 and one.releases == offer.releases)
}

fn without_the_field(licenses: [License]) -> List<License> {
  licenses.map(purchase => License { ..purchase, covers_components: false })
}

fn chosen_for(files: [List<Evidence>], known: Catalog, licenses: [License]) -> List<Computer> {
  terms = Terms { catalog: known, licenses }
  var computers =
    List.filled_by(files.size, at => Computer("pc{at}", files[at], known, terms.allows_gathering()))
  choose_ways(edit computers, terms, today())
  computers
}

test "what's gathered is what the model allows, and no way or move could do better" (seed: u64) {
  var rng = random.new(seed)
  var vendor = drawn_vendor(edit rng)
  vendor.apart += letters.filter(_ => rng.below(4) > 0).join("")
  licenses = List.filled_by(2 + rng.below(12), id => {
    purchase = vendor.drawn_license(id, edit rng)
    License { ..purchase, covers_components: purchase.product.size > 1 and rng.below(4) > 0 }
  })

  programs = List.filled_by(2 + rng.below(4), _ => {
    (letters.filter(_ => rng.below(3) > 0), letters.filter(_ => rng.below(5) == 0))
  })

  files = programs.map(((older, newer)) => {
    older.map(name => seen("{name}1", name, "1")) + newer.map(name => seen(name, name, "2"))
  })

  computers = chosen_for(files, vendor.catalog(), licenses)
  expect computers.all(computer => computer.found.is_settled)
  chosen = computers.map(counted_on)
  (least, needed) = outcome(chosen, licenses)
  plain = chosen_for(files, vendor.catalog(), without_the_field(licenses))
  expect least <= shortage(plain.map(needs_on), licenses)

  needs = chosen.map(ungathered)
  offers = List.filled_by(chosen.size, at => vendor.offers(needs[at], at, licenses))
  for at, (older, newer) in programs {
    var other = copy chosen
    for way in vendor.ways(older, 1)
        .flat_map(way => vendor.ways(newer, 2).map(more => way + more)) {
      for subset in subsets_of(vendor.offers(way, at, licenses)) {
        other[at] = with_gathered(way, subset)
        expect outcome(other, licenses).0 >= least
      }
    }

    held = offers[at].filter(offer => holds(chosen[at], offer))
    expect Set.of(chosen[at]) == Set.of(with_gathered(needs[at], held))
    for given in held {
      other[at] = with_gathered(needs[at], held.filter(offer => offer != given))
      expect outcome(other, licenses).0 > least
      for taker in 0..chosen.size {
        for taken in offers[taker] {
          is_same_suite =
            taken.releases.any(one => given.releases.any(suite => suite.product == one.product))
          if taker == at or not is_same_suite { continue }
          var moved = copy other
          more = offers[taker].filter(offer => offer == taken or holds(chosen[taker], offer))
          moved[taker] = with_gathered(needs[taker], more)
          expect outcome(moved, licenses) >= (least, needed)
        }
      }
    }
  }
}

test "with links, free suites and unknown versions, gathering cites each file once and does no harm" (
  seed: u64,
) {
  var rng = random.new(seed)
  for _ in 0..10 {
    products = drawn_products(8, edit rng)
    known = Catalog(products)
    licenses = List.filled_by(rng.below(7), _ => {
      name = one_of(products, edit rng).name
      version = one_of([Version {}, Version { parts: [1] }], edit rng)
      License { ..one_of_release_1(name), version, covers_components: known.can_gather(name) }
    })

    files = List.filled_by(4, _ => linked_files(products, edit rng))
    computers = chosen_for(files, known, licenses)
    plain = chosen_for(files, known, without_the_field(licenses))
    expect outcome(computers.map(counted_on), licenses).0 <= shortage(plain.map(needs_on), licenses)
    renamed = chosen_for(files.map(list => list.reversed()), known, licenses)
    for at, computer in computers {
      expect Set.of(counted_on(renamed[at])) == Set.of(counted_on(computer))
      cited = computer.found.installations.flat_map(found => found.files.map(one => one.file))
      expect cited.sorted() == files[at].map(one => one.file).sorted()
    }
  }
}

test "a computer with too many suites to gather isn't settled, but gathers what it can" {
  set_time_limit(120s)
  names = "ABCDEFGHIJKL".char_list()
  var pairs = List<Text>()
  for at, first in names {
    for second in names[at + 1..] { pairs.push("{first}{second}") }
  }

  known = lettered(pairs.map(pair => pair[..]), "ABCDEFGHIJKL")
  licenses =
    pairs.map(pair => License { ..one_of_release_1(pair), quantity: 0, covers_components: true })
  computers = chosen_for([installed("A B C D E F G H I J K L"), installed("A B")], known, licenses)
  expect not computers[0].found.is_settled and needs_on(computers[0]).size < 12
  expect computers[1].found.is_settled and needs_on(computers[1]).size == 1
}
