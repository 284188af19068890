// Finds the programs that a link or a folder may fold each program into.
import ./catalog { Catalog }
import ./evidence { Address, Evidence }
import ./links { Links }
import ./placement { Hosts, is_listed_in, may_be_from_free_suite }
import ./programs { Program }

// Finds what each program's publisher says that it's part of, or else shipped it inside. If that's
// another product, the program can fall back on a release of its own.
pub fn find_hosts(programs: [Program], links: Links, catalog: Catalog) -> List<Hosts> {
  var owners = Map<Address, List<Size>>()
  for at, program in programs {
    for file in program.files { owners.get_or_insert(file.address(), []).push_unique(at) }
  }

  List.filled_by(programs.size, at => {
    leading = without_helpers(programs[at].files, links)
    var hosts = List<Size>()
    for is_own_only in [false, true] {
      wholes = nearest_wholes(programs[at], leading, programs, links, address => {
        (owners.get(address) else []).filter(owner => {
          may_include(programs, owner, at, catalog)
            and (not is_own_only or programs[owner].is_release_of(programs[at]))
        })
      })

      hosts.push_unique(wholes.min_by(whole => programs[whole].rank()) else break)
    }

    hosts
  })
}

// One of a program's files that's linked as a part of another is only its helper, and so is any
// copy of that tag. Other programs may share it, so it can't say what the whole program is part of.
fn without_helpers(files: [Evidence], links: Links) -> List<Evidence> {
  own = Set.of(files.map(Evidence.address))
  if own.size == 1 { return files }
  var helpers = Set<Text>()
  for file in files {
    wholes = links.nearest(links.wholes_of(file), whole => {
      own.has(whole) and not whole.agrees_with(file.address())
    })

    if wholes.size > 0 { helpers.add(file.key) }
  }

  files.filter(file => not helpers.has(file.key))
}

// The program goes where its `leading` files do. `hosts` gives the programs at an address that may
// include it.
fn nearest_wholes(
  part: Program,
  leading: [Evidence],
  programs: [Program],
  links: Links,
  hosts: fn(Address) -> List<Size>,
) -> List<Size> {
  above = leading.flat_map(file => links.wholes_of(file))
  linked = links.nearest(above, address => hosts(address).size > 0)
  if linked.size > 0 { return linked.flat_map(hosts) }

  var around = List<(Int, Size)>()
  for file in leading {
    // Another paid product's tag may be for the application's suite or edition, so it has to count.
    needs_same_product = file.source == :tag and part.standing == :paid
    nearest = file.folders().flat_map(hosts).first_where(host => {
      not needs_same_product or programs[host].name_key == part.name_key
    })

    if nearest is some(host) {
      around.push((file.inside.size, host))
    } else if file.source == :application {
      return []  // It's installed in its own right, wherever else there's a copy of it.
    }
  }

  // Only its outermost copies decide, so that folders can't lead in a circle.
  outermost = around.map(((depth, _)) => depth).min()
  around.filter(((depth, _)) => depth == outermost).map(((_, host)) => host)
}

// A link mustn't hide a paid program inside one that needs no license, or overrule the purchaser
// about which is the suite, or about a program that's sold separately.
fn may_include(programs: [Program], whole_at: Size, part_at: Size, catalog: Catalog) -> Bool {
  if whole_at == part_at { return false }
  (whole, part) = (programs[whole_at], programs[part_at])
  if is_listed_in(whole, part, catalog) { return false }
  if part.standing != :paid { return true }
  if whole.standing != :paid or may_be_from_free_suite(whole, catalog) { return false }
  not catalog.product(part.release.product).sold_separately
    or whole.name_key == part.name_key
    or catalog.suites_that_may_include(part.release.product, part.full_version)
      .any(suite => suite.product == whole.release.product)
}
