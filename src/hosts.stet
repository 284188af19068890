// Finds the programs that a link or a folder may fold each program into.
import ./catalog { Catalog }
import ./confinement { Confinement }
import ./evidence { Address }
import ./links { Links }
import ./programs { Program }
import ./ties { Ties }
import ./version { Version }

// The position of a program that another may be folded into, and how that one is confined there.
pub data Host { at: Size, confinement: Confinement }

// A program goes to the first of its hosts, unless that would hide it.
pub type Hosts = List<Host>

pub fn Host.renumbered(self, new_position: fn(Size) -> Size) -> Host {
  Host { at: new_position(@at), confinement: @confinement.renumbered(new_position) }
}

// Finds what each program's publisher says that it's part of, or else shipped it inside.
pub fn find_hosts(programs: [Program], links: Links, catalog: Catalog) -> List<Hosts> {
  var owners = Map<Address, List<Size>>()
  for at, program in programs {
    for file in program.files { owners.get_or_insert(file.address(), []).push_unique(at) }
  }

  ties = Ties(programs, links)
  List.filled_by(programs.size, part => hosts_of(part, ties, catalog, address => {
    (owners.get(address) else []).filter(owner => {
      owner != part and may_include(programs[owner], programs[part], catalog)
    })
  }))
}

// If a program's best host is another product, it can fall back on a release of its own. Here and
// below, `candidates` gives the programs at an address that may include the part.
fn hosts_of(
  part: Size,
  ties: Ties,
  catalog: Catalog,
  candidates: fn(Address) -> List<Size>,
) -> Hosts {
  best = best_host(part, ties, catalog, candidates) else return []
  product = ties.programs[part].product_key()
  fallback = best_host(part, ties, catalog, address => {
    candidates(address).filter(host => ties.programs[host].product_key() == product)
  })

  if fallback is some(own) and own.at != best.at { [best, own] } else { [best] }
}

fn best_host(
  part: Size,
  ties: Ties,
  catalog: Catalog,
  candidates: fn(Address) -> List<Size>,
) -> Host? {
  linked = ties.linked_wholes(part, address => candidates(address).size > 0).flat_map(candidates)
  if linked.min_by(host => ties.programs[host].rank()) is some(at) {
    return Host { at, confinement: Confinement.by_link(part, ties, catalog) }
  }

  at = try enclosing_hosts(part, ties, candidates).min_by(host => ties.programs[host].rank())
  Host { at, confinement: Confinement.by_folder(part, at, ties, catalog) }
}

fn enclosing_hosts(part: Size, ties: Ties, candidates: fn(Address) -> List<Size>) -> List<Size> {
  program = ties.programs[part]
  var around = List<(Int, Size)>()
  for file in ties.main_files[part] {
    // Another paid product's tag may be for the application's suite or edition, so it has to count.
    needs_same_product = file.is_tag() and program.standing == :paid
    nearest = file.folders().flat_map(candidates).first_where(host => {
      not needs_same_product or ties.programs[host].product_key() == program.product_key()
    })

    if nearest is some(host) {
      around.push((file.inside.size, host))
    } else if file.source == :application {
      return []  // It's installed in its own right, wherever else there's a copy of it.
    }
  }

  if around.size > 0 and has_separate_tag(part, ties, candidates) { return [] }

  // Only its outermost copies decide, so that folders can't lead in a circle.
  outermost = around.map(((depth, _)) => depth).min()
  around.filter(((depth, _)) => depth == outermost).map(((_, host)) => host)
}

// Whether a paid program has a tag that's in no application, and can't be for a bundled copy.
fn has_separate_tag(part: Size, ties: Ties, candidates: fn(Address) -> List<Size>) -> Bool {
  // A helper may be shared, so its folder doesn't show that the program itself is bundled there.
  bundled = ties.main_files[part]
    .filter(file => file.folders().any(folder => candidates(folder).size > 0))
    .map(file => Version.leading(file.version))

  // But the folder would fold all of the program's files, so a helper's tag has to agree too.
  program = ties.programs[part]
  program.standing == :paid and program.files.any(file => {
    own = Version.leading(file.version)
    file.is_tag() and file.inside.is_empty() and not bundled.any(other => other.agrees_with(own))
  })
}

// A host mustn't hide a paid program inside one that needs no license, or overrule the purchaser
// about which is the suite, or about a program that's sold separately.
fn may_include(host: Program, part: Program, catalog: Catalog) -> Bool {
  if host.is_listed_in(part, catalog) { return false }
  if part.standing != :paid { return true }
  if host.standing != :paid or host.may_be_from_free_suite(catalog) { return false }
  not catalog.product(part.release.product).sold_separately
    or host.product_key() == part.product_key()
    or catalog.suites_that_may_include(part.release.product, part.full_version)
      .any(suite => suite.product == host.release.product)
}
