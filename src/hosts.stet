// Finds the programs that a link or a folder may fold each program into.
import ./catalog { Catalog }
import ./evidence { Address, Evidence }
import ./links { Links }
import ./placement { Host, Hosts, is_listed_in, is_suite, may_be_from_free_suite }
import ./programs { Program }
import ./version { Version }

// Finds what each program's publisher says that it's part of, or else shipped it inside. If that's
// another product, the program can fall back on a release of its own.
pub fn find_hosts(programs: [Program], links: Links, catalog: Catalog) -> List<Hosts> {
  var owners = Map<Address, List<Size>>()
  for at, program in programs {
    for file in program.files { owners.get_or_insert(file.address(), []).push_unique(at) }
  }

  leading = programs.map(program => without_helpers(program.files, links))
  search = Search { programs, leading, links, catalog }
  List.filled_by(programs.size, at => {
    var hosts = List<Host>()
    for is_own_only in [false, true] {
      host = search.host_of(at, address => {
        (owners.get(address) else []).filter(owner => {
          may_include(programs, owner, at, catalog)
            and (not is_own_only or programs[owner].is_release_of(programs[at]))
        })
      }) else break

      if hosts.all(earlier => earlier.at != host.at) { hosts.push(host) }
    }

    hosts
  })
}

// One of a program's files that's linked as a part of another is only its helper, and so is any
// copy of that tag. Other programs may share it, so it can't say what the whole program is part of.
fn without_helpers(files: [Evidence], links: Links) -> List<Evidence> {
  own = Set.of(files.filter(Evidence.is_tag).map(Evidence.address))
  if own.size <= 1 { return files }
  files.filter(file => {
    copies = links.targets_of(file.address())
    links.nearest(copies, whole => own.has(whole) and not copies.has(whole)).is_empty()
  })
}

type Search {
  programs: [Program],
  leading: [List<Evidence>],  // Each program goes where these of its files do.
  links: read Links,
  catalog: read Catalog,
}

// `hosts` gives the programs at an address that may include this one.
fn Search.host_of(self, part: Size, hosts: fn(Address) -> List<Size>) -> Host? {
  linked = @linked_wholes(part, address => hosts(address).size > 0).flat_map(hosts)
  if linked.min_by(whole => @programs[whole].rank()) is some(at) {
    return Host { at, may_take: @may_take_by_link(part) }
  }

  at = try @enclosing_wholes(part, hosts).min_by(whole => @programs[whole].rank())
  Host { at, may_take: @may_take_by_folder(part, at) }
}

fn Search.linked_wholes(self, part: Size, is_wanted: fn(Address) -> Bool) -> List<Address> {
  @links.nearest(@leading[part].flat_map(file => @links.wholes_of(file)), is_wanted)
}

fn Search.is_linked_to(self, part: Size, whole: Size) -> Bool {
  addresses = Set.of(@programs[whole].files.map(Evidence.address))
  @linked_wholes(part, address => addresses.has(address)).size > 0
}

fn Search.enclosing_wholes(self, at: Size, hosts: fn(Address) -> List<Size>) -> List<Size> {
  part = @programs[at]
  var around = List<(Int, Size)>()
  for file in @leading[at] {
    // Another paid product's tag may be for the application's suite or edition, so it has to count.
    needs_same_product = file.is_tag() and part.standing == :paid
    nearest = file.folders().flat_map(hosts).first_where(host => {
      not needs_same_product or @programs[host].name_key == part.name_key
    })

    if nearest is some(host) {
      around.push((file.inside.size, host))
    } else if file.source == :application {
      return []  // It's installed in its own right, wherever else there's a copy of it.
    }
  }

  if around.size > 0 and @has_separate_tag(at, hosts) { return [] }

  // Only its outermost copies decide, so that folders can't lead in a circle.
  outermost = around.map(((depth, _)) => depth).min()
  around.filter(((depth, _)) => depth == outermost).map(((_, host)) => host)
}

// Whether a paid program has a tag that's in no application, and can't be for a bundled copy.
fn Search.has_separate_tag(self, at: Size, hosts: fn(Address) -> List<Size>) -> Bool {
  bundled = @leading[at]
    .filter(file => file.folders().any(folder => hosts(folder).size > 0))
    .map(file => Version.leading(file.version))
  @programs[at].standing == :paid and @programs[at].files.any(file => {
    own = Version.leading(file.version)
    file.is_tag() and file.inside.is_empty() and not bundled.any(other => other.agrees_with(own))
  })
}

// A suite that's linked as a part of one of its own components is that program's helper.
fn Search.may_take_by_link(self, suite: Size) -> List<Size>? {
  components = try @components_of(suite)
  others = components.filter(component => not @is_linked_to(suite, component))
  if others.size < components.size { others } else { none }
}

// A suite inside an application may be only a helper, so it vouches for nothing outside.
fn Search.may_take_by_folder(self, suite: Size, host: Size) -> List<Size>? {
  components = try @components_of(suite)
  around = Set.of(@leading[suite].flat_map(file => file.inside))
  folders = @programs[host].files.map(file => file.key).filter(key => around.has(key))
  components.filter(component => {
    @programs[component].files.all(file => file.inside.any(key => folders.has(key)))
      or @is_linked_to(component, suite)
  })
}

// Returns the programs that the terms list in this one, or none if it's no suite.
fn Search.components_of(self, suite: Size) -> List<Size>? {
  if not is_suite(@programs[suite], @catalog) { return none }
  positions = List.filled_by(@programs.size, at => Size(at))
  positions.filter(at => is_listed_in(@programs[at], @programs[suite], @catalog))
}

// A link mustn't hide a paid program inside one that needs no license, or overrule the purchaser
// about which is the suite, or about a program that's sold separately.
fn may_include(programs: [Program], whole_at: Size, part_at: Size, catalog: Catalog) -> Bool {
  if whole_at == part_at { return false }
  (whole, part) = (programs[whole_at], programs[part_at])
  if is_listed_in(whole, part, catalog) { return false }
  if part.standing != :paid { return true }
  if whole.standing != :paid or may_be_from_free_suite(whole, catalog) { return false }
  not catalog.product(part.release.product).sold_separately
    or whole.name_key == part.name_key
    or catalog.suites_that_may_include(part.release.product, part.full_version)
      .any(suite => suite.product == whole.release.product)
}
