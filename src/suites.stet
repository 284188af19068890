// Folds one computer's programs into installations: a suite and its components are one.
import ./catalog { Catalog }
import ./distinct { Distinct, could_be_same }
import ./evidence { Address, Evidence }
import ./links { Links }
import ./placement { Hosts, Place, Placement, is_listed_in, may_be_from_free_suite }
import ./programs { Program, Standing }
import ./version { Release }

// A paid installation needs one license, for any of its releases. It has several if it's a suite
// that's known only by components which several suites share.
pub data Installation {
  standing: Standing,
  releases: List<Release>,
  files: List<Evidence>,
  gathered: List<Release> = [],  // If there are any, it's a suite that stands for these programs.
}

// Headings are in this order.
pub fn Installation.sort_key(self) -> List<(Text, List<Int>)> {
  @releases.map(Release.sort_key).sorted()
}

// No two that the catalog knows could be the same release.
pub spec fn are_distinct(installations: [Installation]) -> Bool {
  every i, one in installations {
    every j, other in installations {
      if i != j and one.standing != :unrecognized and other.standing != :unrecognized {
        not could_be_same(one.releases, other.releases)
      }
    }
  }
}

// Every program is in an installation, and an installation has only whole programs.
pub spec fn are_made_of(installations: [Installation], programs: [Program]) -> Bool {
  (every program in programs {
    any found in installations { cites_all(found.files, program) }
  })
    and every found in installations {
      (any program in programs { cites_all(found.files, program) }) and every file in found.files {
        any program in programs { program.files.has(file) and cites_all(found.files, program) }
      }
    }
}

pub spec fn cites_all(files: [Evidence], program: Program) -> Bool {
  every file in program.files { files.has(file) }
}

pub fn find_installations(
  programs: [Program],
  placed: Placement,
  catalog: Catalog,
) -> List<Installation> {
  claim are_distinct(result)
  claim are_made_of(result, programs)

  // A head's files are cited first.
  positions = List.filled_by(programs.size, at => Size(at))
  heads_first = positions.sorted_by(at => not placed.is_head(at))
  gather(programs, heads_first, placed.places(), placed.grouping.distinct, catalog)
}

// Makes an installation for each place that has any programs.
fn gather(
  programs: [Program],
  order: [Size],
  places: [Place],
  distinct: Distinct,
  catalog: Catalog,
) -> List<Installation> {
  proved require every at in 0..programs.size { order.has(at) }
  claim are_distinct(result)
  claim are_made_of(result, programs)

  groups = order.group_by(at => places[at]).entry_list()
  installations = groups.map(group => {
    installation_at(group.key, files_of(programs, group.value), programs, distinct, catalog)
  })

  prove every at in 0..programs.size {
    any group in groups { group.value.has(at) }
  }

  prove every number, group in groups {
    every at in group.value {
      at < programs.size and cites_all(installations[number].files, programs[at])
    }
  }

  prove every i, one in distinct.things {
    every j, other in distinct.things { i == j or not could_be_same(one, other) }
  }

  installations
}

fn files_of(programs: [Program], members: [Size]) -> List<Evidence> {
  claim every at in members { at < programs.size and cites_all(result, programs[at]) }
  claim every file in result {
    any at in members { at < programs.size and programs[at].files.has(file) }
  }

  var files = List<Evidence>()
  for at in members { files.extend(programs[at].files) }
  files
}

fn installation_at(
  place: Place,
  take files: List<Evidence>,
  programs: [Program],
  distinct: Distinct,
  catalog: Catalog,
) -> Installation {
  match place {
    :unrecognized(at) => Installation {
      standing: :unrecognized,
      releases: [programs[at].release],
      files,
    }
    :thing(at) => {
      releases = distinct.things[at]
      Installation {
        standing: if catalog.has_free(releases) { :free } else { :paid },
        releases,
        files,
      }
    }
  }
}

// Finds what each program's publisher says that it's part of, or else shipped it inside. If that's
// another product, the program can fall back on a release of its own.
pub fn find_hosts(programs: [Program], links: Links, catalog: Catalog) -> List<Hosts> {
  var owners = Map<Address, List<Size>>()
  for at, program in programs {
    for file in program.files { owners.get_or_insert(file.address(), []).push_unique(at) }
  }

  List.filled_by(programs.size, at => {
    var hosts = List<Size>()
    for is_own_only in [false, true] {
      wholes = nearest_wholes(programs[at], programs, links, address => {
        (owners.get(address) else []).filter(owner => {
          may_include(programs, owner, at, catalog)
            and (not is_own_only or programs[owner].is_release_of(programs[at]))
        })
      })

      hosts.push_unique(wholes.min_by(whole => programs[whole].rank()) else break)
    }

    hosts
  })
}

// `hosts` gives the programs at an address that may include this one.
fn nearest_wholes(
  part: Program,
  programs: [Program],
  links: Links,
  hosts: fn(Address) -> List<Size>,
) -> List<Size> {
  above = part.files.flat_map(file => links.wholes_of(file))
  linked = links.nearest(above, address => hosts(address).size > 0)
  if linked.size > 0 { return linked.flat_map(hosts) }

  var around = List<(Int, Size)>()
  for file in part.files {
    // Another paid product's tag may be for the application's suite or edition, so it has to count.
    needs_same_product = file.source == :tag and part.standing == :paid
    nearest = file.folders().flat_map(hosts).first_where(host => {
      not needs_same_product or programs[host].name_key == part.name_key
    })

    if nearest is some(host) {
      around.push((file.inside.size, host))
    } else if file.source == :application {
      return []  // It's installed in its own right, wherever else there's a copy of it.
    }
  }

  // Only its outermost copies decide, so that folders can't lead in a circle.
  outermost = around.map(((depth, _)) => depth).min()
  around.filter(((depth, _)) => depth == outermost).map(((_, host)) => host)
}

// A link mustn't hide a paid program inside one that needs no license, or overrule the purchaser
// about which is the suite, or about a program that's sold separately.
fn may_include(programs: [Program], whole_at: Size, part_at: Size, catalog: Catalog) -> Bool {
  if whole_at == part_at { return false }
  (whole, part) = (programs[whole_at], programs[part_at])
  if is_listed_in(whole, part, catalog) { return false }
  if part.standing != :paid { return true }
  if whole.standing != :paid or may_be_from_free_suite(whole, catalog) { return false }
  not catalog.product(part.release.product).sold_separately
    or whole.name_key == part.name_key
    or catalog.suites_that_may_include(part.release.product, part.full_version)
      .any(suite => suite.product == whole.release.product)
}
