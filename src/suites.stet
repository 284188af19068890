// Folds one computer's programs into installations: a suite and its components are one.
import ./catalog { Catalog }
import ./distinct { Distinct, could_be_same }
import ./evidence { Evidence }
import ./placement { Place, Placement }
import ./positions { positions_below }
import ./programs { Program, Standing }
import ./version { Release }

// A paid installation needs one license, for any of its releases. It has several if it's a suite
// that's known only by components which several suites share.
pub data Installation {
  standing: Standing,
  releases: List<Release>,
  files: List<Evidence>,
  gathered: List<Release> = [],  // If there are any, it's a suite that stands for these programs.
}

// Headings are in this order.
pub fn Installation.sort_key(self) -> List<(Text, List<Int>)> {
  @releases.map(Release.sort_key).sorted()
}

// No two that the catalog knows could be the same release.
pub spec fn are_distinct(installations: [Installation]) -> Bool {
  every i, one in installations {
    every j, other in installations {
      if i != j and one.standing != :unrecognized and other.standing != :unrecognized {
        not could_be_same(one.releases, other.releases)
      }
    }
  }
}

// Every program is in an installation, and an installation has only whole programs.
pub spec fn are_made_of(installations: [Installation], programs: [Program]) -> Bool {
  (every program in programs {
    any found in installations { cites_all(found.files, program) }
  })
    and every found in installations {
      (any program in programs { cites_all(found.files, program) }) and every file in found.files {
        any program in programs { program.files.has(file) and cites_all(found.files, program) }
      }
    }
}

pub spec fn cites_all(files: [Evidence], program: Program) -> Bool {
  every file in program.files { files.has(file) }
}

pub fn find_installations(
  programs: [Program],
  placed: Placement,
  catalog: Catalog,
) -> List<Installation> {
  claim are_distinct(result)
  claim are_made_of(result, programs)

  // A head's files are cited first.
  heads_first = positions_below(programs.size).sorted_by(at => not placed.is_head(at))
  installations_by_place(programs, heads_first, placed.places(), placed.grouping.distinct, catalog)
}

// Makes an installation for each place that has any programs.
fn installations_by_place(
  programs: [Program],
  order: [Size],
  places: [Place],
  distinct: Distinct,
  catalog: Catalog,
) -> List<Installation> {
  proved require every at in 0..programs.size { order.has(at) }
  claim are_distinct(result)
  claim are_made_of(result, programs)

  groups = order.group_by(at => places[at]).entry_list()
  installations = groups.map(group => {
    installation_at(group.key, files_of(programs, group.value), programs, distinct, catalog)
  })

  prove every at in 0..programs.size {
    any group in groups { group.value.has(at) }
  }

  prove every number, group in groups {
    every at in group.value {
      at < programs.size and cites_all(installations[number].files, programs[at])
    }
  }

  prove every i, one in distinct.things {
    every j, other in distinct.things { i == j or not could_be_same(one, other) }
  }

  installations
}

fn files_of(programs: [Program], members: [Size]) -> List<Evidence> {
  claim every at in members { at < programs.size and cites_all(result, programs[at]) }
  claim every file in result {
    any at in members { at < programs.size and programs[at].files.has(file) }
  }

  var files = List<Evidence>()
  for at in members { files.extend(programs[at].files) }
  files
}

fn installation_at(
  place: Place,
  take files: List<Evidence>,
  programs: [Program],
  distinct: Distinct,
  catalog: Catalog,
) -> Installation {
  match place {
    :unrecognized(at) => Installation {
      standing: :unrecognized,
      releases: [programs[at].release],
      files,
    }
    :thing(at) => {
      releases = distinct.things[at]
      Installation {
        standing: if catalog.has_free(releases) { :free } else { :paid },
        releases,
        files,
      }
    }
  }
}
