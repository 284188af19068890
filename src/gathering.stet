// Counts a computer's separately sold programs as a suite that wasn't found on it.
import ./catalog { Catalog }
import ./distinct { is_within }
import ./evidence { Evidence }
import ./programs { Program }
import ./suites { Installation }
import ./version { Release, Version }

// Any of these suites includes just these of a computer's programs. Both are in the order of
// headings.
pub data Gathering { suites: List<Release>, programs: List<Release> }

// Returns what a computer could gather, in the order of headings. `needs` has the releases that
// each of its paid installations could be.
pub fn possible_gatherings(
  needs: [List<Release>],
  programs: [Program],
  catalog: Catalog,
  is_on_offer: fn(Release) -> Bool,
) -> List<Gathering> {
  separate = needs
    .filter(releases => releases.size == 1 and catalog.is_sold_separately(releases[0].product))
    .map(releases => Separate(releases[0], programs, catalog))
    .sorted_by(program => program.release.sort_key())
  suites = Set.of(separate.flat_map(program => program.suites)).filter(suite => {
    not catalog.product(suite.product).free
      and not catalog.counts_as_suite(suite.product, suite.version)
      and is_on_offer(suite)
  })

  alike = suites.keys().sorted_by(suite => suite.sort_key()).group_by(suite => {
    separate.filter(program => program.is_surely_in(suite)).map(program => program.release)
  })

  alike.map((included, same) => Gathering { suites: same, programs: included })
}

// A program that would need its own license.
type Separate {
  release: Release,
  suites: List<Release>,     // These include it, and are vague if its own version is.
  always_in: List<Release>,  // Any release within these includes it, whatever its version means.
}

fn Separate.new(release: Release, programs: [Program], catalog: Catalog) -> Separate {
  // If no file gives this release, its components do.
  shown = programs.first_where(program => program.standing == :paid and program.release == release)
  version = shown?.full_version else release.version

  // No version has a negative part, so one here rules out the suites that depend on that part.
  any_meaning = Version { parts: version.parts + [-1] }
  Separate {
    release,
    suites: catalog.suites_including(release.product, version),
    always_in: catalog.suites_including(release.product, any_meaning),
  }
}

fn Separate.is_surely_in(self, suite: Release) -> Bool {
  @suites.has(suite) or @always_in.any(wide => is_within(suite, wide))
}

// Makes one installation of the programs of each gathering. One that's in two goes to the first.
pub fn gather(installations: [Installation], chosen: [Gathering]) -> List<Installation> {
  // No file is lost, and none is counted both in a gathered suite and elsewhere.
  claim every file: Evidence { citations(result, file) == citations(installations, file) }

  // Installations go in whole, so what was counted once still is, and no patch stands alone.
  claim every part in installations {
    any found in result { cites_all_of(found, part) }
  }

  claim every found in result { is_made_of(found, installations) }

  // All but the gathered suites are as they were, and none of those is left for a suite to take.
  claim every found in result {
    if found.gathered.is_empty() {
      installations.has(found) and not chosen.any(gathering => gathering.takes_in(found))
    }
  }

  var counted = copy installations
  for gathering in chosen {
    parts = counted.filter(found => gathering.takes_in(found))
    if parts.is_empty() { continue }
    counted.retain(found => not gathering.takes_in(found))
    suite = as_suite(gathering.suites, parts)
    proof made_of_in_turn(suite, parts, installations)
    counted.push(suite)
  }

  counted
}

spec fn citations(installations: [Installation], file: Evidence) -> Int {
  installations.sum(found => found.files.count(cited => cited == file))
}

spec fn cites_all_of(whole: Installation, part: Installation) -> Bool {
  every file in part.files { whole.files.has(file) }
}

spec fn is_made_of(whole: Installation, parts: [Installation]) -> Bool {
  (any part in parts { cites_all_of(whole, part) }) and every file in whole.files {
    any part in parts { part.files.has(file) and cites_all_of(whole, part) }
  }
}

fn Gathering.takes_in(self, found: Installation) -> Bool {
  found.standing == :paid
    and found.gathered.is_empty()
    and found.releases.size == 1
    and @programs.has(found.releases[0])
}

// Patches are cited last, as they are for a suite that's installed.
fn as_suite(suites: [Release], parts: [Installation]) -> Installation {
  claim every file: Evidence {
    result.files.count(cited => cited == file) == citations(parts, file)
  }

  claim every part in parts { cites_all_of(result, part) }
  claim every file in result.files {
    any part in parts { part.files.has(file) }
  }

  claim result.gathered.size == parts.size

  in_order = parts.sorted_by(part => part.releases[0].sort_key())
  files = files_of(in_order)
  Installation {
    standing: :paid,
    releases: suites,
    files: files.sorted_by(file => file.role != :software),
    gathered: in_order.map(part => part.releases[0]),
  }
}

fn files_of(parts: [Installation]) -> List<Evidence> {
  claim every file: Evidence {
    result.count(cited => cited == file) == citations(parts, file)
  }

  var files = List<Evidence>()
  for part in parts { files.extend(part.files) }

  files
}

proof fn made_of_in_turn(whole: Installation, parts: [Installation], sources: [Installation]) {
  require parts.size > 0
  require every part in parts { cites_all_of(whole, part) and is_made_of(part, sources) }
  require every file in whole.files {
    any part in parts { part.files.has(file) }
  }

  claim is_made_of(whole, sources)
}
