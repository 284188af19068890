// Counts a computer's separately sold programs as a suite that wasn't found on it.
import ./catalog { Catalog }
import ./distinct { is_within }
import ./programs { Program }
import ./suites { Installation }
import ./version { Release, Version }

// Any of these suites includes just these of a computer's programs. Both are in the order of
// headings.
pub data Gathering { suites: List<Release>, programs: List<Release> }

// Returns what a computer could gather, in the order of headings. `needs` has the releases that
// each of its paid installations could be.
pub fn possible_gatherings(
  needs: [List<Release>],
  programs: [Program],
  catalog: Catalog,
  is_on_offer: fn(Release) -> Bool,
) -> List<Gathering> {
  separate = needs
    .filter(releases => releases.size == 1 and catalog.is_sold_separately(releases[0].product))
    .map(releases => Separate(releases[0], programs, catalog))
    .sorted_by(program => program.release.sort_key())
  suites = Set.of(separate.flat_map(program => program.suites)).filter(suite => {
    not catalog.product(suite.product).free
      and not catalog.counts_as_suite(suite.product, suite.version)
      and is_on_offer(suite)
  })

  alike = suites.keys().sorted_by(suite => suite.sort_key()).group_by(suite => {
    separate.filter(program => program.is_surely_in(suite)).map(program => program.release)
  })

  alike.map((included, same) => Gathering { suites: same, programs: included })
}

// A program that would need its own license.
type Separate {
  release: Release,
  suites: List<Release>,     // These include it, and are vague if its own version is.
  always_in: List<Release>,  // Any release within these includes it, whatever its version means.
}

fn Separate.new(release: Release, programs: [Program], catalog: Catalog) -> Separate {
  // If no file gives this release, its components do.
  shown = programs.first_where(program => program.standing == :paid and program.release == release)
  version = shown?.full_version else release.version

  // No version has a negative part, so one here rules out the suites that depend on that part.
  any_meaning = Version { parts: version.parts + [-1] }
  Separate {
    release,
    suites: catalog.suites_including(release.product, version),
    always_in: catalog.suites_including(release.product, any_meaning),
  }
}

fn Separate.is_surely_in(self, suite: Release) -> Bool {
  @suites.has(suite) or @always_in.any(wide => is_within(suite, wide))
}

// Makes one installation of the programs of each gathering. One that's in two goes to the first.
pub fn gather(installations: [Installation], chosen: [Gathering]) -> List<Installation> {
  var counted = copy installations
  for gathering in chosen {
    parts = counted.filter(found => gathering.takes_in(found))
    if parts.is_empty() { continue }
    counted.retain(found => not gathering.takes_in(found))
    counted.push(as_suite(gathering.suites, parts))
  }

  counted
}

fn Gathering.takes_in(self, found: Installation) -> Bool {
  found.standing == :paid
    and found.gathered.is_empty()
    and found.releases.size == 1
    and @programs.has(found.releases[0])
}

// Patches are cited last, as they are for a suite that's installed.
fn as_suite(suites: [Release], parts: [Installation]) -> Installation {
  in_order = parts.sorted_by(part => part.releases[0].sort_key())
  Installation {
    standing: :paid,
    releases: suites,
    files: in_order.flat_map(part => part.files).sorted_by(file => file.role != :software),
    gathered: in_order.map(part => part.releases[0]),
  }
}
