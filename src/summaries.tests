// What folding gives, in forms that a test can compare.
import ./catalog { Catalog }
import ./evidence { Evidence }
import ./folding { fold }
import ./samples { sample_catalog }
import ./settling { Folded }
import ./suites { Installation }
import ./version { Release }
import ./ways { countings_of }

// As in "Basic 2 or Pro 2".
pub fn titles(releases: [Release], between: Str = " or ") -> Text {
  releases.map(release => "{release.product} {release.version}").join(between)
}

// As in "Basic 2 or Pro 2: a b".
pub fn summary_of(found: Installation) -> Text {
  "{titles(found.releases)}: {found.files.map(cited => cited.file).join(" ")}"
}

// Returns a line for each installation, and then one such as "patch b" for each uncounted file.
pub fn summary(files: [Evidence], known: Catalog = sample_catalog()) -> List<Text> {
  folded = fold(files, known)
  folded.installations.map(summary_of)
    + folded.uncounted.map(found => "{found.role.name} {found.file}")
}

// Returns a line for each installation, with only some of its files.
pub fn summary_showing(folded: Folded, is_shown: fn(Evidence) -> Bool) -> List<Text> {
  folded.installations.map(found => {
    summary_of(Installation { ..found, files: found.files.filter(is_shown) })
  })
}

// Returns the releases that each paid installation could be.
pub fn paid_releases(folded: Folded) -> List<List<Release>> {
  folded.installations.filter(found => found.standing == :paid).map(found => found.releases)
}

// Returns the titles of the paid installations in order, by the sample catalog.
pub fn needs(files: [Evidence]) -> List<Text> {
  paid_releases(fold(files, sample_catalog())).map(releases => titles(releases)).sorted()
}

pub fn cites(found: Installation, file: Str) -> Bool {
  found.files.any(cited => cited.file == file)
}

pub fn all_cited(folded: Folded) -> List<Evidence> {
  folded.installations.flat_map(found => found.files) + folded.uncounted
}

pub fn names_of(files: [Evidence]) -> List<Text> { files.map(file => file.file).sorted() }

// Folds the files in each of their ways, starting with the usual one.
pub fn every_way(files: [Evidence], known: Catalog) -> List<Folded> {
  countings = countings_of(fold(files, known).outline, known)
  expect countings.is_complete
  countings.found.map(counting => fold(files, known, counting.way))
}
