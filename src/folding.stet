// Turns one computer's evidence into installations. Outdated tags, patches and superseded tags are
// set aside until those are settled, and are then only cited.
import ./catalog { Catalog }
import ./corrections { is_corrected, mark_corrected }
import ./evidence { Address, Evidence }
import ./grouping { Showing }
import ./links { Links }
import ./patches { Patches }
import ./outlines { Outline }
import ./programs { Sighting, identify, software_among }
import ./settling { Folded, counts_once, settle }
import ./suites { Installation, are_distinct }
import ./superseding { find_replacements }
import ./supersedes_links { Replacements, without_superseded }

fn without_patches(files: [Evidence], patches: Patches, catalog: Catalog) -> List<Evidence> {
  files.filter(file => not patches.has(file, catalog))
}

fn corrected_without_patches(files: [Evidence], catalog: Catalog) -> List<Evidence> {
  marked = mark_corrected(files)
  without_patches(marked, Patches(marked, catalog), catalog)
}

fn still_installed(take kept: List<Evidence>, catalog: Catalog) -> List<Evidence> {
  replacements = find_replacements(kept, catalog)
  without_superseded(kept, replacements)
}

// Returns the files that show an installation.
pub fn counted_files(files: [Evidence], catalog: Catalog) -> List<Evidence> {
  still_installed(corrected_without_patches(files, catalog), catalog)
    .filter(file => file.role == :software)
}

pub fn fold(files: [Evidence], catalog: Catalog, way: [Showing] = []) -> Folded {
  claim if installed_software(files, catalog) returns software {
    counts_once(result.installations, software)
  }

  // Nobody is asked for two licenses for one release on one computer.
  claim are_distinct(result.installations)

  // What needs a license is just what would need one if the patches and superseded tags weren't
  // there, once the tags have been corrected.
  claim have_same_needs(
    result.installations,
    settle(
      still_installed(corrected_without_patches(files, catalog), catalog),
      catalog,
      way,
    ).installations,
  )

  // A superseded tag is cited as that, and never as software, with a replacement that counts.
  claim if corrected_without_patches(files, catalog) returns kept
      and find_replacements(kept, catalog) returns replaced {
    counts_none_of(result.installations, replaced)
      and cites_with_replacements(result.installations, replaced, kept)
  }

  marked = mark_corrected(files)
  patches = Patches(marked, catalog)
  kept = without_patches(marked, patches, catalog)
  replacements = find_replacements(kept, catalog)
  current = without_superseded(kept, replacements)
  settled = settle(current, catalog, way)
  superseded = replacing_installations(replacements, kept, settled.installations)
  additions = additions_with_bases(marked, patches, superseded, settled.installations, catalog)
  folded = cite_additions(settled, additions)
  proof additions_change_no_count(
    folded.installations,
    settled.installations,
    software_among(current, catalog),
  )
  prove every tag, _ in replacements {
    marked.has(tag) and tag.role == :software and not current.has(tag)
  }

  prove counts_none_of(settled.installations, replacements)
  prove every tag, _ in replacements {
    superseded.get(tag) is some(base)
      and base < folded.installations.size
      and folded.installations[base].files.has(Evidence { ..tag, role: :superseded })
  }

  prove every tag, latest in replacements {
    superseded.get(tag) is some(base)
      and base < folded.installations.size
      and cites_any(folded.installations[base], latest, kept)
  }

  folded
}

// Returns what the files that count describe. Only the claim above calls this.
fn installed_software(files: [Evidence], catalog: Catalog) -> List<Sighting> {
  spec superseded = find_replacements(corrected_without_patches(files, catalog), catalog)
  spec patches = Patches(mark_corrected(files), catalog)
  claim every seen in result {
    files.has(seen.file)
      and seen == identify(seen.file, catalog)
      and seen.file.role == :software
      and not patches.has(seen.file, catalog)
      and not is_corrected(seen.file, files)
      and not superseded.has(seen.file)
  }

  claim every file in files {
    if file.role == :software
        and not patches.has(file, catalog)
        and not is_corrected(file, files)
        and not superseded.has(file) {
      any seen in result { seen.file == file }
    }
  }

  software_among(still_installed(corrected_without_patches(files, catalog), catalog), catalog)
}

spec fn have_same_needs(a: [Installation], b: [Installation]) -> Bool {
  a.size == b.size and every at in 0..a.size {
    a[at].standing == b[at].standing and a[at].releases == b[at].releases
  }
}

// Returns what `fold` makes its installations from, whichever way it's given. The files and
// build numbers are left out, so that computers with the same programs have equal outlines.
pub fn outline(files: [Evidence], catalog: Catalog) -> Outline {
  kept = corrected_without_patches(files, catalog)
  var outlined = Outline(still_installed(kept, catalog), catalog)
  for edit program in outlined.programs {
    program.files.clear()
    program.full_version = program.full_version.shortened(catalog.version_depth)
  }

  outlined
}

spec fn counts_none_of(installations: [Installation], replacements: Replacements) -> Bool {
  every tag, _ in replacements {
    every found in installations { not found.files.has(tag) }
  }
}

spec fn cites_with_replacements(
  installations: [Installation],
  replacements: Replacements,
  files: [Evidence],
) -> Bool {
  every tag, latest in replacements {
    any found in installations {
      found.files.has(Evidence { ..tag, role: :superseded }) and cites_any(found, latest, files)
    }
  }
}

spec fn cites_any(found: Installation, positions: [Size], files: [Evidence]) -> Bool {
  any at in positions { at < files.size and found.files.has(files[at]) }
}

// Returns each superseded tag with the position of the first installation that replaced it.
fn replacing_installations(
  replacements: Replacements,
  files: [Evidence],
  settled: [Installation],
) -> Map<Evidence, Size> {
  claim every tag, latest in replacements {
    result.get(tag) is some(base)
      and base < settled.size
      and cites_any(settled[base], latest, files)
  }

  var bases = Map<Evidence, Size>()
  if replacements.is_empty() { return bases }
  owners = owners_of_files(settled)
  ranks = settled.map(found => (found.sort_key(), Int(found.standing)))
  for tag, latest in replacements {
    first = latest.min_by(at => ranks[owners[files[at]]]) else panic("something replaced it")
    bases[tag] = owners[files[first]]
  }

  bases
}

fn owners_of_files(settled: [Installation]) -> Map<Evidence, Size> {
  claim every file, at in result { at < settled.size and settled[at].files.has(file) }

  var owners = Map<Evidence, Size>()
  for at, installation in settled {
    for file in installation.files { owners[file] = at }
  }

  owners
}

// A file that isn't software, and the position of the installation that it adds to.
type Addition { file: Evidence, base: Size? }

fn additions_with_bases(
  files: [Evidence],
  patches: Patches,
  superseded: Map<Evidence, Size>,
  settled: [Installation],
  catalog: Catalog,
) -> List<Addition> {
  claim every addition in result { addition.file.role != :software }
  claim every file in files {
    if superseded.get(file) is some(at) {
      result.has(Addition { file: Evidence { ..file, role: :superseded }, base: at })
    }
  }

  var owners = Map<Address, Size>()
  for tag, at in superseded { owners[tag.address()] = at }
  for at, installation in settled {
    for file in installation.files { owners[file.address()] = at }
  }

  // A patch that has a tag in each format goes where the one of 2015 does.
  linking = files.map(file => {
    if patches.tag_of_2015_for(file) is none { file } else { Evidence { ..file, belongs_to: [] } }
  })

  links = Links(linking, Set.of(superseded.keys()))
  files.filter_map(file => {
    if superseded.get(file) is some(at) {
      return Addition { file: Evidence { ..file, role: :superseded }, base: at }
    }

    role = if patches.has(file, catalog) { :patch } else { file.role }
    if role == :software { return none }
    if role == :installer { return Addition { file, base: none } }
    leading = patches.tag_of_2015_for(file) else file
    nearest = links.nearest(links.targets_of(leading.address()), address => owners.has(address))
    linked = nearest.first().map(address => owners[address])
    if role == :outdated { return Addition { file, base: linked } }
    Addition {
      file: Evidence { ..file, role },
      base: linked else only_installation(leading, settled, catalog),
    }
  })
}

// A patch has a version of its own, so without a link it's placed only where there's no choice.
fn only_installation(file: Evidence, settled: [Installation], catalog: Catalog) -> Size? {
  product = (try catalog.recognize(file)).product
  var found: Size? = none
  for at, installation in settled {
    if not installation.releases.any(release => release.product == product) { continue }
    if found is not none { return none }
    found = at
  }

  found
}

fn cite_additions(settled: Folded, additions: [Addition]) -> Folded {
  proved require every addition in additions { addition.file.role != :software }
  claim have_same_needs(result.installations, settled.installations)
  claim cite_same_software(result.installations, settled.installations)
  claim every addition in additions {
    if addition.base is some(at) {
      at < result.installations.size and result.installations[at].files.has(addition.file)
    }
  }

  var installations = copy settled.installations, uncounted = List<Evidence>()
  for addition in additions {
    if addition.base is some(at) {
      installations[at].files.push(addition.file)
    } else {
      uncounted.push(addition.file)
    }
  }

  Folded { ..settled, installations, uncounted }
}

spec fn cite_same_software(a: [Installation], b: [Installation]) -> Bool {
  a.size == b.size and every at in 0..a.size {
    every file: Evidence {
      if file.role == :software { a[at].files.has(file) == b[at].files.has(file) }
    }
  }
}

proof fn additions_change_no_count(
  cited: [Installation],
  settled: [Installation],
  software: [Sighting],
) {
  require counts_once(settled, software), cite_same_software(cited, settled)
  require every seen in software { seen.file.role == :software }
  claim counts_once(cited, software)
}
