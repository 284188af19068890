// Turns one computer's evidence into installations. Outdated tags, patches and superseded tags are
// set aside until those are settled, and are then only cited.
import ./catalog { Catalog }
import ./evidence { Address, Evidence }
import ./folding_spec {
  cite_same_software, cites_any, cites_with_replacements, corrected_without_patches, counts_none_of,
  have_same_needs, installed_software, still_installed,
}
import ./grouping { Showing }
import ./links { Links }
import ./patches { Patches }
import ./outlines { Outline }
import ./programs { Sighting, software_among }
import ./settling { Folded, counts_once, settle }
import ./sifting { Sifted }
import ./suites { Installation, are_distinct }
import ./superseding { find_replacements }
import ./supersedes_links { Replacements }

pub fn fold(files: [Evidence], catalog: Catalog, way: [Showing] = []) -> Folded {
  claim if installed_software(files, catalog) returns software {
    counts_once(result.installations, software)
  }

  // Nobody is asked for two licenses for one release on one computer.
  claim are_distinct(result.installations)

  // What needs a license is just what would need one if the patches and superseded tags weren't
  // there, once the tags have been corrected.
  claim have_same_needs(
    result.installations,
    settle(
      still_installed(corrected_without_patches(files, catalog), catalog),
      catalog,
      way,
    ).installations,
  )

  // A superseded tag is cited as that, and never as software, with a replacement that counts.
  claim if corrected_without_patches(files, catalog) returns kept
      and find_replacements(kept, catalog) returns replaced {
    counts_none_of(result.installations, replaced)
      and cites_with_replacements(result.installations, replaced, kept)
  }

  sifted = Sifted(files, catalog)
  settled = settle(sifted.current, catalog, way)
  superseded = replacing_installations(sifted.replacements, sifted.kept, settled.installations)
  additions =
    additions_with_bases(sifted.marked, sifted.patches, superseded, settled.installations, catalog)
  folded = cite_additions(settled, additions)
  proof additions_change_no_count(
    folded.installations,
    settled.installations,
    software_among(sifted.current, catalog),
  )
  prove every tag, _ in sifted.replacements {
    sifted.marked.has(tag) and tag.role == :software and not sifted.current.has(tag)
  }

  prove counts_none_of(settled.installations, sifted.replacements)
  prove every tag, _ in sifted.replacements {
    superseded.get(tag) is some(base)
      and base < folded.installations.size
      and folded.installations[base].files.has(Evidence { ..tag, role: :superseded })
  }

  prove every tag, latest in sifted.replacements {
    superseded.get(tag) is some(base)
      and base < folded.installations.size
      and cites_any(folded.installations[base], latest, sifted.kept)
  }

  folded
}

// Returns what `fold` makes its installations from, whichever way it's given. The files and
// build numbers are left out, so that computers with the same programs have equal outlines.
pub fn outline(files: [Evidence], catalog: Catalog) -> Outline {
  var outlined = Outline(Sifted(files, catalog).current, catalog)
  for edit program in outlined.programs {
    program.files.clear()
    program.full_version = program.full_version.shortened(catalog.version_depth)
  }

  outlined
}

// Returns each superseded tag with the position of the first installation that replaced it.
fn replacing_installations(
  replacements: Replacements,
  files: [Evidence],
  settled: [Installation],
) -> Map<Evidence, Size> {
  claim every tag, latest in replacements {
    result.get(tag) is some(base)
      and base < settled.size
      and cites_any(settled[base], latest, files)
  }

  var bases = Map<Evidence, Size>()
  if replacements.is_empty() { return bases }
  owners = owners_of_files(settled)
  ranks = settled.map(found => (found.sort_key(), Int(found.standing)))
  for tag, latest in replacements {
    first = latest.min_by(at => ranks[owners[files[at]]]) else panic("something replaced it")
    bases[tag] = owners[files[first]]
  }

  bases
}

fn owners_of_files(settled: [Installation]) -> Map<Evidence, Size> {
  claim every file, at in result { at < settled.size and settled[at].files.has(file) }

  var owners = Map<Evidence, Size>()
  for at, installation in settled {
    for file in installation.files { owners[file] = at }
  }

  owners
}

// A file that isn't software, and the position of the installation that it adds to.
type Addition { file: Evidence, base: Size? }

fn additions_with_bases(
  files: [Evidence],
  patches: Patches,
  superseded: Map<Evidence, Size>,
  settled: [Installation],
  catalog: Catalog,
) -> List<Addition> {
  claim every addition in result { addition.file.role != :software }
  claim every file in files {
    if superseded.get(file) is some(at) {
      result.has(Addition { file: Evidence { ..file, role: :superseded }, base: at })
    }
  }

  var owners = Map<Address, Size>()
  for tag, at in superseded { owners[tag.address()] = at }
  for at, installation in settled {
    for file in installation.files { owners[file.address()] = at }
  }

  // A patch that has a tag in each format goes where the one of 2015 does.
  linking = files.map(file => {
    if patches.tag_of_2015_for(file) is none { file } else { Evidence { ..file, belongs_to: [] } }
  })

  links = Links(linking, Set.of(superseded.keys()))
  files.filter_map(file => {
    if superseded.get(file) is some(at) {
      return Addition { file: Evidence { ..file, role: :superseded }, base: at }
    }

    role = if patches.has(file, catalog) { :patch } else { file.role }
    if role == :software { return none }
    if role == :installer { return Addition { file, base: none } }
    leading = patches.tag_of_2015_for(file) else file
    nearest = links.nearest(links.targets_of(leading.address()), address => owners.has(address))
    linked = nearest.first().map(address => owners[address])
    if role == :outdated { return Addition { file, base: linked } }
    Addition {
      file: Evidence { ..file, role },
      base: linked else only_installation(leading, settled, catalog),
    }
  })
}

// A patch has a version of its own, so without a link it's placed only where there's no choice.
fn only_installation(file: Evidence, settled: [Installation], catalog: Catalog) -> Size? {
  product = (try catalog.recognize(file)).product
  var found: Size? = none
  for at, installation in settled {
    if not installation.releases.any(release => release.product == product) { continue }
    if found is not none { return none }
    found = at
  }

  found
}

fn cite_additions(settled: Folded, additions: [Addition]) -> Folded {
  proved require every addition in additions { addition.file.role != :software }
  claim have_same_needs(result.installations, settled.installations)
  claim cite_same_software(result.installations, settled.installations)
  claim every addition in additions {
    if addition.base is some(at) {
      at < result.installations.size and result.installations[at].files.has(addition.file)
    }
  }

  var installations = copy settled.installations, uncounted = List<Evidence>()
  for addition in additions {
    if addition.base is some(at) {
      installations[at].files.push(addition.file)
    } else {
      uncounted.push(addition.file)
    }
  }

  Folded { ..settled, installations, uncounted }
}

proof fn additions_change_no_count(
  cited: [Installation],
  settled: [Installation],
  software: [Sighting],
) {
  require counts_once(settled, software), cite_same_software(cited, settled)
  require every seen in software { seen.file.role == :software }
  claim counts_once(cited, software)
}
