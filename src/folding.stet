// Turns one computer's evidence into installations. Outdated tags and patches are set aside until
// those are settled, and are then only cited.
import ./catalog { Catalog }
import ./corrections { mark_corrected }
import ./evidence { Evidence }
import ./links { Links }
import ./programs { find_programs }
import ./suites { Installation, find_installations }

// The uncounted files are installers, and additions or outdated tags whose software wasn't found.
pub data Folded { installations: List<Installation>, uncounted: List<Evidence> }

fn is_patch(file: Evidence, catalog: Catalog) -> Bool {
  file.role == :patch or (file.role == :software and catalog.recognize(file)?.is_patch == true)
}

pub fn fold(files: [Evidence], catalog: Catalog) -> Folded {
  // What needs a license is just what would need one if the patches weren't there, once the tags
  // have been corrected.
  claim have_same_needs(
    result.installations,
    settle(mark_corrected(files).filter(file => not is_patch(file, catalog)), catalog),
  )

  marked = mark_corrected(files)
  settled = settle(marked.filter(file => not is_patch(file, catalog)), catalog)
  cite_additions(settled, additions_with_bases(marked, settled, catalog))
}

spec fn have_same_needs(a: [Installation], b: [Installation]) -> Bool {
  a.size == b.size and every at in 0..a.size {
    a[at].standing == b[at].standing and a[at].releases == b[at].releases
  }
}

fn settle(files: [Evidence], catalog: Catalog) -> List<Installation> {
  links = Links(files.filter(file => file.role != :installer))
  programs = find_programs(files.filter(file => file.role == :software), links, catalog)
  find_installations(programs, links, catalog)
}

// A file that isn't software, and the position of the installation that it adds to.
type Addition { file: Evidence, base: Size? }

fn additions_with_bases(
  files: [Evidence],
  settled: [Installation],
  catalog: Catalog,
) -> List<Addition> {
  var owners = Map<Text, Size>()
  for at, installation in settled {
    for file in installation.files { owners[file.key] = at }
  }

  links = Links(files)
  files.filter_map(file => {
    role = if is_patch(file, catalog) { :patch } else { file.role }
    if role == :software { return none }
    if role == :installer { return Addition { file, base: none } }
    linked = links.nearest([file.key], key => owners.has(key)).first().map(key => owners[key])
    if role == :outdated { return Addition { file, base: linked } }
    Addition {
      file: Evidence { ..file, role },
      base: linked else only_installation(file, settled, catalog),
    }
  })
}

// A patch has a version of its own, so without a link it's placed only where there's no choice.
fn only_installation(file: Evidence, settled: [Installation], catalog: Catalog) -> Size? {
  product = (try catalog.recognize(file)).product
  var found: Size? = none
  for at, installation in settled {
    if not installation.releases.any(release => release.product == product) { continue }
    if found is not none { return none }
    found = at
  }

  found
}

fn cite_additions(settled: [Installation], additions: [Addition]) -> Folded {
  claim have_same_needs(result.installations, settled)

  var installations = copy settled, uncounted = List<Evidence>()
  for addition in additions {
    if addition.base is some(at) {
      installations[at].files.push(addition.file)
    } else {
      uncounted.push(addition.file)
    }
  }

  Folded { installations, uncounted }
}
