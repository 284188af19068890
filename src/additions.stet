// Cites each file that was set aside with the installation that it adds to, which is its base.
import ./catalog { Catalog }
import ./evidence { Address, Evidence }
import ./folding_spec { cite_same_software, cites_any, cites_with_replacements, have_same_needs }
import ./links { Links }
import ./settling { Folded }
import ./sifting { Sifted }
import ./suites { Installation }
import ./supersedes_links { Replacements }

pub fn with_additions(settled: Folded, sifted: Sifted, catalog: Catalog) -> Folded {
  proved require every tag, _ in sifted.replacements { sifted.marked.has(tag) }
  claim have_same_needs(result.installations, settled.installations)
  claim cite_same_software(result.installations, settled.installations)
  claim cites_with_replacements(result.installations, sifted.replacements, sifted.kept)

  superseded = replacing_installations(sifted.replacements, sifted.kept, settled.installations)
  additions = find_additions(sifted, superseded, settled.installations, catalog)
  folded = cite_additions(settled, additions)
  prove every tag, _ in sifted.replacements {
    superseded.get(tag) is some(base)
      and base < folded.installations.size
      and folded.installations[base].files.has(Evidence { ..tag, role: :superseded })
  }

  prove every tag, latest in sifted.replacements {
    superseded.get(tag) is some(base)
      and base < folded.installations.size
      and cites_any(folded.installations[base], latest, sifted.kept)
  }

  folded
}

// A file that isn't software, and the position of its base.
type Addition { file: Evidence, base: Size? }

fn find_additions(
  sifted: Sifted,
  superseded: Map<Evidence, Size>,
  settled: [Installation],
  catalog: Catalog,
) -> List<Addition> {
  claim every addition in result { addition.file.role != :software }
  claim every file in sifted.marked {
    if superseded.get(file) is some(at) {
      result.has(Addition { file: Evidence { ..file, role: :superseded }, base: at })
    }
  }

  bases = Bases(sifted, superseded, settled)
  sifted.marked.filter_map(file => {
    role = if superseded.has(file) {
      :superseded
    } else if sifted.patches.has(file, catalog) {
      :patch
    } else {
      file.role
    }

    base: Size? = match role {
      :software => return none
      :installer => none
      :superseded => superseded.get(file)
      :outdated => bases.by_link(file)
      :supplement => bases.by_link_or_product(file, catalog)
      :patch => bases.by_link_or_product(sifted.patches.speaker_for(file), catalog)
    }

    Addition { file: Evidence { ..file, role }, base }
  })
}

type Bases {
  settled: [Installation],
  owners: Map<Address, Size>,  // This has the installation of each software or superseded file.
  links: Links,
}

fn Bases.new(sifted: Sifted, superseded: Map<Evidence, Size>, settled: [Installation]) -> Bases {
  var owners = Map<Address, Size>()
  for tag, at in superseded { owners[tag.address()] = at }
  for at, installation in settled {
    for file in installation.files { owners[file.address()] = at }
  }

  linking = sifted.marked.map(file => sifted.patches.without_overruled_links(file))
  Bases { settled, owners, links: Links(linking, Set.of(superseded.keys())) }
}

// Finds the nearest installation that has a tag with this file's id, or one that its links lead to.
fn Bases.by_link(self, file: Evidence) -> Size? {
  nearest = @links.nearest(@links.targets_of(file.address()), address => @owners.has(address))
  nearest.first().map(address => @owners[address])
}

fn Bases.by_link_or_product(self, file: Evidence, catalog: Catalog) -> Size? {
  @by_link(file) else only_installation(file, @settled, catalog)
}

// A patch has a version of its own, so without a link it's placed only where there's no choice.
fn only_installation(file: Evidence, settled: [Installation], catalog: Catalog) -> Size? {
  product = (try catalog.recognize(file)).product
  var found: Size? = none
  for at, installation in settled {
    if not installation.releases.any(release => release.product == product) { continue }
    if found is not none { return none }
    found = at
  }

  found
}

// Returns each superseded tag with the position of the first installation that replaced it.
fn replacing_installations(
  replacements: Replacements,
  files: [Evidence],
  settled: [Installation],
) -> Map<Evidence, Size> {
  claim every tag, latest in replacements {
    result.get(tag) is some(base)
      and base < settled.size
      and cites_any(settled[base], latest, files)
  }

  var bases = Map<Evidence, Size>()
  if replacements.is_empty() { return bases }
  owners = owners_of_files(settled)
  ranks = settled.map(found => (found.sort_key(), Int(found.standing)))
  for tag, latest in replacements {
    first = latest.min_by(at => ranks[owners[files[at]]]) else panic("something replaced it")
    bases[tag] = owners[files[first]]
  }

  bases
}

fn owners_of_files(settled: [Installation]) -> Map<Evidence, Size> {
  claim every file, at in result { at < settled.size and settled[at].files.has(file) }

  var owners = Map<Evidence, Size>()
  for at, installation in settled {
    for file in installation.files { owners[file] = at }
  }

  owners
}

fn cite_additions(settled: Folded, additions: [Addition]) -> Folded {
  proved require every addition in additions { addition.file.role != :software }
  claim have_same_needs(result.installations, settled.installations)
  claim cite_same_software(result.installations, settled.installations)
  claim every addition in additions {
    if addition.base is some(at) {
      at < result.installations.size and result.installations[at].files.has(addition.file)
    }
  }

  var installations = copy settled.installations, uncounted = List<Evidence>()
  for addition in additions {
    if addition.base is some(at) {
      installations[at].files.push(addition.file)
    } else {
      uncounted.push(addition.file)
    }
  }

  Folded { ..settled, installations, uncounted }
}
