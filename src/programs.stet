// Folds duplicate evidence: the files on one computer that describe the same release are one
// program.
import ./catalog { Catalog }
import ./evidence { Evidence }
import ./links { Links }
import ./pattern { Name }
import ./version { Release, Version }

pub type Standing = paid | free | unrecognized

// An unrecognized program's product is the name that its files give it.
pub data Program {
  standing: Standing,
  release: Release,
  name_key: Text,         // This is the same for every spelling of its product.
  full_version: Version,  // This is the latest that its files give.
  files: List<Evidence>,
}

// Ties between programs are broken in this order, which owes nothing to the names of their files.
pub fn Program.rank(self) -> (Int, Text, List<Int>) {
  (Int(@standing), @name_key, @release.version.parts)
}

// What one file describes.
pub data Sighting { standing: Standing, release: Release, name_key: Text, file: Evidence }

pub fn identify(file: Evidence, catalog: Catalog) -> Sighting {
  full_version = Version.leading(file.version)
  found = catalog.recognize(file) else {
    as_named = Release { product: file.name, version: full_version.shortened(1) }
    return Sighting {
      standing: :unrecognized,
      release: as_named,
      name_key: Name(file.name).key,
      file,
    }
  }

  Sighting {
    standing: if catalog.product(found.product).free { :free } else { :paid },
    release: catalog.release(found.product, full_version),
    name_key: Name(found.product).key,
    file,
  }
}

fn Sighting.product(self) -> (Standing, Text) { (@standing, @name_key) }

pub fn find_programs(software: [Evidence], links: Links, catalog: Catalog) -> List<Program> {
  sightings = software.map(file => identify(file, catalog))
  by_product = sightings.group_by(seen => seen.product())
  by_release = sightings.group_by(seen => {
    (seen.product(), most_exact_version(seen, by_product[seen.product()], links))
  })

  by_release.entry_list().map(group => merge(group.value, group.key.1))
}

// A file with a vague version describes one of the more exact releases, if there are any. That's
// one whose file has the same id or is part of the same thing, and otherwise the oldest.
fn most_exact_version(seen: Sighting, same_product: [Sighting], links: Links) -> Version {
  var known = copy seen.release.version
  loop {
    more_exact = same_product.filter(other => {
      other.release.version != known and known.includes(other.release.version)
    })

    closest = more_exact.min_by(other => {
      wholes = links.wholes_of(other.file)
      is_sibling = links.wholes_of(seen.file).any(whole => wholes.has(whole))
      (other.file.key != seen.file.key, not is_sibling, other.release.version.parts[..])
    }) else return known

    known = closest.release.version
  }
}

fn merge(sightings: [Sighting], exact: Version) -> Program {
  spelling = sightings.map(seen => seen.release.product).min() else panic("no group is empty")
  latest = sightings.map(seen => Version.leading(seen.file.version).parts).max()
    else panic("no group is empty")
  Program {
    standing: sightings[0].standing,
    release: Release { product: spelling, version: exact },
    name_key: sightings[0].name_key,
    full_version: Version { parts: latest },
    files: sightings.map(seen => seen.file),
  }
}
