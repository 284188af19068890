// Folds duplicate evidence: the files on one computer that describe the same release are one
// program.
import ./catalog { Catalog }
import ./distinct { Distinct }
import ./evidence { Evidence }
import ./pattern { Name }
import ./version { Release, Version }

pub type Standing = paid | free | unrecognized

// An unrecognized program's product is the name that its files give it.
pub data Program {
  standing: Standing,
  release: Release,
  full_version: Version,  // This is the latest that its files give.
  files: List<Evidence>,
}

// Ties between programs are broken in this order, which owes nothing to the names of their files.
pub fn Program.rank(self) -> (Int, Text, List<Int>) {
  (Int(@standing), Name(@release.product).key, @release.version.parts)
}

pub fn find_programs(software: [Evidence], catalog: Catalog) -> List<Program> {
  sightings = software.map(file => Program { ..identify(file, catalog), files: [file] })
  by_product = sightings.group_by(seen => (seen.standing, Name(seen.release.product).key))
  by_product.values().flat_map(same_product => merge_releases(same_product))
}

fn identify(file: Evidence, catalog: Catalog) -> Program {
  full_version = Version.leading(file.version)
  found = catalog.recognize(file) else {
    as_named = Release { product: file.name, version: full_version.shortened(1) }
    return Program { standing: :unrecognized, release: as_named, full_version, files: [] }
  }

  Program {
    standing: if catalog.product(found.product).free { :free } else { :paid },
    release: catalog.release(found.product, full_version),
    full_version,
    files: [],
  }
}

fn merge_releases(sightings: [Program]) -> List<Program> {
  var distinct = Distinct(), programs = List<Program>()
  for seen in sightings {
    // The files may spell an unrecognized name in several ways.
    at = distinct.describe([Release { ..seen.release, product: sightings[0].release.product }])
    if at == programs.size { programs.push(seen) } else { programs[at].files.extend(seen.files) }

    edit program = programs[at]
    program.release = distinct.things[at][0]
    if seen.full_version.parts > program.full_version.parts {
      program.full_version = seen.full_version
    }
  }

  programs
}
