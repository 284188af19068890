// Folds duplicate evidence: the files on one computer that describe the same release are one
// program.
import ./catalog { Catalog }
import ./evidence { Evidence }
import ./links { Links }
import ./pattern { Name }
import ./version { Release, Version }

pub type Standing = paid | free | unrecognized

// Two programs, or two sightings, are of the same product just if these are equal.
pub type ProductKey = (Standing, Text)

// An unrecognized program's product is the name that its files give it.
pub data Program {
  standing: Standing,
  release: Release,
  name_key: Text,         // This is the same for every spelling of its product.
  full_version: Version,  // This is the latest that its files give.
  files: List<Evidence>,
}

// Ties between programs are broken in this order, which owes nothing to the names of their files.
pub fn Program.rank(self) -> (Int, Text, List<Int>) {
  (Int(@standing), @name_key, @release.version.parts)
}

pub fn Program.product_key(self) -> ProductKey { (@standing, @name_key) }

pub fn Program.is_suite(self, catalog: Catalog) -> Bool {
  @standing != :unrecognized and catalog.product(@release.product).components.size > 0
}

// Whether the terms list this program's product in the other's, at any version or depth.
pub fn Program.is_listed_in(self, suite: Program, catalog: Catalog) -> Bool {
  @standing != :unrecognized
    and suite.standing != :unrecognized
    and catalog.lists(suite.release.product, @release.product)
}

pub fn Program.may_be_from_free_suite(self, catalog: Catalog) -> Bool {
  catalog.is_only_in_suites(@release.product)
    and catalog.has_free(catalog.suites_including(@release.product, @full_version))
}

// What one file describes.
pub data Sighting { standing: Standing, release: Release, name_key: Text, file: Evidence }

pub fn Sighting.product_key(self) -> ProductKey { (@standing, @name_key) }

pub fn identify(file: Evidence, catalog: Catalog) -> Sighting {
  claim result.file == file

  full_version = Version.leading(file.version)
  found = catalog.recognize(file) else {
    as_named = Release { product: file.name, version: full_version.shortened(1) }
    return Sighting {
      standing: :unrecognized,
      release: as_named,
      name_key: Name(file.name).key,
      file,
    }
  }

  Sighting {
    standing: if catalog.product(found.product).free { :free } else { :paid },
    release: catalog.release(found.product, full_version),
    name_key: Name(found.product).key,
    file,
  }
}

pub fn software_among(files: [Evidence], catalog: Catalog) -> List<Sighting> {
  claim are_consistent(result)
  claim every seen in result { seen.file.role == :software }

  files.filter(file => file.role == :software).map(file => identify(file, catalog))
}

spec fn is_same_product(a: Sighting, b: Sighting) -> Bool {
  a.standing == b.standing and a.name_key == b.name_key
}

// Whether `exact` describes what `vague` does, perhaps more exactly.
spec fn could_mean(vague: Sighting, exact: Sighting) -> Bool {
  is_same_product(vague, exact) and vague.release.version.includes(exact.release.version)
}

// Whether two files describe one installation, whichever of a computer's releases each may mean.
pub spec fn are_one(a: Sighting, b: Sighting, on_computer: [Sighting]) -> Bool {
  opaque
  is_same_product(a, b) and every one in on_computer {
    every other in on_computer {
      if could_mean(a, one) and could_mean(b, other) {
        one.release.version.includes(other.release.version)
          or other.release.version.includes(one.release.version)
      }
    }
  }
}

// That covers two files that give the same release, unless a third is more exact. It also covers a
// vague file, if the computer has only one release of its product.
pub proof fn usual_duplicates_are_one(a: Sighting, b: Sighting, on_computer: [Sighting]) {
  claim if could_mean(a, b)
      and could_mean(b, a)
      and (every other in on_computer {
        not could_mean(a, other) or other.release.version == a.release.version
      }) {
    are_one(a, b, on_computer)
  }

  claim if could_mean(a, b)
      and (every other in on_computer { not is_same_product(other, b) or could_mean(other, b) }) {
    are_one(a, b, on_computer)
  }
}

// Each of these files is in a program, each program has one of them, and two that describe one
// installation are never apart.
pub spec fn are_merged(programs: [Program], sightings: [Sighting]) -> Bool {
  (every seen in sightings {
    any program in programs { program.files.has(seen.file) }
  })
    and (every program in programs {
      any seen in sightings { program.files.has(seen.file) }
    })
    and every a in sightings {
      every b in sightings {
        if are_one(a, b, sightings) {
          every program in programs { program.files.has(a.file) == program.files.has(b.file) }
        }
      }
    }
}

pub fn find_programs(sightings: [Sighting], links: Links) -> List<Program> {
  claim if are_consistent(sightings) { are_merged(result, sightings) }
  claim every program in result {
    every file in program.files {
      any seen in sightings { seen.file == file }
    }
  }

  groups = group_by_release(sightings, links).entry_list()
  programs = groups.map(group => merge(group.value, group.key.1))

  prove if are_consistent(sightings) {
    every number, program in programs {
      every seen in sightings {
        program.files.has(seen.file) == groups[number].value.has(seen)
      }
    }
  }

  programs
}

// One file can't describe two things.
pub spec fn are_consistent(sightings: [Sighting]) -> Bool {
  every a in sightings {
    every b in sightings { a.file != b.file or a == b }
  }
}

fn group_by_release(
  sightings: [Sighting],
  links: Links,
) -> Map<(ProductKey, Version), List<Sighting>> {
  claim every seen in sightings {
    any _, group in result { group.has(seen) }
  }

  claim every _, group in result {
    group.size > 0 and every seen in group { sightings.has(seen) }
  }

  claim every a in sightings {
    every b in sightings {
      if are_one(a, b, sightings) {
        every _, group in result { group.has(a) == group.has(b) }
      }
    }
  }

  by_product = sightings.group_by(seen => seen.product_key())
  by_release = sightings.group_by(seen => {
    (seen.product_key(), most_exact_version(seen, by_product[seen.product_key()], links))
  })

  prove every seen in sightings {
    every other in sightings {
      if is_same_product(seen, other) { by_product[seen.product_key()].has(other) }
    }
  }

  prove every seen in sightings {
    every other in by_product[seen.product_key()] {
      is_same_product(seen, other) and sightings.has(other)
    }
  }

  prove every key, group in by_release {
    every seen in group {
      key.0 == seen.product_key() and is_most_exact(key.1, seen, sightings)
    }
  }

  by_release
}

spec fn is_most_exact(exact: Version, seen: Sighting, sightings: [Sighting]) -> Bool {
  (any other in sightings { could_mean(seen, other) and other.release.version == exact })
    and every other in sightings {
      if is_same_product(seen, other) and exact.includes(other.release.version) {
        other.release.version == exact
      }
    }
}

// A file with a vague version describes one of the more exact releases, if there are any.
fn most_exact_version(seen: Sighting, same_product: [Sighting], links: Links) -> Version {
  claim seen.release.version.includes(result)
  claim result == seen.release.version
    or any other in same_product { other.release.version == result }
  claim every other in same_product {
    if result.includes(other.release.version) { other.release.version == result }
  }

  var known = copy seen.release.version
  loop {
    more_exact = same_product.filter(other => {
      other.release.version != known and known.includes(other.release.version)
    })

    closest = closest_to(seen.file, more_exact, links) else return known
    known = closest.release.version
  }
}

// This prefers a file with the same id, then one that holds this file or that it holds, then one
// that's part of the same thing, and then the oldest.
fn closest_to(file: Evidence, others: [Sighting], links: Links) -> Sighting? {
  claim if result is some(closest) { others.has(closest) } else { others.is_empty() }

  if others.is_empty() { return none }
  addresses = Set.of(others.map(other => other.file.address()) + [file.address()])
  holders = links.holders_of(file, address => addresses.has(address))
  others.min_by(other => {
    is_nested = holders.has(other.file.address())
      or links.holders_of(other.file, address => addresses.has(address)).has(file.address())
    is_sibling = links.are_siblings(file, other.file)
    (other.file.key != file.key, not is_nested, not is_sibling, other.release.version.parts[..])
  })
}

fn merge(sightings: [Sighting], exact: Version) -> Program {
  claim every seen in sightings { result.files.has(seen.file) }
  claim every file in result.files {
    any seen in sightings { seen.file == file }
  }

  spelling = sightings.map(seen => seen.release.product).min() else panic("no group is empty")
  latest = sightings.map(seen => Version.leading(seen.file.version).parts).max()
    else panic("no group is empty")
  Program {
    standing: sightings[0].standing,
    release: Release { product: spelling, version: exact },
    name_key: sightings[0].name_key,
    full_version: Version { parts: latest },
    files: sightings.map(seen => seen.file),
  }
}
