// The terms in which the claims about folding are stated. Only claims call these. They repeat the
// steps of sifting on purpose, so that one slip can't change both the code and its claims.
import ./catalog { Catalog }
import ./corrections { is_corrected, mark_corrected }
import ./evidence { Evidence }
import ./patches { Patches }
import ./programs { Sighting, identify, software_among }
import ./suites { Installation }
import ./supersedes_links { Replacements, without_superseded }
import ./superseding { find_replacements }

// Returns what the files that count describe.
pub fn installed_software(files: [Evidence], catalog: Catalog) -> List<Sighting> {
  spec superseded = find_replacements(corrected_without_patches(files, catalog), catalog)
  spec patches = Patches(mark_corrected(files), catalog)
  claim every seen in result {
    files.has(seen.file)
      and seen == identify(seen.file, catalog)
      and seen.file.role == :software
      and not patches.has(seen.file, catalog)
      and not is_corrected(seen.file, files)
      and not superseded.has(seen.file)
  }

  claim every file in files {
    if file.role == :software
        and not patches.has(file, catalog)
        and not is_corrected(file, files)
        and not superseded.has(file) {
      any seen in result { seen.file == file }
    }
  }

  kept = corrected_without_patches(files, catalog)
  prove every file in kept {
    if file.role == :software {
      files.has(file) and not is_corrected(file, files) and not patches.has(file, catalog)
    }
  }

  prove every at, file in files {
    if not is_corrected(file, files) and not patches.has(file, catalog) {
      mark_corrected(files)[at] == file and kept.has(file)
    }
  }

  current = still_installed(kept, catalog)
  prove every file in current { kept.has(file) and not superseded.has(file) }
  prove every file in kept { superseded.has(file) or current.has(file) }
  software = software_among(current, catalog)
  prove every seen in software {
    current.has(seen.file) and seen == identify(seen.file, catalog)
  }

  software
}

pub fn corrected_without_patches(files: [Evidence], catalog: Catalog) -> List<Evidence> {
  marked = mark_corrected(files)
  Patches(marked, catalog).removed_from(marked, catalog)
}

pub fn still_installed(kept: [Evidence], catalog: Catalog) -> List<Evidence> {
  replacements = find_replacements(kept, catalog)
  without_superseded(kept, replacements)
}

pub spec fn have_same_needs(a: [Installation], b: [Installation]) -> Bool {
  a.size == b.size and every at in 0..a.size {
    a[at].standing == b[at].standing and a[at].releases == b[at].releases
  }
}

pub spec fn cite_same_software(a: [Installation], b: [Installation]) -> Bool {
  a.size == b.size and every at in 0..a.size {
    every file: Evidence {
      if file.role == :software { a[at].files.has(file) == b[at].files.has(file) }
    }
  }
}

pub spec fn counts_none_of(installations: [Installation], replacements: Replacements) -> Bool {
  every tag, _ in replacements {
    every found in installations { not found.files.has(tag) }
  }
}

pub spec fn cites_with_replacements(
  installations: [Installation],
  replacements: Replacements,
  files: [Evidence],
) -> Bool {
  every tag, latest in replacements {
    any found in installations {
      found.files.has(Evidence { ..tag, role: :superseded }) and cites_any(found, latest, files)
    }
  }
}

pub spec fn cites_any(found: Installation, positions: [Size], files: [Evidence]) -> Bool {
  any at in positions { at < files.size and found.files.has(files[at]) }
}
