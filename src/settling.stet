// Makes installations of the files that count. Duplicates are merged into programs, and those are
// folded into their hosts and suites.
import ./catalog { Catalog }
import ./evidence { Evidence }
import ./grouping { Showing }
import ./outlines { Outline }
import ./placement { Placement }
import ./programs { Program, Sighting, are_merged, are_one, software_among }
import ./suites { Installation, are_distinct, are_made_of, find_installations }

// The uncounted files are installers, and additions or outdated tags whose software wasn't found.
pub data Folded {
  installations: List<Installation>,
  uncounted: List<Evidence> = [],
  outline: Outline,  // Its other ways can be worked out from this, which has no files.
  is_settled: Bool,  // Otherwise a search for suites stopped early, and there may be too many.
  has_choice: Bool,  // Otherwise there's no other way to count its suites.
}

// Whether the licenses could have this computer counted differently.
pub fn Folded.may_change(self, may_gather: Bool) -> Bool { @has_choice or may_gather }

pub fn settle(files: [Evidence], catalog: Catalog, way: [Showing]) -> Folded {
  claim counts_once(result.installations, software_among(files, catalog))
  claim are_distinct(result.installations)
  claim every found in result.installations {
    every file in found.files { files.has(file) }
  }

  outline = Outline(files, catalog)
  placed = Placement(outline, way, catalog)
  installations = find_installations(outline.programs, placed, catalog)
  proof whole_programs_count_once(installations, outline.programs, software_among(files, catalog))
  Folded {
    installations,
    outline: outline.without_details(catalog),
    is_settled: placed.grouping.is_settled,
    has_choice: placed.grouping.has_choice,
  }
}

// Each of these files is in an installation, each installation has one of them, and two that
// describe one installation are always cited together.
pub spec fn counts_once(installations: [Installation], software: [Sighting]) -> Bool {
  (every seen in software {
    any found in installations { found.files.has(seen.file) }
  })
    and (every found in installations {
      any seen in software { found.files.has(seen.file) }
    })
    and (every a in software {
      every b in software {
        if are_one(a, b, software) {
          every found in installations { found.files.has(a.file) == found.files.has(b.file) }
        }
      }
    })
}

proof fn whole_programs_count_once(
  installations: [Installation],
  programs: [Program],
  software: [Sighting],
) {
  require are_merged(programs, software), are_made_of(installations, programs)
  claim counts_once(installations, software)
}
