// Turns one computer's evidence into installations. Outdated tags, patches and superseded tags are
// set aside until those are settled, and are then only cited.
import ./additions { with_additions }
import ./catalog { Catalog }
import ./evidence { Evidence }
import ./folding_spec {
  cite_same_software, cites_with_replacements, corrected_without_patches, counts_none_of,
  have_same_needs, installed_software, still_installed,
}
import ./grouping { Showing }
import ./outlines { Outline }
import ./programs { Sighting, software_among }
import ./settling { Folded, counts_once, settle }
import ./sifting { Sifted }
import ./suites { Installation, are_distinct }
import ./superseding { find_replacements }

pub fn fold(files: [Evidence], catalog: Catalog, way: [Showing] = []) -> Folded {
  claim if installed_software(files, catalog) returns software {
    counts_once(result.installations, software)
  }

  // Nobody is asked for two licenses for one release on one computer.
  claim are_distinct(result.installations)

  // What needs a license is just what would need one if the patches and superseded tags weren't
  // there, once the tags have been corrected.
  claim have_same_needs(
    result.installations,
    settle(
      still_installed(corrected_without_patches(files, catalog), catalog),
      catalog,
      way,
    ).installations,
  )

  // A superseded tag is cited as that, and never as software, with a replacement that counts.
  claim if corrected_without_patches(files, catalog) returns kept
      and find_replacements(kept, catalog) returns replaced {
    counts_none_of(result.installations, replaced)
      and cites_with_replacements(result.installations, replaced, kept)
  }

  sifted = Sifted(files, catalog)
  settled = settle(sifted.current, catalog, way)
  folded = with_additions(settled, sifted, catalog)
  proof additions_change_no_count(
    folded.installations,
    settled.installations,
    software_among(sifted.current, catalog),
  )
  prove every tag, _ in sifted.replacements {
    sifted.marked.has(tag) and tag.role == :software and not sifted.current.has(tag)
  }

  prove counts_none_of(settled.installations, sifted.replacements)
  folded
}

// Returns what `fold` makes its installations from, whichever way it's given. The files and
// build numbers are left out, so that computers with the same programs have equal outlines.
pub fn outline(files: [Evidence], catalog: Catalog) -> Outline {
  var outlined = Outline(Sifted(files, catalog).current, catalog)
  for edit program in outlined.programs {
    program.files.clear()
    program.full_version = program.full_version.shortened(catalog.version_depth)
  }

  outlined
}

proof fn additions_change_no_count(
  cited: [Installation],
  settled: [Installation],
  software: [Sighting],
) {
  require counts_once(settled, software), cite_same_software(cited, settled)
  require every seen in software { seen.file.role == :software }
  claim counts_once(cited, software)
}
