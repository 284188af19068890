// Turns one computer's files into installations. These are all the steps, in order:
// 1. editions.stet gives the files that can't state an edition the one that their tags do.
// 2. sifting.stet sets aside outdated tags, then patches, and then superseded tags.
// 3. settling.stet merges the rest into programs, and folds those into their hosts and suites.
// 4. additions.stet cites what was set aside, which changes no count.
import ./additions { with_additions }
import ./catalog { Catalog }
import ./editions { with_assumed_editions }
import ./evidence { Evidence }
import ./folding_spec {
  cite_same_software, cites_with_replacements, corrected_without_patches, counts_none_of,
  have_same_needs, installed_software, still_installed,
}
import ./grouping { Showing }
import ./programs { Sighting, software_among }
import ./settling { Folded, counts_once, settle }
import ./sifting { Sifted }
import ./suites { Installation, are_distinct }
import ./superseding { find_replacements }

pub fn fold(as_read: [Evidence], catalog: Catalog, way: [Showing] = []) -> Folded {
  spec files = with_assumed_editions(as_read, catalog)
  claim if installed_software(files, catalog) returns software {
    counts_once(result.installations, software)
  }

  // Nobody is asked for two licenses for one release on one computer.
  claim are_distinct(result.installations)

  // What needs a license is just what would need one if the patches and superseded tags weren't
  // there, once the tags have been corrected.
  claim have_same_needs(
    result.installations,
    settle(
      still_installed(corrected_without_patches(files, catalog), catalog),
      catalog,
      way,
    ).installations,
  )

  // A superseded tag is cited as that, and never as software, with a replacement that counts.
  claim if corrected_without_patches(files, catalog) returns kept
      and find_replacements(kept, catalog) returns replaced {
    counts_none_of(result.installations, replaced)
      and cites_with_replacements(result.installations, replaced, kept)
  }

  with_editions = with_assumed_editions(as_read, catalog)
  sifted = Sifted(with_editions, catalog)
  settled = settle(sifted.current, catalog, way)
  folded = with_additions(settled, sifted, catalog)
  proof additions_change_no_count(
    folded.installations,
    settled.installations,
    software_among(sifted.current, catalog),
  )

  prove counts_none_of(settled.installations, sifted.replacements)
  folded
}

proof fn additions_change_no_count(
  cited: [Installation],
  settled: [Installation],
  software: [Sighting],
) {
  require counts_once(settled, software), cite_same_software(cited, settled)
  require every seen in software { seen.file.role == :software }
  claim counts_once(cited, software)
}
