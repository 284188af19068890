// Sets aside the files that show no installation: outdated tags, then patches, and then superseded
// tags.
import ./catalog { Catalog }
import ./corrections { mark_corrected }
import ./evidence { Evidence }
import ./patches { Patches }
import ./supersedes_links { Replacements, without_superseded }
import ./superseding { find_replacements }

pub data Sifted {
  marked: List<Evidence>,  // These are all the files, with outdated tags marked.
  patches: Patches,
  kept: List<Evidence>,        // These are the marked files, less the patches.
  replacements: Replacements,  // Its positions are among the kept files.
  current: List<Evidence>,     // These are the kept files, less the superseded tags.
}

pub fn Sifted.new(files: [Evidence], catalog: Catalog) -> Sifted {
  marked = mark_corrected(files)
  patches = Patches(marked, catalog)
  kept = patches.removed_from(marked, catalog)
  replacements = find_replacements(kept, catalog)
  current = without_superseded(kept, replacements)
  Sifted { marked, patches, kept, replacements, current }
}

// Returns the files that show an installation.
pub fn Sifted.counted(self) -> List<Evidence> { @current.filter(file => file.role == :software) }
