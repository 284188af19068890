// Lists the ways in which a computer's files allow its suites to be counted.
import ./catalog { Catalog }
import ./cover { Searched }
import ./grouping { Scope, Way, ways_to_group }
import ./outlines { Outline }
import ./placement { Placement }
import ./version { Release }

// Choices multiply, so no more than this many ways are tried.
const max_ways = 2_000

// A way, and the releases that each of its paid installations could be.
pub data Counting { way: Way, needs: List<List<Release>> }

// The usual way is first, and those that differ least from it come next. Of ways with the same
// needs, only one is kept.
pub fn countings_of(
  outline: Outline,
  catalog: Catalog,
  most: Size = max_ways,
) -> Searched<List<Counting>> {
  usual = Placement(outline, [], catalog)
  usual_needs = usual.needs()
  var countings = Map.of_pairs([(usual_needs, Counting { way: [], needs: usual_needs })])

  // A way can change which hosts are trusted, and so which components have to be explained.
  var scopes: List<Scope> = [usual.scope]
  var done = 0, left = most, is_complete = true
  while done < scopes.size {
    ways = ways_to_group(outline.programs, scopes[done], catalog, left)
    for way in ways.found {
      placed = Placement(outline, way, catalog)
      scopes.push_unique(placed.scope)
      needs = placed.needs()
      _ = countings.get_or_insert(needs, Counting { way, needs })
    }

    if not ways.is_complete { is_complete = false }
    left -= ways.found.size
    done += 1
  }

  found = countings.values()
    .sorted_by(counting => counting.needs.count(need => not usual_needs.has(need)))
  Searched { found, is_complete }
}
