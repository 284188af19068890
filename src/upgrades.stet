// An upgrade may leave the old tag on the disk. The new tag then has a link that supersedes it.
import graph
import ./evidence { Evidence }

// Each superseded tag, with the positions of the files that finally replaced it.
pub type Replacements = Map<Evidence, List<Size>>

// `may_replace` is given the positions of a tag that counts, and of one that its links lead to.
pub fn follow_upgrades(files: [Evidence], may_replace: fn(Size, Size) -> Bool) -> Replacements {
  var replacements: Replacements = Map()
  var leading_to = Map<Text, Set<Size>>()  // These tags count, and their links lead to each key.
  for tag, step in newest_first(files) {
    var latest = leading_to.get(tag.key)?.keys() else []
    latest.retain(at => may_replace(at, step.at))
    if latest.is_empty() { latest.push(step.at) } else { replacements[tag] = latest }
    for key in step.older { leading_to.get_or_insert(key, Set()).extend(latest) }
  }

  replacements
}

pub fn without_superseded(
  take files: List<Evidence>,
  replacements: Replacements,
) -> List<Evidence> {
  files.retain(file => not replacements.has(file))
  files
}

// A tag's position, and those of its links that don't lead back to its own key.
type Step { at: Size, older: List<Text> }

// Returns the software, with each tag before all that it supersedes.
fn newest_first(files: [Evidence]) -> Map<Evidence, Step> {
  software = List.filled_by(files.size, at => Size(at)).filter(at => files[at].role == :software)
  levels = levels_of(software.map(at => files[at]))
  Map.of(software.sorted_by(at => -levels[files[at].key]), at => {
    tag = files[at]
    (tag, Step { at, older: tag.supersedes.filter(key => levels[key] < levels[tag.key]) })
  })
}

// Numbers the keys so that a link leads to a lower level, unless it's part of a circle.
fn levels_of(tags: [Evidence]) -> Map<Text, Int> {
  links: List<(Text, Text)> = tags.flat_map(tag => tag.supersedes.map(key => (tag.key, key)))
  var levels = Map<Text, Int>()
  for level, circle in graph.strongly_connected_components(tags.map(tag => tag.key), links) {
    for key in circle { levels[key] = level }
  }

  levels
}
