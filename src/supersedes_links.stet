// An upgrade may leave the old tag on the disk. The new tag then has a link that supersedes it.
// This module only follows such links through their chains and circles, and knows nothing of the
// terms.
import graph
import ./evidence { Evidence }
import ./positions { positions_below }

// Each superseded tag, with the positions of the files that finally replaced it.
pub type Replacements = Map<Evidence, List<Size>>

// A tag is superseded only if software with another id says so, and something is left in its place.
pub spec fn are_justified(replacements: Replacements, files: [Evidence]) -> Bool {
  every tag, latest in replacements {
    files.has(tag)
      and tag.role == :software
      and is_linked_to(tag.key, files)
      and latest.size > 0
      and every at in latest { still_counts(at, replacements, files) }
  }
}

pub spec fn still_counts(at: Size, replacements: Replacements, files: [Evidence]) -> Bool {
  at < files.size and files[at].role == :software and not replacements.has(files[at])
}

pub spec fn is_linked_to(key: Text, files: [Evidence]) -> Bool {
  any newer in files {
    newer.role == :software and newer.key != key and newer.supersedes.has(key)
  }
}

// `may_replace` is given the positions of a tag that counts, and of one that its links lead to.
pub fn follow_supersedes_links(
  files: [Evidence],
  may_replace: fn(Size, Size) -> Bool,
) -> Replacements {
  claim are_justified(result, files)

  var replacements: Replacements = Map()
  var leading_to = Map<Text, Set<Size>>()  // These tags count, and their links lead to each key.
  steps = newest_first(files)
  for tag, step in steps {
    invariant every gone, newer in replacements {
      not _rest.has(gone) and every at in newer { at < files.size and not _rest.has(files[at]) }
    }

    invariant are_justified(replacements, files)
    invariant every key, newer in leading_to {
      is_linked_to(key, files) and every at in newer {
        still_counts(at, replacements, files) and not _rest.has(files[at])
      }
    }

    leading: List<Size> = leading_to.get(tag.key)?.keys() else []
    prove every at in leading { still_counts(at, replacements, files) and files[at] != tag }
    var latest = leading.filter(at => may_replace(at, step.at))
    prove every at in latest { leading.has(at) }
    prove every at in latest { still_counts(at, replacements, files) and files[at] != tag }
    if latest.is_empty() { latest.push(step.at) } else { replacements[tag] = latest }
    add_to_each(edit leading_to, step.older, latest)
  }

  replacements
}

fn add_to_each(edit sets: Map<Text, Set<Size>>, keys: [Text], added: [Size]) {
  claim every key, set in sets {
    (keys.has(key) or (old sets).has(key)) and every at in set {
      added.has(at) or ((old sets).get(key) is some(before) and before.has(at))
    }
  }

  for key in keys { sets.get_or_insert(key, Set()).extend(added) }
}

pub fn without_superseded(
  take files: List<Evidence>,
  replacements: Replacements,
) -> List<Evidence> {
  files.retain(file => not replacements.has(file))
  files
}

// A tag's position, and those of its links that don't lead back to its own key.
type Step { at: Size, older: List<Text> }

// Returns the software, with each tag before all that it supersedes.
fn newest_first(files: [Evidence]) -> Map<Evidence, Step> {
  claim every tag, step in result {
    step.at < files.size
      and files[step.at] == tag
      and tag.role == :software
      and every key in step.older { key != tag.key and tag.supersedes.has(key) }
  }

  software = positions_below(files.size).filter(at => files[at].role == :software)
  levels = levels_of(software.map(at => files[at]))
  Map.of(software.sorted_by(at => -levels[files[at].key]), at => {
    tag = files[at]
    (tag, Step { at, older: tag.supersedes.filter(key => levels[key] < levels[tag.key]) })
  })
}

// Numbers the keys so that a link leads to a lower level, unless it's part of a circle.
fn levels_of(tags: [Evidence]) -> Map<Text, Int> {
  links: List<(Text, Text)> = tags.flat_map(tag => tag.supersedes.map(key => (tag.key, key)))
  var levels = Map<Text, Int>()
  for level, circle in graph.strongly_connected_components(tags.map(tag => tag.key), links) {
    for key in circle { levels[key] = level }
  }

  levels
}
