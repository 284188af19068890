// A publisher corrects a tag by issuing another with the same tagId and a higher tagVersion. The
// correction replaces all that the old tag said, even whether it's software or a patch.
import ./evidence { Evidence }

pub spec fn is_corrected(file: Evidence, files: [Evidence]) -> Bool {
  any other in files { other.key == file.key and other.revision > file.revision }
}

pub fn mark_corrected(files: [Evidence]) -> List<Evidence> {
  claim result.size == files.size
  claim every at, file in files {
    result[at]
      == if is_corrected(file, files) { Evidence { ..file, role: :outdated } } else { file }
  }

  latest = latest_revisions(files)
  files.map(file => {
    if latest[file.key] > file.revision { Evidence { ..file, role: :outdated } } else { file }
  })
}

fn latest_revisions(files: [Evidence]) -> Map<Text, Int> {
  claim every file in files {
    result.get(file.key) is some(latest) and latest >= file.revision
  }

  claim every key, latest in result {
    any file in files { file.key == key and file.revision == latest }
  }

  var revisions = Map<Text, Int>()
  for file in files {
    edit known = revisions.get_or_insert(file.key, file.revision)
    known = max(known, file.revision)
  }

  revisions
}
