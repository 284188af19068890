// Only a tag of 2015 can give an edition, so it speaks for the other files about its installation.
import ./catalog { Catalog }
import ./evidence { Evidence }
import ./pattern { Name }
import ./sifting { Sifted }
import ./version { Version }

// A name and a major version.
type Subject = (Name, Version)

fn subject_of(file: Evidence) -> Subject {
  (Name(file.name), Version.leading(file.version).shortened(1))
}

pub fn with_assumed_editions(take files: List<Evidence>, catalog: Catalog) -> List<Evidence> {
  // No file is lost, and each still says what it did.
  claim result.size == (old files).size
  claim every at, file in old files {
    result[at] == Evidence { ..file, assumed_edition: result[at].assumed_edition }
  }

  // Finding the tags that count takes time, and most computers don't need them.
  with_editions = Set.of(files.filter(file => file.edition != "").map(subject_of))
  if not files.any(file => file.source != :tag_of_2015 and with_editions.has(subject_of(file))) {
    return files
  }

  editions = agreed_editions(Sifted(files, catalog).counted())
  files.map(file => {
    if file.source != :tag_of_2015 and editions.get(subject_of(file)) is some(edition) {
      Evidence { ..file, assumed_edition: edition }
    } else {
      file
    }
  })
}

// Returns the edition of each subject whose tags of 2015 all give the same one.
fn agreed_editions(counted: [Evidence]) -> Map<Subject, Text> {
  var editions = Map<Subject, Text>()
  for subject, tags in counted.filter(file => file.source == :tag_of_2015).group_by(subject_of) {
    edition = tags[0].edition
    if tags.all(tag => Name(tag.edition) == Name(edition)) { editions[subject] = edition }
  }

  editions
}
