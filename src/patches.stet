// Tells which of a computer's files are patches. Not all of them can say so.
import ./catalog { Catalog }
import ./evidence { Evidence }
import ./pattern { Name }
import ./version { Version }

pub type Patches {
  updaters: List<Text>,           // All that's inside these applications is part of a patch.
  tags: Map<Identity, Evidence>,  // These are of 2015, and a tag of 2009 may describe them too.
}

// The files come with outdated tags marked.
pub fn Patches.new(files: [Evidence], catalog: Catalog) -> Patches {
  // A patch that's tagged in both formats is a patch in both.
  claim every tag in files {
    every other in files {
      if tag.source == :tag_of_2015
          and tag.role == :patch
          and other.source == :tag_of_2009
          and identity_of(other) == identity_of(tag) {
        result.has(other, catalog)
      }
    }
  }

  updaters = files.filter(file => file.source == :application and is_patch_alone(file, catalog))
  keys_of_2009 = Set.of(files.filter(file => file.source == :tag_of_2009).map(file => file.key))

  // A tag that's only inside an updater may be a copy of the one that it installs.
  tags = files.filter(file => {
    file.source == :tag_of_2015 and keys_of_2009.has(file.key) and is_patch_alone(file, catalog)
  })

  Patches {
    updaters: updaters.map(file => file.key),
    tags: Map.of(tags, tag => (identity_of(tag), tag)),
  }
}

pub fn Patches.has(self, file: Evidence, catalog: Catalog) -> Bool {
  claim if file.role == :patch { result }

  is_patch_alone(file, catalog)
    or (file.role == :software and file.inside.any(key => @updaters.has(key)))
    or @tag_of_2015_for(file) is not none
}

pub fn Patches.removed_from(self, files: [Evidence], catalog: Catalog) -> List<Evidence> {
  files.filter(file => not @has(file, catalog))
}

// Returns the file that says what this one patches. A patch that has a tag in each format goes
// where the one of 2015 does.
pub fn Patches.speaker_for(self, file: read Evidence) -> read Evidence {
  @tag_of_2015_for(file) else file
}

// A tag that another speaks for has no say in what it belongs to.
pub fn Patches.without_overruled_links(self, file: Evidence) -> Evidence {
  if @tag_of_2015_for(file) is none { file } else { Evidence { ..file, belongs_to: [] } }
}

// If this is a patch's tag of 2009, returns the tag that shows it to be one.
fn Patches.tag_of_2015_for(self, file: Evidence) -> read Evidence? {
  if file.source == :tag_of_2009 { @tags.get(identity_of(file)) } else { none }
}

// Whether the file or the terms say that it's a patch, whatever else is on its computer.
fn is_patch_alone(file: Evidence, catalog: Catalog) -> Bool {
  file.role == :patch or (file.role == :software and catalog.recognize(file)?.is_patch == true)
}

// A tag's key, name and version.
type Identity = (Text, Name, Name)

// A tag of 2009 always has four numbers, so zeros at the end make no difference. Versions with no
// numbers are told apart by their text.
fn identity_of(tag: Evidence) -> Identity {
  var version = Version.leading(tag.version)
  while version.parts.size > 1 and version.parts.last() == 0 { _ = version.parts.pop() }
  (tag.key, Name(tag.name), Name(if version.is_any() { tag.version } else { "{version}" }))
}
