// A purchase, and what its terms allow.
import json { Json }
import time
import ./pattern { Name, Pattern }
import ./version { Release, Version }

pub type Quantity = Int where it >= 0, "can't be negative"

pub data License {
  id: Text,
  product: Text,
  quantity: Quantity,
  version: Version,  // This has no default, since a forgotten one would cover every version.
  downgrade_to: Version? = none,
  covers_components: Bool = false,  // If so, a gathered suite may use it too.
  also_covers: List<Text> = [],
  computers: List<Pattern>? = none,
  expires: time.Date? = none,  // This is the last day on which it can be used.
}

pub License is Json

pub fn License.oldest_version(self) -> read Version {
  if @downgrade_to is some(oldest) { oldest } else { @version }
}

pub fn License.has_expired(self, day: time.Date) -> Bool { @expires is some(last) and last < day }

pub fn License.allows_computer(self, computer: Name) -> Bool {
  if @computers is some(allowed) { allowed.any(pattern => pattern.matches(computer)) } else { true }
}

pub fn License.allows_release(self, release: Release) -> Bool {
  (@product == release.product or @also_covers.has(release.product))
    and @allows_version(release.version)
}

fn License.allows_version(self, version: Version) -> Bool {
  // Rights to older versions never reach a later major version, or one that nobody knows.
  claim if result and @version.parts.first() is some(bought) {
    version.parts.first() is some(installed) and installed <= bought
  }

  // Nor do they reach further back than was bought.
  claim if result and (@downgrade_to else @version).parts.first() is some(oldest) {
    version.parts.first() is some(installed) and installed >= oldest
  }

  // The purchaser does get what was bought, and the major versions between that and the oldest.
  claim if @downgrade_to is none and @version.parts.is_prefix_of(version.parts) { result }
  claim if @version.parts is [bought]
      and @downgrade_to is some(oldest)
      and version.parts.first() is some(installed)
      and installed <= bought {
    if oldest.parts.is_empty() or (oldest.parts is [major] and major <= installed) { result }
  }

  if version.is_any() { return @version.is_any() and @oldest_version().is_any() }
  version.compared_to(@version) <= 0 and version.compared_to(@oldest_version()) >= 0
}

// Whether this is the very release that was bought, so that covering it takes no further rights.
pub fn License.was_bought_for(self, release: Release) -> Bool {
  @product == release.product
    and not @version.is_any()
    and release.version.compared_to(@version) == 0
}
