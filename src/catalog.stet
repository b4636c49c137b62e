// The firmware versions and their upgrades, as a graph. Versions and credentials go by their
// positions here, since one answer can take thousands of searches.
import ./records { Day }

pub data Version { product: Text, released_on: Day, is_bridge: Bool, trusts: Set<Size> }
pub data Upgrade { from: Size, to: Size, credential: Size }

pub type Catalog {
  pub readonly versions: List<Version>,
  pub readonly upgrades: List<Upgrade>,
  pub readonly incoming: List<List<Upgrade>>,  // The upgrades that lead to each version.
  replaced_on: List<Day?>,                     // The day of the next release after each version.
}
  claim @incoming.size == @versions.size and @replaced_on.size == @versions.size
  claim every upgrade in @upgrades {
    upgrade.from < @versions.size
      and upgrade.to < @versions.size
      and @incoming[upgrade.to].has(upgrade)
  }
  claim every to, into in @incoming {
    every upgrade in into { upgrade.to == to and @upgrades.has(upgrade) }
  }
  claim every at, version in @versions { is_next_release(@versions, version, @replaced_on[at]) }

pub fn Catalog.new(take versions: List<Version>, take upgrades: List<Upgrade>) -> Catalog {
  require every upgrade in upgrades { upgrade.from < versions.size and upgrade.to < versions.size }
  claim identical(result.versions, old versions) and result.upgrades == old upgrades

  var incoming = List.filled(versions.size, List<Upgrade>())
  for upgrade in upgrades { incoming[upgrade.to].push(upgrade) }

  replaced_on = versions.map(version => next_release(versions, version))
  Catalog { versions, upgrades, incoming, replaced_on }
}

pub spec fn replaces(later: Version, version: Version) -> Bool {
  later.product == version.product
    and not later.is_bridge
    and later.released_on > version.released_on
}

spec fn is_next_release(versions: [Version], version: Version, next: Day?) -> Bool {
  match next {
    none => every other in versions { not replaces(other, version) }
    some(day) => (any other in versions { replaces(other, version) and other.released_on == day })
      and (every other in versions {
        if replaces(other, version) { day <= other.released_on }
      })
  }
}

fn next_release(versions: [Version], version: Version) -> Day? {
  claim is_next_release(versions, version, result)

  var next: Day? = none
  for other in versions {
    if other.is_bridge or other.released_on <= version.released_on { continue }
    if next is some(day) and day <= other.released_on { continue }
    if other.product == version.product { next = other.released_on }
  }

  next
}

// Whether the version at this position is its product's latest release, bridges aside.
pub fn Catalog.is_current(self, at: Size, day: Int) -> Bool {
  require at < @versions.size
  claim result == is_latest_release(@versions, @versions[at], day)

  version = @versions[at]
  is_replaced = @replaced_on[at] is some(next) and next <= day
  not version.is_bridge and version.released_on <= day and not is_replaced
}

// Returns the position of the product's current firmware, if it has any yet.
pub fn Catalog.current_of(self, product: Str, day: Int) -> Size? {
  for at, version in @versions {
    if @is_current(at, day) and version.product == product { return at }
  }

  none
}

pub spec fn is_latest_release(versions: [Version], version: Version, day: Int) -> Bool {
  not version.is_bridge and version.released_on <= day and every other in versions {
    if replaces(other, version) { day < other.released_on }
  }
}

// The credential is trusted by a version of the same product, bridge or not, that's no older.
pub spec fn is_trusted_ahead(versions: [Version], version: Version, credential: Size) -> Bool {
  any other in versions {
    other.product == version.product
      and other.released_on >= version.released_on
      and other.trusts.has(credential)
  }
}

// Returns that for each version.
pub fn Catalog.trusted_ahead(self, credential: Size) -> List<Bool> {
  claim result.size == @versions.size
  claim every at, version in @versions {
    result[at] == is_trusted_ahead(@versions, version, credential)
  }

  trusting = @versions.filter(version => version.trusts.has(credential))
  @versions.map(version => trusting.any(other => {
    other.released_on >= version.released_on and other.product == version.product
  }))
}
