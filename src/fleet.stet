// The stored records, in the form that searches use.
import error
import ./catalog { Catalog, Upgrade, Version }
import ./on_record
import ./paths { Goal, Search }
import ./records { Credential, Day, Firmware, Units, last_day }
import ./state { State, UpgradeKey }

// A batch, with its name and the position of the firmware that it shipped with.
pub data Shipment { name: Text, version: Size, units: Units, supported_through: Day }

pub data Fleet {
  catalog: Catalog,
  credentials: List<Credential>,
  is_withdrawn: List<Bool>,  // `State.is_withdrawn` for each credential. The others can be renewed.
  batches: List<Shipment>,
  credential_names: Names,
  version_names: Names,
}

pub fn Fleet.search(self, day: Day, goal: Goal = :current) -> Search {
  Search { catalog: @catalog, credentials: @credentials, day, goal }
}

// The credentials as they'd be from today on, if each were renewed as far as can be. Plans stay.
pub spec fn all_renewed(credentials: [Credential], is_withdrawn: [Bool]) -> [Credential] {
  claim result.size == credentials.size
  claim every at, it in credentials {
    result[at]
      == if is_withdrawn.get(at) == false { Credential { ..it, expires_on: last_day } } else { it }
  }

  range_list(0, credentials.size).map(at => if is_withdrawn.get(at) == false {
    Credential { ..credentials[at], expires_on: last_day }
  } else {
    credentials[at]
  })
}

pub fn with_renewals(credentials: [Credential], is_withdrawn: [Bool]) -> List<Credential> {
  claim result == all_renewed(credentials, is_withdrawn)

  var renewed = copy credentials
  for at in 0..renewed.size {
    if not is_withdrawn[at] { renewed[at].expires_on = last_day }
  }

  renewed
}

pub spec fn Fleet.renewed(self) -> Fleet {
  Fleet { ..self, credentials: all_renewed(@credentials, @is_withdrawn) }
}

// Every batch that has a path on a day of its support still has one with these credentials.
pub spec fn Fleet.keeps_paths(self, credentials: [Credential]) -> Bool {
  @keeps_paths_of(@credentials, credentials)
}

// The same, starting from other credentials than the fleet's own.
pub spec fn Fleet.keeps_paths_of(self, before: [Credential], after: [Credential]) -> Bool {
  every batch in @batches {
    every day: Day {
      was = Search { catalog: @catalog, credentials: before, day }
      if day <= batch.supported_through and was.has_path(batch.version) {
        Search { ..was, credentials: after }.has_path(batch.version)
      }
    }
  }
}

// The names of a table's rows, in order, for going between a name and a position.
pub type Names { pub readonly names: List<Text>, positions: Map<Text, Size> }
  claim every at, name in @names { @positions.get(name) == at }
  claim every name, at in @positions { at < @names.size and @names[at] == name }

fn Names.new(take names: List<Text>) -> Names {
  proved require every j in 0..names.size {
    every i in 0..j { names[i] != names[j] }
  }

  claim result.names == old names

  var positions = Map<Text, Size>()
  for at, name in names { positions[name] = at }
  Names { names, positions }
}

pub spec fn Names.is_at(self, name: Str, at: Int) -> Bool {
  0 <= at < @names.size and @names[at] == name
}

pub fn Names.name_at(self, at: Size) -> Text { @names[at] }

// This is for a name in a request's path, so it fails with 404.
pub fn Names.find(self, name: Str) -> Size {
  claim succeeds == @names.has(name)
  claim if succeeds { @is_at(name, result) }

  error.found(@positions.get(name))
}

// This is for a name in a stored row.
pub fn Names.position(self, name: Str) -> Size {
  claim @is_at(name, result)

  @positions.get(name) else panic("State.rules keeps every name that a record mentions")
}

pub fn Names.positions_of(self, names: [Text]) -> List<Size> {
  claim result.size == names.size and every i, name in names { @is_at(name, result[i]) }

  names.map(name => @position(name))
}

// The fleet has each stored record as it's stored, and nothing else.
pub spec fn Fleet.mirrors(self, state: State) -> Bool {
  @has_credentials_of(state)
    and @has_firmware_of(state)
    and @has_upgrades_of(state)
    and @has_batches_of(state)
}

spec fn Fleet.has_credentials_of(self, state: State) -> Bool {
  names = @credential_names.names
  names.size == @credentials.size
    and (every at, name in names { state.credentials.row(name) == @credentials[at] })
    and every name: Text {
      if state.credentials.row(name) is not none { names.has(name) }
    }
}

spec fn is_version(version: Version, row: Firmware, credential_names: Names) -> Bool {
  version.product == row.product
    and version.released_on == row.released_on
    and version.is_bridge == row.is_bridge
    and every at, credential in credential_names.names {
      version.trusts.has(at) == row.trusts.any(it => it == credential)
    }
}

spec fn Fleet.has_firmware_of(self, state: State) -> Bool {
  names = @version_names.names
  names.size == @catalog.versions.size
    and (every at, version in @catalog.versions {
      state.firmware.row(names[at]) is some(row) and is_version(version, row, @credential_names)
    })
    and every name: Text {
      if state.firmware.row(name) is not none { names.has(name) }
    }
}

pub spec fn Fleet.is_upgrade(self, upgrade: Upgrade, key: UpgradeKey) -> Bool {
  @version_names.is_at(key.0, upgrade.from)
    and @version_names.is_at(key.1, upgrade.to)
    and @credential_names.is_at(key.2, upgrade.credential)
}

spec fn Fleet.has_upgrades_of(self, state: State) -> Bool {
  rows = state.upgrades.entries()
  rows.size == @catalog.upgrades.size
    and every at, upgrade in @catalog.upgrades { @is_upgrade(upgrade, rows[at].0) }
}

spec fn Fleet.has_batches_of(self, state: State) -> Bool {
  rows = state.batches.entries()
  rows.size == @batches.size and every at, batch in @batches {
    (name, row) = rows[at]
    batch.name == name
      and @version_names.is_at(row.firmware, batch.version)
      and batch.units == row.units
      and batch.supported_through == row.supported_through
  }
}

fn version_of(firmware: Firmware, credential_names: Names) -> Version {
  claim is_version(result, firmware, credential_names)

  Version {
    product: firmware.product,
    released_on: firmware.released_on,
    is_bridge: firmware.is_bridge,
    trusts: Set.of(firmware.trusts.map(name => credential_names.position(name))),
  }
}

// The day only decides which credentials are withdrawn. Paths don't depend on it.
pub fn load(state: State, today: Day) -> Fleet {
  claim result.mirrors(state)
  claim result.is_withdrawn.size == result.credentials.size
  claim every at, name in result.credential_names.names {
    result.is_withdrawn[at] == on_record.is_withdrawn(state, name, today)
  }

  spec credential_rows = state.credentials.entries()
  spec firmware_rows = state.firmware.entries()
  spec upgrade_rows = state.upgrades.entries()

  credential_names = Names(state.credentials.all().keys())
  version_names = Names(state.firmware.all().keys())
  credentials = state.credentials.all().values()
  prove credential_names.names.size == credential_rows.size
  prove version_names.names.size == firmware_rows.size

  versions = state.firmware.all().values().map(firmware => version_of(firmware, credential_names))

  keys = state.upgrades.all().keys()
  prove keys.size == upgrade_rows.size
  prove every at, key in keys { key == upgrade_rows[at].0 }
  upgrades = keys.map(((from, to, credential)) => Upgrade {
    from: version_names.position(from),
    to: version_names.position(to),
    credential: credential_names.position(credential),
  })

  batches = state.batches.all().to_list().map(((name, batch)) => Shipment {
    name,
    version: version_names.position(batch.firmware),
    units: batch.units,
    supported_through: batch.supported_through,
  })

  is_withdrawn = credential_names.names.map(name => state.is_withdrawn(name, today))

  Fleet {
    catalog: Catalog(versions, upgrades),
    credentials,
    is_withdrawn,
    batches,
    credential_names,
    version_names,
  }
}
