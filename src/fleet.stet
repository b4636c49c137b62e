// The stored records, in the form that searches use.
import error
import ./catalog { Catalog, Upgrade, Version }
import ./paths { Goal, Search }
import ./records { Credential, Day, Units }
import ./state { State }

// A batch, with its name and the position of the firmware that it shipped with.
pub data Shipment { name: Text, version: Size, units: Units, supported_through: Day }

pub data Fleet {
  catalog: Catalog,
  credentials: List<Credential>,
  batches: List<Shipment>,
  credential_names: Names,
  version_names: Names,
}

pub fn Fleet.search(self, day: Day, goal: Goal = :current) -> Search {
  Search { catalog: @catalog, credentials: @credentials, day, goal }
}

// Every batch that has a path on a day of its support still has one with these credentials.
pub spec fn Fleet.keeps_paths(self, credentials: [Credential]) -> Bool {
  every batch in @batches {
    every day: Day {
      now = Search { catalog: @catalog, credentials: @credentials, day }
      if day <= batch.supported_through and now.has_path(batch.version) {
        Search { ..now, credentials }.has_path(batch.version)
      }
    }
  }
}

// The names of a table's rows, in order, for going between a name and a position.
pub type Names { names: List<Text>, positions: Map<Text, Size> }

fn Names.new(take names: List<Text>) -> Names {
  var positions = Map<Text, Size>()
  for at, name in names { positions[name] = at }
  Names { names, positions }
}

pub fn Names.name_at(self, at: Size) -> Text { @names[at] }

// This is for a name in a request's path, so it fails with 404.
pub fn Names.find(self, name: Str) -> Size { error.found(@positions.get(name)) }

// This is for a name in a stored row.
pub fn Names.position(self, name: Str) -> Size {
  @positions.get(name) else panic("State.rules keeps every name that a record mentions")
}

pub fn load(state: State) -> Fleet {
  credential_names = Names(state.credentials.all().keys())
  version_names = Names(state.firmware.all().keys())

  versions = state.firmware.all().values().map(firmware => Version {
    product: firmware.product,
    released_on: firmware.released_on,
    is_bridge: firmware.is_bridge,
    trusts: Set.of(firmware.trusts.map(name => credential_names.position(name))),
  })

  upgrades = state.upgrades.all().keys().map(((from, to, credential)) => Upgrade {
    from: version_names.position(from),
    to: version_names.position(to),
    credential: credential_names.position(credential),
  })

  batches = state.batches.all().to_list().map(((name, batch)) => Shipment {
    name,
    version: version_names.position(batch.firmware),
    units: batch.units,
    supported_through: batch.supported_through,
  })

  Fleet {
    catalog: Catalog(versions, upgrades),
    credentials: state.credentials.all().values(),
    batches,
    credential_names,
    version_names,
  }
}
