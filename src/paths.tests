import ./catalog { Version }
import ./days
import ./records { Outage }

// Credential 0 is valid on days 0 to 99, and credential 1 on days 50 to 199.
const credentials: List<Credential> = [
  Credential { endpoint: "old.example.com", valid_from: 0, expires_on: 100 },
  Credential { endpoint: "new.example.com", valid_from: 50, expires_on: 200 },
]

fn version(released_on: Day, trusts: [Size], is_bridge: Bool = false) -> Version {
  Version { product: "cam", released_on, is_bridge, trusts: Set.of(trusts) }
}

fn upgrade(from: Size, to: Size, credential: Size) -> Upgrade { Upgrade { from, to, credential } }

// The versions that a device installs on its way from version 0.
fn installs(catalog: Catalog, day: Day, goal: Goal = :current) -> List<Size>? {
  path = try Search { catalog, credentials, day, goal }.find_path(0)
  path.steps.map(step => step.to)
}

test "a path follows the releases and the credentials of its day" {
  catalog = Catalog(
    [version(0, [0]), version(10, [0, 1]), version(40, [1])],
    [upgrade(0, 1, 0), upgrade(1, 2, 1)],
  )

  expect installs(catalog, -1) is none
  expect installs(catalog, 9) == []
  expect installs(catalog, 10) == [1] and installs(catalog, 39) == [1]
  expect installs(catalog, 40) is none and installs(catalog, 49) is none
  expect installs(catalog, 50) == [1, 2] and installs(catalog, 99) == [1, 2]
  expect installs(catalog, 100) is none
}

test "an upgrade under a credential that the installed firmware doesn't trust is never used" {
  expect installs(Catalog([version(0, [0]), version(10, [1])], [upgrade(0, 1, 1)]), 60) is none
}

test "a bridge is a step once it's released, and never the end" {
  catalog = Catalog(
    [version(0, [0]), version(10, [1]), version(70, [1], is_bridge: true)],
    [upgrade(0, 2, 0), upgrade(2, 1, 1)],
  )

  expect installs(catalog, 69) is none and installs(catalog, 70) == [2, 1]
}

test "the path is a shortest one, even if upgrades go in circles" {
  catalog = Catalog(
    List.filled_by(5, at => version(at, [0])),
    [(0, 1), (1, 0), (1, 2), (2, 4), (0, 3), (3, 0), (3, 4), (4, 0)].map(
      ((a, b)) => upgrade(a, b, 0)
    ),
  )

  expect installs(catalog, 60) == [3, 4]
}

test "a device with no path to current firmware may still get to use a credential" {
  catalog = Catalog([version(0, [0]), version(10, [1]), version(20, [1])], [upgrade(0, 1, 0)])
  expect installs(catalog, 60) is none
  expect installs(catalog, 60, :using(0)) == [] and installs(catalog, 60, :using(1)) == [1]
  expect installs(catalog, 49, :using(1)) is none and installs(catalog, 100, :using(1)) is none
}

test "a credential gives no path during an outage, and a search holds only up to its edges" {
  catalog = Catalog([version(0, [0])], [])
  outages: List<Outage> = [Outage { from: 10, through: 19 }, Outage { from: 30, through: 30 }]
  renewed = [Credential { ..credentials[0], outages }]
  for (first, last, has_path) in [(0, 9, true), (10, 19, false), (20, 29, true), (30, 30, false)] {
    for day in first..=last {
      search = Search { catalog, credentials: renewed, day }
      expect (search.find_path(0) is not none) == has_path and days.holds_through(search) == last
    }
  }
}
