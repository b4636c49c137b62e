import ./catalog { Upgrade, Version }

fn credential(valid_from: Day, expires_on: Day) -> Credential {
  Credential { endpoint: "example.com", valid_from, expires_on }
}

// Version 0 can get to version 1 under either credential. This retires credential 0 on day 100, and
// returns what that does to a batch of version 0, given the days on which credential 1 is valid.
fn impact_if_other_is_valid(from: Day, expiry: Day) -> (Day?, Day?) {
  first = Version { product: "cam", released_on: 0, is_bridge: false, trusts: Set.of([0, 1]) }
  catalog = Catalog(
    [first, Version { ..first, released_on: 10, trusts: Set.of([2]) }],
    [Upgrade { from: 0, to: 1, credential: 0 }, Upgrade { from: 0, to: 1, credential: 1 }],
  )

  before = [credential(0, 500), credential(from, expiry), credential(0, 400)]
  after = [Credential { ..before[0], retired_on: 100 }, before[1], before[2]]
  batch = Shipment { name: "b", version: 0, units: 1, supported_through: 300 }
  impact = Ending {
    catalog,
    credential: 0,
    before,
    after,
    unplanned: before,
    is_withdrawn: [true, true, true],
  }.impact([batch], 100)

  (impact.stranded.first()?.day, impact.at_risk.first()?.day)
}

test "a batch is stranded from the first day that has no other way, however far off" {
  expect impact_if_other_is_valid(100, 400).0 is none
  expect impact_if_other_is_valid(101, 400).0 == 100
  expect impact_if_other_is_valid(0, 399).0 == 399
}

test "a batch is at risk from the day that its current firmware can't connect anyway" {
  expect impact_if_other_is_valid(0, last_day) == (none, 400)
}

test "the last day is that of the calendar" {
  expect records.date_of(last_day).text() == "9999-12-31"
}
