// These tests break each rule in `State.rules` on purpose. The routes never do, so nothing else
// would notice if a rule were weakened.
import system { FakeDisk }
import server/rules

const today = 100
const credential = Credential { endpoint: "example.com", valid_from: 0, expires_on: 900 }
const version = Firmware { product: "cam", released_on: 0, is_bridge: true, trusts: ["old"] }
const batch = Batch { firmware: "1.0", units: 1, supported_through: 500 }

fn sample() -> State {
  var state = State {}
  for name in ["old", "spare"] { state.credentials.insert(name, credential) }
  state.firmware.insert("1.0", Firmware { ..version, is_bridge: false })
  state.batches.insert("b", batch)
  state
}

fn allows(make_edit: fn(edit State), before: State = sample()) -> Bool {
  var after = copy before, tx = saved_state.fake_tx("ann", records.date_of(today).start_of_day())
  make_edit(edit after)
  saved_state.run_rules(before, after, edit tx)
  tx.broken_rule is none
}

test "each table can be filled to its quota, and no further" {
  extra = each(0, 1)
  fits = extra == 0
  expect fits
    == allows(state => for i in 2..100 + extra { state.credentials.put("c{i}", credential) })
  expect fits == allows(state => for i in 1..1_000 + extra { state.firmware.put("f{i}", version) })
  expect fits == allows(state => for i in 1..20_000 + extra { state.batches.put("b{i}", batch) })
  expect fits == allows(state => {
    for i in 0..100 { state.firmware.put("f{i}", version) }
    for i in 0..5_000 + extra { state.upgrades.put(("f{i / 100}", "f{i % 100}", "old"), ()) }
  })
}

test "every name that a record mentions exists" {
  expect allows(state => state.credentials.remove("spare"))
  expect not allows(state => state.credentials.remove("old"))
  expect not allows(state => state.firmware.put("2.0", Firmware { ..version, trusts: ["new"] }))
  expect not allows(state => state.firmware.remove("1.0"))
  expect not allows(state => state.batches.put("c", Batch { ..batch, firmware: "2.0" }))
  expect not allows(state => state.upgrades.put(("2.0", "1.0", "old"), ()))
  expect not allows(state => state.upgrades.put(("1.0", "2.0", "old"), ()))
  expect not allows(state => state.upgrades.put(("1.0", "1.0", "new"), ()))
}

test "a version never moves to another product, and an upgrade stays within one" {
  product = each("cam", "lock")
  other = Firmware { ..version, product, released_on: 1 }
  expect (product == "cam") == allows(state => state.firmware.put("1.0", other))

  var before = sample()
  before.firmware.insert("2.0", other)
  for key in [("1.0", "2.0", "old"), ("2.0", "1.0", "old")] {
    expect (product == "cam") == allows(state => state.upgrades.put(key, ()), before)
  }
}

test "a batch never moves to another product" {
  product = each("cam", "lock")
  var before = sample()
  before.firmware.insert("2.0", Firmware { ..version, product })
  moved = Batch { ..batch, firmware: "2.0" }
  expect (product == "cam") == allows(state => state.batches.put("b", moved), before)
  expect allows(state => state.batches.put("c", moved), before)
}

fn retire(edit state: State, name: Str, on: records.Day?) {
  state.credentials.put(name, Credential { ..credential, retired_on: on })
}

test "a retirement strands no supported batch, and isn't backdated" {
  expect allows(state => retire(edit state, "old", 501))
  expect not allows(state => retire(edit state, "old", 500))
  expect allows(state => retire(edit state, "spare", today))
  expect not allows(state => retire(edit state, "spare", today - 1))
}

test "a retirement ends no rescue, even if it takes effect at once" {
  var before = sample()
  renew(edit before, today - 5)
  before.firmware.put("1.0", Firmware { ..version, is_bridge: false, trusts: ["spare"] })
  on = each(today, 500, 501)
  expect (on == 501) == allows(state => {
    _ = state.credentials.update("spare", it => { it.retired_on = on })
    if on == today { state.took_effect.put("spare", ()) }
  }, before)
}

test "plans that are made in one change are judged together" {
  var before = sample()
  before.firmware.put("1.0", Firmware { ..version, is_bridge: false, trusts: ["old", "spare"] })
  (first, second) = (each(today, 500, 501), each(today, 500, 501))
  expect (first == 501 or second == 501) == allows(state => {
    retire(edit state, "old", first)
    retire(edit state, "spare", second)
  }, before)
}

test "a credential's facts are fixed, and so is a retirement that has taken effect" {
  expect not allows(state => state.credentials.put("spare", Credential {
    ..credential,
    expires_on: 899,
  }))

  on = each(today, today + 1)
  var before = sample()
  retire(edit before, "spare", on)
  expect (on > today) == allows(state => retire(edit state, "spare", none), before)
  expect (on > today) == allows(state => state.credentials.remove("spare"), before)
}

const revoked = Credential { ..credential, revoked_on: today }

fn revoke(edit state: State, by: Str) {
  state.credentials.put("spare", revoked)
  state.revocations.put("spare", Revocation { at: Moment.epoch(), by, lost: [] })
}

test "a revocation has a report, and neither is ever undone" {
  expect allows(state => revoke(edit state, "ann"))
  expect not allows(state => state.credentials.put("spare", revoked))

  var before = sample()
  revoke(edit before, "ann")
  expect not allows(state => revoke(edit state, "bo"), before)
  expect not allows(state => state.revocations.remove("spare"), before)
  expect not allows(state => state.credentials.remove("spare"), before)
  expect not allows(
    state => state.credentials.put("spare", Credential { ..revoked, revoked_on: today + 1 }),
    before,
  )
}

// `spare` has a plan for this day, with no verdict yet.
fn with_plan(on: records.Day) -> State {
  var state = State { ..sample(), judges_plans: true }
  retire(edit state, "spare", on)
  state
}

fn lapse(edit state: State) {
  retire(edit state, "spare", none)
  state.lapsed.put("spare", today)
}

test "a plan that's due gets its verdict before any record changes" {
  expect allows(lapse, with_plan(today))
  expect allows(state => state.took_effect.put("spare", ()), with_plan(today))
  expect not allows(state => retire(edit state, "spare", none), with_plan(today))

  on = each(today, today + 1)
  before = with_plan(on)
  expect (on > today) == allows(state => state.batches.remove("b"), before)
  expect (on > today) == allows(state => state.firmware.put("2.0", version), before)
  expect (on > today) == allows(state => state.upgrades.put(("1.0", "1.0", "old"), ()), before)
  expect (on > today) == allows(state => retire(edit state, "old", 501), before)
}

test "a retirement that took effect stays, whatever the clock says" {
  var before = with_plan(each(today, today + 1))
  before.took_effect.put("spare", ())
  expect not allows(lapse, before)
  expect not allows(state => retire(edit state, "spare", none), before)
  expect not allows(state => state.credentials.remove("spare"), before)
  expect not allows(state => state.took_effect.remove("spare"), before)
  expect not allows(state => state.judges_plans = false, before)
}

test "a lapse outlasts no change to its credential but a renewal" {
  var before = with_plan(today)
  lapse(edit before)
  expect not allows(state => retire(edit state, "spare", today + 1), before)
  expect not allows(state => revoke(edit state, "ann"), before)
  expect not allows(state => state.credentials.remove("spare"), before)
  expect allows(state => renew(edit state, 901), before)
}

fn renew(edit state: State, expires_on: Day, outages: List<records.Outage> = []) {
  _ = state.credentials.update("spare", it => { it = Credential { ..it, expires_on, outages } })
}

test "a renewal covers no earlier day, and no credential that's retired or revoked" {
  var expired = sample()
  renew(edit expired, today - 5)
  outage = records.Outage { from: today - 5, through: today - 1 }
  expect allows(state => renew(edit state, today + 1, [outage]), expired)
  expect not allows(state => renew(edit state, today, [outage]), expired)
  expect not allows(state => renew(edit state, today + 1), expired)

  renew(edit expired, 900, [outage])
  expect not allows(state => renew(edit state, 901), expired)
  expect not allows(state => renew(edit state, 900, [outage]))

  var before = with_plan(today + 1)
  expect allows(state => renew(edit state, 901), before)
  match each(0..3) {
    0 => before = with_plan(today)
    1 => before.took_effect.put("spare", ())
    else => revoke(edit before, "ann")
  }

  expect not allows(state => renew(edit state, 901), before)
}

// The clerk judges a state that it read earlier, and asks this before it saves the verdicts.
test "a state that was read earlier has the same records only until one changes"
    with Fs, Disk, FileInfo, FileControl = FakeDisk.new() {
  with saved_state.Store = database.open_in("data") {
    database.change(rules.no_caller(), (state, _) => {
      state.credentials.put("old", credential)
      state.firmware.put("1.0", version)
      state.batches.put("b", batch)
    })

    (judged, table) = (database.state(), each(0..5))
    database.change(rules.no_caller(), (state, _) => match table {
      0 => state.judges_plans = true
      1 => state.credentials.put("spare", credential)
      2 => state.firmware.put("1.0", Firmware { ..version, trusts: [] })
      3 => state.upgrades.put(("1.0", "1.0", "old"), ())
      else => state.batches.put("b", Batch { ..batch, supported_through: 501 })
    })

    is_same = database.change(rules.no_caller(), (state, _) => state.has_records_of(judged))
    expect is_same == (table == 0)
  }
}
