// The stored data, and the rules that every change to it has to pass.
import server/saved_state { Tx }
import server/store
import ./fleet
import ./on_record
import ./records { Batch, Credential, Day, Firmware, Revocation, day_of }
import ./together

// A revocation works out its report as it's saved, and these quotas keep that quick.
pub const max_credentials = 100
pub const max_firmware = 1_000
pub const max_upgrades = 5_000
pub const max_batches = 20_000

// The version that's installed, the one that replaces it, and the credential that it's served
// under.
pub type UpgradeKey = (Text, Text, Text)

// Apart from the upgrades, each table is keyed by name.
pub type State {
  pub credentials: store.Table<Text, Credential> = store.Table(),
  pub firmware: store.Table<Text, Firmware, store.InMemory, FirmwareIndexes> = store.Table(),
  pub upgrades: store.Table<UpgradeKey, (), store.InMemory, UpgradeIndexes> = store.Table(),
  pub batches: store.Table<Text, Batch, store.InMemory, BatchIndexes> = store.Table(),
  pub revocations: store.Table<Text, Revocation> = store.Table(),  // by credential

  // The verdicts on plans whose day has come, by credential. One that lapsed has its day.
  pub took_effect: store.Table<Text, ()> = store.Table(),
  pub lapsed: store.Table<Text, Day> = store.Table(),
  pub judges_plans: Bool = false,  // It's false until the first start of a release that does.
}

pub State is store.Tables

pub const database = saved_state.Database<State>.new()

pub data FirmwareIndexes { credential: store.Index<Text>, release: store.Index<(Text, Int)> }

FirmwareIndexes is store.Indexes<Text, Firmware> {
  fn add_keys(edit self, _name: Text, firmware: Firmware) {
    claim every name: Text {
      @credential.has(name) == (old @credential.has(name) or firmware.trusts.any(it => it == name))
    }

    for credential in firmware.trusts { @credential.add(credential) }

    // Two releases on one day would leave it unclear which is current.
    if not firmware.is_bridge {
      @release.add_unique((firmware.product, firmware.released_on))
    }
  }
}

pub data UpgradeIndexes { firmware: store.Index<Text>, credential: store.Index<Text> }

UpgradeIndexes is store.Indexes<UpgradeKey, ()> {
  fn add_keys(edit self, key: UpgradeKey, _row: ()) {
    (from, to, credential) = key
    @firmware.add(from)
    @firmware.add(to)
    @credential.add(credential)
  }
}

pub data BatchIndexes { firmware: store.Index<Text> }

BatchIndexes is store.Indexes<Text, Batch> {
  fn add_keys(edit self, _name: Text, batch: Batch) { @firmware.add(batch.firmware) }
}

pub fn State.mentions_credential(self, name: Str) -> Bool {
  @firmware.count_by(it => it.credential, name) > 0
    or @upgrades.count_by(it => it.credential, name) > 0
}

pub fn State.mentions_firmware(self, name: Str) -> Bool {
  @upgrades.count_by(it => it.firmware, name) > 0 or @batches.count_by(it => it.firmware, name) > 0
}

pub fn State.product_of(self, firmware: Str) -> Text? { @firmware.get(firmware)?.product }

// Whether the credential is retired or revoked for good, so that it can't be planned, renewed or
// removed. Setting the clock back doesn't undo that, though it can make the credential valid again.
pub fn State.is_withdrawn(self, name: Str, today: Day) -> Bool {
  claim result == on_record.is_withdrawn(self, name, today)

  if @took_effect.has(name) { return true }
  credential = @credentials.get(name) else return false
  credential.revoked_on is not none or credential.is_retired_or_revoked_on(today)
}

// The day of the credential's plan, if that has come and the plan has no verdict yet.
pub fn State.due_plan(self, name: Str, today: Day) -> Day? {
  credential = try @credentials.get(name)
  on = try credential.retired_on
  is_open = @judges_plans and credential.revoked_on is none and not @took_effect.has(name)
  if is_open and on <= today { on } else { none }
}

pub fn State.first_due_day(self, today: Day) -> Day? {
  claim every name: Text {
    if @due_plan(name, today) is some(on) { result is some(first) and first <= on }
  }

  claim if result is some(first) {
    any name: Text { @due_plan(name, today) == first }
  }

  var first: Day? = none
  for row in @credentials.all() {
    // Every request asks this, so it skips most rows without looking them up.
    on = row.value().retired_on else continue
    if on <= (first else today) and @due_plan(row.key(), today) is not none { first = on }
  }

  first
}

// Whether a plan would be judged on the same records in both.
pub fn State.has_records_of(self, other: State) -> Bool {
  @credentials.all_changes(other.credentials, (_, _, _) => false) and @has_devices_of(other)
}

fn State.has_devices_of(self, other: State) -> Bool {
  @firmware.all_changes(other.firmware, (_, _, _) => false)
    and @upgrades.all_changes(other.upgrades, (_, _, _) => false)
    and @batches.all_changes(other.batches, (_, _, _) => false)
}

pub State is saved_state.Stored {
  fn rules(before: State, after: State, edit tx: Tx) {
    // A new table won't compile until it's listed here.
    State {
      credentials,
      firmware,
      upgrades,
      batches,
      revocations,
      took_effect,
      lapsed,
      judges_plans,
    } = after

    // A table that's over its quota mustn't hold up a revocation, so this only stops growth.
    within_quotas = credentials.size() <= max(max_credentials, before.credentials.size())
      and firmware.size() <= max(max_firmware, before.firmware.size())
      and upgrades.size() <= max(max_upgrades, before.upgrades.size())
      and batches.size() <= max(max_batches, before.batches.size())

    tx.guard_rule(
      "the tables are within their quotas",
      within_quotas,
      message: "There are too many records of that kind.",
    )

    has_every_name = keeps_references(before, after)
    kept_names = tx.keeps_rule("every name that a record mentions exists", has_every_name)
    proved require kept_names
    if not has_every_name { return }  // The fleet couldn't be loaded.

    products_are_kept = firmware.all_changes(before.firmware, (_, was, now) => {
      was is none or now is none or was?.product == now?.product
    })

    kept_products = tx.keeps_rule("a version never moves to another product", products_are_kept)
    proved require kept_products

    upgrades_fit = upgrades.all_changes(before.upgrades, ((from, to, _), _, row) => {
      row is none or firmware.get(from)?.product == firmware.get(to)?.product
    })

    kept_upgrades = tx.keeps_rule("an upgrade stays within one product", upgrades_fit)
    proved require kept_upgrades

    batches_stay = batches.all_changes(before.batches, (_, was, now) => {
      earlier = was else return true
      later = now else return true
      before.product_of(earlier.firmware) == after.product_of(later.firmware)
    })

    kept_batches = tx.keeps_rule("a batch never moves to another product", batches_stay)
    proved require kept_batches

    today = day_of(tx.now)
    history_is_kept = credentials.all_changes(before.credentials, (name, was, now) => {
      keeps_history(was, now, before.is_withdrawn(name, today))
        or is_lapse(before, after, name, today)
        or is_renewal(before, after, name, today)
    })

    tx.guard_rule("a credential's past is never rewritten", history_is_kept)

    // This doesn't go by the clock, which may be set back.
    retirements_stay = (judges_plans or not before.judges_plans)
      and took_effect.all_old_rows(before.took_effect, _ => false)
      and credentials.all_changes(before.credentials, (name, was, now) => {
        not before.took_effect.has(name) or was?.retired_on == now?.retired_on
      })

    kept_retirements =
      tx.keeps_rule("a retirement that took effect is never undone", retirements_stay)
    proved require kept_retirements

    verdicts_come_first = before.first_due_day(today) is none
      or (after.has_devices_of(before)
        and credentials.all_changes(
          before.credentials,
          (name, _, _) => is_lapse(before, after, name, today),
        ))

    kept_order =
      tx.keeps_rule("no record changes while a plan awaits its verdict", verdicts_come_first)
    proved require kept_order

    lapses_are_current = credentials.all_changes(before.credentials, (name, was, _) => {
      was is none
        or not lapsed.has(name)
        or is_lapse(before, after, name, today)
        or is_renewal(before, after, name, today)
    })

    kept_lapses = tx.keeps_rule(
      "a lapse outlasts no change to its credential but a renewal",
      lapses_are_current,
    )
    proved require kept_lapses

    reports_are_kept = revocations.all_old_rows(before.revocations, _ => false)
      and credentials.all_changes(
        before.credentials,
        (name, _, now) => (now?.revoked_on is not none) == revocations.has(name),
      )

    tx.guard_rule("each revocation has a report, which never changes", reports_are_kept)

    plans_are_safe = new_plans(before, after)
      .all((on, names) => { today <= on and may_retire(before, after, names, on, today) })

    tx.guard_rule("a planned retirement strands no batch that's under support", plans_are_safe)

    if not tx.skips_proof {
      // The guard on plans loads and judges as the route does. This is about the rows themselves.
      proved require if has_new_plan(before, after) { on_record.keeps_paths(before, after) }
      proved require if has_new_expiry(before, after) {
        on_record.has_same_past(before, after, today)
      }

      proved require if before.has_its_reports() { history_is_kept }
      proved require if before.has_its_reports() { reports_are_kept }
      proved require if before.has_its_reports() { after.has_its_reports() }
      proved require if before.has_its_names() { after.has_its_names() }
      proved require if before.has_its_names() and before.keeps_products_apart() {
        after.keeps_products_apart()
      }
    }
  }
}

// These three hold of a new server, and every change is proved to keep them true.

spec fn State.has_its_reports(self) -> Bool {
  every name: Text {
    (@credentials.row(name)?.revoked_on is not none) == (@revocations.row(name) is not none)
  }
}

spec fn State.has_its_names(self) -> Bool {
  (every name: Text {
    if @firmware.row(name) is some(version) {
      every credential in version.trusts { @credentials.row(credential) is not none }
    }
  })
    and (every key: UpgradeKey {
      if @upgrades.row(key) is not none {
        @firmware.row(key.0) is not none
          and @firmware.row(key.1) is not none
          and @credentials.row(key.2) is not none
      }
    })
    and every name: Text {
      if @batches.row(name) is some(batch) { @firmware.row(batch.firmware) is not none }
    }
}

pub spec fn State.keeps_products_apart(self) -> Bool {
  every key: UpgradeKey {
    if @upgrades.row(key) is not none {
      @firmware.row(key.0)?.product == @firmware.row(key.1)?.product
    }
  }
}

pub proof fn new_state_is_sound() {
  claim State {}.has_its_reports() and State {}.has_its_names() and State {}.keeps_products_apart()
}

spec fn has_new_plan(before: State, after: State) -> Bool {
  any name: Text {
    after.credentials.row(name)?.retired_on is some(on)
      and before.credentials.row(name)?.retired_on != on
  }
}

spec fn has_new_expiry(before: State, after: State) -> Bool {
  any name: Text {
    before.credentials.row(name) is some(was)
      and after.credentials.row(name) is some(now)
      and now.expires_on != was.expires_on
  }
}

// The credentials whose plans are new or have moved, by their day.
fn new_plans(before: State, after: State) -> Map<Day, List<Text>> {
  var plans = Map<Day, List<Text>>()
  _ = after.credentials.all_changes(before.credentials, (name, was, now) => {
    if now?.retired_on is some(on) and was?.retired_on != on {
      plans.get_or_insert(on, []).push(name)
    }

    true
  })

  plans
}

fn may_retire(before: State, after: State, names: [Text], on: Day, today: Day) -> Bool {
  var loaded = fleet.load(after, today)
  group = loaded.credential_names.positions_of(names)

  // Until this change, a credential that it retires today could have been renewed.
  for i, at in group {
    loaded.is_withdrawn[at] = before.is_withdrawn(names[i], today)
  }

  together.first_needed(loaded, group, on, today) is none
}

// A credential can be revoked once, and a plan can change until it takes effect. Renewals and
// lapses aside, the rest is fixed.
fn keeps_history(before: Credential?, after: Credential?, was_withdrawn: Bool) -> Bool {
  was = before else return true
  now = after else return not was_withdrawn
  retired_on = if was_withdrawn { was.retired_on } else { now.retired_on }
  now == Credential { ..was, retired_on, revoked_on: was.revoked_on else now.revoked_on }
}

// A plan that was due has gone, and is listed as lapsed.
fn is_lapse(before: State, after: State, name: Str, today: Day) -> Bool {
  on = before.due_plan(name, today) else return false
  was = before.credentials.get(name) else return false
  after.credentials.get(name) == Credential { ..was, retired_on: none }
    and after.lapsed.get(name) == on
}

// A credential that isn't withdrawn has a later expiry, and keeps its plan or its lapse.
fn is_renewal(before: State, after: State, name: Str, today: Day) -> Bool {
  was = before.credentials.get(name) else return false
  now = after.credentials.get(name) else return false
  not before.is_withdrawn(name, today)
    and was.expires_on <= now.expires_on
    and today < now.expires_on
    and now == was.renewed(now.expires_on, today)
    and after.lapsed.get(name) == before.lapsed.get(name)
}

// A reference can be broken by saving the row that has it, or by removing the row that it names.
fn keeps_references(before: State, after: State) -> Bool {
  State { credentials, firmware, upgrades, batches, .. } = after

  trusts_exist = firmware.all_new_values(
    before.firmware,
    it => it.trusts,
    trusts => { trusts.all(name => credentials.has(name)) },
  )

  upgrade_parts_exist = upgrades.all_changes(before.upgrades, ((from, to, credential), _, row) => {
    row is none or (firmware.has(from) and firmware.has(to) and credentials.has(credential))
  })

  shipped_firmware_exists =
    batches.all_new_values(before.batches, it => it.firmware, name => firmware.has(name))

  credentials_stay = credentials.all_changes(before.credentials, (name, _, row) => {
    row is not none or not after.mentions_credential(name)
  })

  firmware_stays = firmware.all_changes(before.firmware, (name, _, row) => {
    row is not none or not after.mentions_firmware(name)
  })

  trusts_exist
    and upgrade_parts_exist
    and shipped_firmware_exists
    and credentials_stay
    and firmware_stays
}
