// The stored data, and the rules that every change to it has to pass.
part rules, proofs/state

import server/saved_state { Tx }
import server/store
import ./on_record
import ./records { Batch, Credential, Day, Firmware, Revocation, day_of }

// A revocation works out its report as it's saved, and these quotas keep that quick.
pub const max_credentials = 100
pub const max_firmware = 1_000
pub const max_upgrades = 5_000
pub const max_batches = 20_000

// The version that's installed, the one that replaces it, and the credential that it's served
// under.
pub type UpgradeKey = (Text, Text, Text)

// Apart from the upgrades, each table is keyed by name.
pub type State {
  pub credentials: store.Table<Text, Credential> = store.Table(),
  pub firmware: store.Table<Text, Firmware, store.InMemory, FirmwareIndexes> = store.Table(),
  pub upgrades: store.Table<UpgradeKey, (), store.InMemory, UpgradeIndexes> = store.Table(),
  pub batches: store.Table<Text, Batch, store.InMemory, BatchIndexes> = store.Table(),
  pub revocations: store.Table<Text, Revocation> = store.Table(),  // by credential

  // The verdicts on plans whose day has come, by credential. One that lapsed has its day.
  pub took_effect: store.Table<Text, ()> = store.Table(),
  pub lapsed: store.Table<Text, Day> = store.Table(),
  pub judges_plans: Bool = false,  // It's false until the first start of a release that does.
}

pub State is store.Tables

pub const database = saved_state.Database<State>.new()

pub data FirmwareIndexes { credential: store.Index<Text>, release: store.Index<(Text, Int)> }

FirmwareIndexes is store.Indexes<Text, Firmware> {
  fn add_keys(edit self, _name: Text, firmware: Firmware) {
    claim every name: Text {
      @credential.has(name) == (old @credential.has(name) or firmware.trusts.any(it => it == name))
    }

    for credential in firmware.trusts { @credential.add(credential) }

    // Two releases on one day would leave it unclear which is current.
    if not firmware.is_bridge {
      @release.add_unique((firmware.product, firmware.released_on))
    }
  }
}

pub data UpgradeIndexes { firmware: store.Index<Text>, credential: store.Index<Text> }

UpgradeIndexes is store.Indexes<UpgradeKey, ()> {
  fn add_keys(edit self, key: UpgradeKey, _row: ()) {
    (from, to, credential) = key
    @firmware.add(from)
    @firmware.add(to)
    @credential.add(credential)
  }
}

pub data BatchIndexes { firmware: store.Index<Text> }

BatchIndexes is store.Indexes<Text, Batch> {
  fn add_keys(edit self, _name: Text, batch: Batch) { @firmware.add(batch.firmware) }
}

pub fn State.mentions_credential(self, name: Str) -> Bool {
  @firmware.count_by(it => it.credential, name) > 0
    or @upgrades.count_by(it => it.credential, name) > 0
}

pub fn State.mentions_firmware(self, name: Str) -> Bool {
  @upgrades.count_by(it => it.firmware, name) > 0 or @batches.count_by(it => it.firmware, name) > 0
}

pub fn State.product_of(self, firmware: Str) -> Text? { @firmware.get(firmware)?.product }

// Whether the credential is retired or revoked for good, so that it can't be planned, renewed or
// removed. Setting the clock back doesn't undo that, though it can make the credential valid again.
pub fn State.is_withdrawn(self, name: Str, today: Day) -> Bool {
  claim result == on_record.is_withdrawn(self, name, today)

  if @took_effect.has(name) { return true }
  credential = @credentials.get(name) else return false
  credential.revoked_on is not none or credential.is_retired_or_revoked_on(today)
}

// The day of the credential's plan, if that has come and the plan has no verdict yet.
pub fn State.due_plan(self, name: Str, today: Day) -> Day? {
  credential = try @credentials.get(name)
  on = try credential.retired_on
  is_open = @judges_plans and credential.revoked_on is none and not @took_effect.has(name)
  if is_open and on <= today { on } else { none }
}

pub fn State.first_due_day(self, today: Day) -> Day? {
  claim every name: Text {
    if @due_plan(name, today) is some(on) { result is some(first) and first <= on }
  }

  claim if result is some(first) {
    any name: Text { @due_plan(name, today) == first }
  }

  var first: Day? = none
  for row in @credentials.all() {
    // Every request asks this, so it skips most rows without looking them up.
    on = row.value().retired_on else continue
    if on <= (first else today) and @due_plan(row.key(), today) is not none { first = on }
  }

  first
}

// Whether a plan would be judged on the same records in both. This has to compare the rows, since
// `all_changes` only sees one change's edits, and `other` was read before this change began.
pub fn State.has_records_of(self, other: State) -> Bool {
  @credentials.all().to_list() == other.credentials.all().to_list()
    and @firmware.all().to_list() == other.firmware.all().to_list()
    and @upgrades.all().keys() == other.upgrades.all().keys()
    and @batches.all().to_list() == other.batches.all().to_list()
}

pub State is saved_state.Stored {
  // Each rule is a function in rules.stet.
  fn rules(before: State, after: State, edit tx: Tx) {
    // A new table won't compile until it's listed here, so that it gets its rules.
    State {
      credentials: _,
      firmware: _,
      upgrades: _,
      batches: _,
      revocations: _,
      took_effect: _,
      lapsed: _,
      judges_plans: _,
    } = after

    guard_quotas(before, after, edit tx)
    if not guard_references(before, after, edit tx) { return }  // The fleet couldn't be loaded.
    guard_version_products(before, after, edit tx)
    guard_upgrade_products(before, after, edit tx)
    guard_batch_products(before, after, edit tx)

    today = day_of(tx.now)
    guard_history(before, after, today, edit tx)
    guard_final_retirements(before, after, edit tx)
    guard_due_plans(before, after, today, edit tx)
    guard_lapses(before, after, today, edit tx)
    guard_reports(before, after, edit tx)
    guard_new_plans(before, after, today, edit tx)

    // These are about the rows themselves, and never run. Their terms are in proofs/state.stet.
    if not tx.skips_proof {
      proved require if has_new_plan(before, after) { on_record.keeps_paths(before, after) }
      proved require if has_new_expiry(before, after) {
        on_record.has_same_past(before, after, today)
      }

      proved require if before.has_its_reports() { after.has_its_reports() }
      proved require if before.has_its_names() { after.has_its_names() }
      proved require if before.has_its_names() and before.keeps_products_apart() {
        after.keeps_products_apart()
      }
    }
  }
}
