// The rules that `State.rules` tests, in its order. They run after every change, so they go through
// `all_changes` and its like, which visit only the rows that the change edited. Those with a
// `proved require` are also proved of every route.
part of state

import ./fleet
import ./together

// A table that's over its quota mustn't hold up a revocation, so this only stops growth.
fn guard_quotas(before: State, after: State, edit tx: Tx) {
  holds = after.credentials.size() <= max(max_credentials, before.credentials.size())
    and after.firmware.size() <= max(max_firmware, before.firmware.size())
    and after.upgrades.size() <= max(max_upgrades, before.upgrades.size())
    and after.batches.size() <= max(max_batches, before.batches.size())

  tx.guard_rule(
    "the tables are within their quotas",
    holds,
    message: "There are too many records of that kind.",
  )
}

// Returns whether the rule holds.
fn guard_references(before: State, after: State, edit tx: Tx) -> Bool {
  holds = keeps_references(before, after)
  kept = tx.keeps_rule("every name that a record mentions exists", holds)
  proved require kept
  holds
}

// A reference can be broken by saving the row that has it, or by removing the row that it names.
fn keeps_references(before: State, after: State) -> Bool {
  State { credentials, firmware, upgrades, batches, .. } = after

  trusts_exist = firmware.all_new_values(
    before.firmware,
    it => it.trusts,
    trusts => { trusts.all(name => credentials.has(name)) },
  )

  upgrade_parts_exist = upgrades.all_changes(before.upgrades, ((from, to, credential), _, row) => {
    row is none or (firmware.has(from) and firmware.has(to) and credentials.has(credential))
  })

  shipped_firmware_exists =
    batches.all_new_values(before.batches, it => it.firmware, name => firmware.has(name))

  credentials_stay = credentials.all_changes(before.credentials, (name, _, row) => {
    row is not none or not after.mentions_credential(name)
  })

  firmware_stays = firmware.all_changes(before.firmware, (name, _, row) => {
    row is not none or not after.mentions_firmware(name)
  })

  trusts_exist
    and upgrade_parts_exist
    and shipped_firmware_exists
    and credentials_stay
    and firmware_stays
}

fn guard_version_products(before: State, after: State, edit tx: Tx) {
  holds = after.firmware.all_changes(before.firmware, (_, was, now) => {
    was is none or now is none or was?.product == now?.product
  })

  kept = tx.keeps_rule("a version never moves to another product", holds)
  proved require kept
}

fn guard_upgrade_products(before: State, after: State, edit tx: Tx) {
  holds = after.upgrades.all_changes(before.upgrades, ((from, to, _), _, row) => {
    row is none or after.product_of(from) == after.product_of(to)
  })

  kept = tx.keeps_rule("an upgrade stays within one product", holds)
  proved require kept
}

fn guard_batch_products(before: State, after: State, edit tx: Tx) {
  holds = after.batches.all_changes(before.batches, (_, was, now) => {
    earlier = was else return true
    later = now else return true
    before.product_of(earlier.firmware) == after.product_of(later.firmware)
  })

  kept = tx.keeps_rule("a batch never moves to another product", holds)
  proved require kept
}

fn guard_history(before: State, after: State, today: Day, edit tx: Tx) {
  holds = after.credentials.all_changes(before.credentials, (name, was, now) => {
    is_ordinary_edit(was, now, before.is_withdrawn(name, today))
      or is_lapse(before, after, name, today)
      or is_renewal(before, after, name, today)
  })

  tx.guard_rule("a credential's past is never rewritten", holds)
  if not tx.skips_proof {
    proved require if before.has_its_reports() { holds }
  }
}

// A credential can be revoked once, and a plan can change until it takes effect. Renewals and
// lapses aside, the rest is fixed.
fn is_ordinary_edit(before: Credential?, after: Credential?, was_withdrawn: Bool) -> Bool {
  was = before else return true
  now = after else return not was_withdrawn
  retired_on = if was_withdrawn { was.retired_on } else { now.retired_on }
  now == Credential { ..was, retired_on, revoked_on: was.revoked_on else now.revoked_on }
}

// A plan that was due has gone, and is listed as lapsed.
fn is_lapse(before: State, after: State, name: Str, today: Day) -> Bool {
  on = before.due_plan(name, today) else return false
  was = before.credentials.get(name) else return false
  after.credentials.get(name) == Credential { ..was, retired_on: none }
    and after.lapsed.get(name) == on
}

// A credential that isn't withdrawn has a later expiry, and keeps its plan or its lapse.
fn is_renewal(before: State, after: State, name: Str, today: Day) -> Bool {
  was = before.credentials.get(name) else return false
  now = after.credentials.get(name) else return false
  not before.is_withdrawn(name, today)
    and was.expires_on <= now.expires_on
    and today < now.expires_on
    and now == was.renewed(now.expires_on, today)
    and after.lapsed.get(name) == before.lapsed.get(name)
}

// This doesn't go by the clock, which may be set back.
fn guard_final_retirements(before: State, after: State, edit tx: Tx) {
  holds = (after.judges_plans or not before.judges_plans)
    and after.took_effect.all_old_rows(before.took_effect, _ => false)
    and after.credentials.all_changes(before.credentials, (name, was, now) => {
      not before.took_effect.has(name) or was?.retired_on == now?.retired_on
    })

  kept = tx.keeps_rule("a retirement that took effect is never undone", holds)
  proved require kept
}

fn guard_due_plans(before: State, after: State, today: Day, edit tx: Tx) {
  holds = before.first_due_day(today) is none
    or (keeps_devices(before, after)
      and after.credentials.all_changes(
        before.credentials,
        (name, _, _) => is_lapse(before, after, name, today),
      ))

  kept = tx.keeps_rule("no record changes while a plan awaits its verdict", holds)
  proved require kept
}

// No edit passes a test that's always false, so this says that these tables have no edits.
fn keeps_devices(before: State, after: State) -> Bool {
  after.firmware.all_changes(before.firmware, (_, _, _) => false)
    and after.upgrades.all_changes(before.upgrades, (_, _, _) => false)
    and after.batches.all_changes(before.batches, (_, _, _) => false)
}

fn guard_lapses(before: State, after: State, today: Day, edit tx: Tx) {
  holds = after.credentials.all_changes(before.credentials, (name, was, _) => {
    was is none
      or not after.lapsed.has(name)
      or is_lapse(before, after, name, today)
      or is_renewal(before, after, name, today)
  })

  kept = tx.keeps_rule("a lapse outlasts no change to its credential but a renewal", holds)
  proved require kept
}

fn guard_reports(before: State, after: State, edit tx: Tx) {
  holds = after.revocations.all_old_rows(before.revocations, _ => false)
    and after.credentials.all_changes(before.credentials, (name, _, now) => {
      (now?.revoked_on is not none) == after.revocations.has(name)
    })

  tx.guard_rule("each revocation has a report, which never changes", holds)
  if not tx.skips_proof {
    proved require if before.has_its_reports() { holds }
  }
}

// This loads and judges as the routes do, so `State.rules` also claims it of the rows themselves.
fn guard_new_plans(before: State, after: State, today: Day, edit tx: Tx) {
  holds = new_plans(before, after)
    .all((on, names) => today <= on and may_retire(before, after, names, on, today))

  tx.guard_rule("a planned retirement strands no batch that's under support", holds)
}

// The credentials whose plans are new or have moved, by their day.
fn new_plans(before: State, after: State) -> Map<Day, List<Text>> {
  var plans = Map<Day, List<Text>>()

  // A table has no other way to list a change's edits, and a loop over all of the credentials would
  // slow every write. The test is always true, so each edit is visited once.
  _ = after.credentials.all_changes(before.credentials, (name, was, now) => {
    if now?.retired_on is some(on) and was?.retired_on != on {
      plans.get_or_insert(on, []).push(name)
    }

    true
  })

  plans
}

fn may_retire(before: State, after: State, names: [Text], on: Day, today: Day) -> Bool {
  var loaded = fleet.load(after, today)
  group = loaded.credential_names.positions_of(names)

  // Until this change, a credential that it retires today could have been renewed.
  for i, at in group {
    loaded.is_withdrawn[at] = before.is_withdrawn(names[i], today)
  }

  together.first_needed(loaded, group, on, today) is none
}
