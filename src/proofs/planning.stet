// Why a safe plan stays safe whatever becomes of the others, and why they're safe together.
part of planning

import ../fleet { Shipment }
import ../paths { Search, is_valid }

// If a safe plan leaves a supported batch with no path, the batch couldn't have used the credential
// even with no plans at all.
proof fn safe_plan_is_unused(
  fleet: Fleet,
  at: Size,
  on: Day,
  today: Day,
  batch: Shipment,
  day: Day,
) {
  require may_retire(fleet, at, on, today), at < fleet.credentials.size
  require fleet.batches.has(batch), on <= day <= batch.supported_through

  spec ending = retirement(fleet, at, on, today)
  spec before = Search { catalog: fleet.catalog, credentials: ending.before, day }
  claim Search { ..before, credentials: ending.after }.has_path(batch.version)
    or not Search { ..before, credentials: ending.unplanned }.might_need(batch.version, at)
}

// The same, for a plan that's pending.
pub proof fn pending_plan_is_unused(fleet: Fleet, today: Day, batch: Shipment, day: Day, at: Size) {
  require plans_are_safe(fleet, today), fleet.batches.has(batch), day <= batch.supported_through
  require at < fleet.credentials.size,
    fleet.credentials[at].pending_plan(today) is some(on) and on <= day
  require not fleet.search(day).has_path(batch.version)
  claim not Search {
    catalog: fleet.catalog,
    credentials: unplanned(fleet.credentials, today),
    day,
  }.might_need(batch.version, at)

  on = fleet.credentials[at].pending_plan(today) else return
  safe_plan_is_unused(fleet, at, on, today, batch, day)
}

pub proof fn safe_plans_keep_path(fleet: Fleet, today: Day, batch: Shipment, day: Day) {
  require plans_are_safe(fleet, today), fleet.batches.has(batch), day <= batch.supported_through

  spec lifted = Search {
    catalog: fleet.catalog,
    credentials: unplanned(fleet.credentials, today),
    day,
  }

  require lifted.has_path(batch.version)

  claim fleet.search(day).has_path(batch.version)

  if not fleet.search(day).has_path(batch.version) {
    prove every at, credential in fleet.credentials {
      if Search { ..lifted, goal: :using(at) }.has_path(batch.version) { is_valid(credential, day) }
    } by {
      if not is_valid(credential, day) { pending_plan_is_unused(fleet, today, batch, day, at) }
    }

    paths.unused_credentials_can_go(lifted, fleet.credentials, batch.version)
  }
}

pub proof fn safe_plans_keep_paths(fleet: Fleet, today: Day) {
  claim if plans_are_safe(fleet, today) {
    fleet.keeps_paths_of(unplanned(fleet.credentials, today), fleet.credentials)
  }

  if plans_are_safe(fleet, today) {
    prove every batch in fleet.batches {
      every day: Day {
        if day <= batch.supported_through
            and Search {
              catalog: fleet.catalog,
              credentials: unplanned(fleet.credentials, today),
              day,
            }.has_path(batch.version) {
          fleet.search(day).has_path(batch.version)
        }
      }
    } by {
      safe_plans_keep_path(fleet, today, batch, day)
    }
  }
}

proof fn keeps_path_beside(
  fleet: Fleet,
  at: Size,
  on: Day,
  today: Day,
  later: [Credential],
  batch: Shipment,
  day: Day,
) {
  require may_retire(fleet, at, on, today), at < fleet.credentials.size
  require drops_some_plans(fleet.credentials, later, today)
  require fleet.batches.has(batch), day <= batch.supported_through

  spec before = Search { catalog: fleet.catalog, credentials: retiring(later, at, none), day }
  spec after = Search { ..before, credentials: retiring(later, at, on) }

  require before.has_path(batch.version)

  claim after.has_path(batch.version)

  ending = retirement(fleet, at, on, today)
  if day < on {
    paths.paths_carry_over(before, after)
  } else if (Search { ..before, credentials: ending.after }).has_path(batch.version) {
    paths.paths_carry_over(Search { ..before, credentials: ending.after }, after)
  } else {
    // The batch can't use the credential with no plans, so it can't with some of them either.
    safe_plan_is_unused(fleet, at, on, today, batch, day)
    paths.needs_carry_over(before, ending.unplanned, batch.version, at)
    paths.unused_credentials_can_go(before, after.credentials, batch.version)
  }
}
