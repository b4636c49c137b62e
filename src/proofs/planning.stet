// Why plans that are each safe are also safe together.
part of planning

import ../fleet { Shipment }
import ../paths { Goal, Search, is_valid }

// If the plans leave a supported batch with no path, they take nothing else from it either, since
// it would be at risk from the first planned credential that it could have used.
pub proof fn safe_plans_take_nothing(
  fleet: Fleet,
  today: Day,
  batch: Shipment,
  day: Day,
  goal: Goal,
) {
  require plans_are_safe(fleet, today), fleet.batches.has(batch), day <= batch.supported_through
  require Search {
    catalog: fleet.catalog,
    credentials: unplanned(fleet.credentials, today),
    day,
    goal,
  }.has_path(batch.version)

  claim fleet.search(day).has_path(batch.version) or fleet.search(day, goal).has_path(batch.version)

  if not fleet.search(day).has_path(batch.version) {
    lifted = unplanned(fleet.credentials, today)
    prove every at, credential in fleet.credentials {
      if is_valid(lifted[at], day) and not is_valid(credential, day) {
        not Search {
          catalog: fleet.catalog,
          credentials: fleet.credentials.with_item_at(at, lifted[at]),
          day,
          goal: :using(at),
        }.has_path(batch.version)
      }
    } by {
      safe_plan_is_unused(fleet, today, batch, day, at)
    }

    paths.unused_credentials_can_go(fleet.search(day, goal), lifted, batch.version)
  }
}

proof fn safe_plan_is_unused(fleet: Fleet, today: Day, batch: Shipment, day: Day, at: Size) {
  require plans_are_safe(fleet, today), fleet.batches.has(batch), day <= batch.supported_through
  require at < fleet.credentials.size,
    fleet.credentials[at].pending_plan(today) is some(on) and on <= day
  require not fleet.search(day).has_path(batch.version)
  claim not Search {
    catalog: fleet.catalog,
    credentials: retiring(fleet.credentials, at, none),
    day,
    goal: :using(at),
  }.has_path(batch.version)
}

pub proof fn safe_plans_keep_paths(fleet: Fleet, today: Day) {
  claim if plans_are_safe(fleet, today) {
    fleet.keeps_paths_of(unplanned(fleet.credentials, today), fleet.credentials)
  }

  if plans_are_safe(fleet, today) {
    prove every batch in fleet.batches {
      every day: Day {
        if day <= batch.supported_through
            and Search {
              catalog: fleet.catalog,
              credentials: unplanned(fleet.credentials, today),
              day,
            }.has_path(batch.version) {
          fleet.search(day).has_path(batch.version)
        }
      }
    } by {
      safe_plans_take_nothing(fleet, today, batch, day, :current)
    }
  }
}
