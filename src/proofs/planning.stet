// Why a safe plan stays safe whatever becomes of the others, and why they're safe together.
part of planning

import ../fleet { Shipment, all_renewed }
import ../paths { Search, is_valid }

// The retirement harms no supported batch, going by the expiries that the fleet has.
pub spec fn is_harmless(fleet: Fleet, at: Size, on: Day, today: Day) -> Bool {
  ending = retirement(fleet, at, on, today)
  every batch in fleet.batches {
    every day: Day {
      if on <= day <= batch.supported_through {
        ending.unrenewed_effect(day, batch.version) is :unharmed
      }
    }
  }
}

pub spec fn plans_are_harmless(fleet: Fleet, today: Day) -> Bool {
  every at, credential in fleet.credentials {
    if credential.pending_plan(today) is some(on) { is_harmless(fleet, at, on, today) }
  }
}

pub proof fn retiring_commutes(
  credentials: [Credential],
  is_withdrawn: [Bool],
  at: Size,
  on: Day?,
) {
  claim all_renewed(retiring(credentials, at, on), is_withdrawn)
    == retiring(all_renewed(credentials, is_withdrawn), at, on)
}

pub proof fn unplanning_commutes(credentials: [Credential], is_withdrawn: [Bool], today: Day) {
  claim all_renewed(unplanned(credentials, today), is_withdrawn)
    == unplanned(all_renewed(credentials, is_withdrawn), today)
}

pub proof fn renewal_commutes(fleet: Fleet, at: Size, on: Day, today: Day) {
  claim identical(
    retirement(fleet, at, on, today).renewed(),
    retirement(fleet.renewed(), at, on, today),
  )

  // There's a step for each of the ending's three lists.
  retiring_commutes(fleet.credentials, fleet.is_withdrawn, at, none)
  retiring_commutes(fleet.credentials, fleet.is_withdrawn, at, on)
  unplanning_commutes(retiring(fleet.credentials, at, none), fleet.is_withdrawn, today)
}

// So the other lemmas are about one set of expiries, and are used once for each.
pub proof fn judged_both_ways(fleet: Fleet, at: Size, on: Day, today: Day) {
  claim may_retire(fleet, at, on, today)
    == (is_harmless(fleet, at, on, today) and is_harmless(fleet.renewed(), at, on, today))

  renewal_commutes(fleet, at, on, today)
  endings.renewal_only_adds_risk(retirement(fleet, at, on, today))
}

pub proof fn safe_plans_are_harmless(fleet: Fleet, today: Day) {
  claim if plans_are_safe(fleet, today) {
    plans_are_harmless(fleet, today) and plans_are_harmless(fleet.renewed(), today)
  }

  prove every at, credential in fleet.credentials {
    if credential.pending_plan(today) is some(on) and may_retire(fleet, at, on, today) {
      is_harmless(fleet, at, on, today) and is_harmless(fleet.renewed(), at, on, today)
    }
  } by {
    if credential.pending_plan(today) is some(on) { judged_both_ways(fleet, at, on, today) }
  }
}

proof fn harmless_keeps_paths(fleet: Fleet, at: Size, on: Day, today: Day) {
  claim if is_harmless(fleet, at, on, today) {
    fleet.keeps_paths(retiring(fleet.credentials, at, on))
  }

  ending = retirement(fleet, at, on, today)
  paths.paths_need_only_validity(fleet.catalog, fleet.credentials, ending.before)
  paths.paths_need_only_validity(fleet.catalog, ending.before, ending.after)
}

spec fn is_day_after(need: Need?, today: Day, day: Day) -> Bool {
  if need is some(last) { day == last.through + 1 } else { day == today }
}

// From its day on, a retirement does just what one for today would.
proof fn allowed_after_last_need(fleet: Fleet, at: Size, today: Day, need: Need?, first: Day) {
  spec now = retirement(fleet, at, today, today)

  require now.is_last_need(need, fleet.batches, today)
  require is_day_after(need, today, first)

  claim is_first_allowed(fleet, at, today, first)

  prove every on: Day, day: Day {
    if today <= on <= day {
      every batch in fleet.batches {
        retirement(fleet, at, on, today).effect_on(day, batch) == now.effect_on(day, batch)
      }
    }
  } by {
    if today <= on <= day {
      endings.all_effects_agree(retirement(fleet, at, on, today), now, day)
    }
  }
}

// If a safe plan leaves a supported batch with no path, the batch couldn't have used the credential
// even with no plans at all.
proof fn safe_plan_is_unused(
  fleet: Fleet,
  at: Size,
  on: Day,
  today: Day,
  batch: Shipment,
  day: Day,
) {
  require is_harmless(fleet, at, on, today), at < fleet.credentials.size
  require fleet.batches.has(batch), on <= day <= batch.supported_through

  spec ending = retirement(fleet, at, on, today)
  spec before = Search { catalog: fleet.catalog, credentials: ending.before, day }
  claim Search { ..before, credentials: ending.after }.has_path(batch.version)
    or not Search { ..before, credentials: ending.unplanned }.might_need(batch.version, at)
}

// The same, for a plan that's pending.
pub proof fn pending_plan_is_unused(fleet: Fleet, today: Day, batch: Shipment, day: Day, at: Size) {
  require plans_are_harmless(fleet, today), fleet.batches.has(batch), day <= batch.supported_through
  require at < fleet.credentials.size,
    fleet.credentials[at].pending_plan(today) is some(on) and on <= day
  require not fleet.search(day).has_path(batch.version)
  claim not Search {
    catalog: fleet.catalog,
    credentials: unplanned(fleet.credentials, today),
    day,
  }.might_need(batch.version, at)

  on = fleet.credentials[at].pending_plan(today) else return
  safe_plan_is_unused(fleet, at, on, today, batch, day)
}

pub proof fn safe_plans_keep_path(fleet: Fleet, today: Day, batch: Shipment, day: Day) {
  require plans_are_harmless(fleet, today), fleet.batches.has(batch), day <= batch.supported_through

  spec lifted = Search {
    catalog: fleet.catalog,
    credentials: unplanned(fleet.credentials, today),
    day,
  }

  require lifted.has_path(batch.version)

  claim fleet.search(day).has_path(batch.version)

  if not fleet.search(day).has_path(batch.version) {
    prove every at, credential in fleet.credentials {
      if Search { ..lifted, goal: :using(at) }.has_path(batch.version) { is_valid(credential, day) }
    } by {
      if not is_valid(credential, day) { pending_plan_is_unused(fleet, today, batch, day, at) }
    }

    paths.unused_credentials_can_go(lifted, fleet.credentials, batch.version)
  }
}

pub proof fn safe_plans_keep_paths(fleet: Fleet, today: Day) {
  claim if plans_are_safe(fleet, today) {
    fleet.keeps_paths_of(unplanned(fleet.credentials, today), fleet.credentials)
  }

  if plans_are_safe(fleet, today) {
    prove every batch in fleet.batches {
      every day: Day {
        if day <= batch.supported_through
            and Search {
              catalog: fleet.catalog,
              credentials: unplanned(fleet.credentials, today),
              day,
            }.has_path(batch.version) {
          fleet.search(day).has_path(batch.version)
        }
      }
    } by {
      safe_plans_keep_path(fleet, today, batch, day)
    }
  }
}

proof fn keeps_path_beside(
  fleet: Fleet,
  at: Size,
  on: Day,
  today: Day,
  later: [Credential],
  batch: Shipment,
  day: Day,
) {
  require is_harmless(fleet, at, on, today), at < fleet.credentials.size
  require drops_some_plans(fleet.credentials, later, today)
  require fleet.batches.has(batch), day <= batch.supported_through

  spec before = Search { catalog: fleet.catalog, credentials: retiring(later, at, none), day }
  spec after = Search { ..before, credentials: retiring(later, at, on) }

  require before.has_path(batch.version)

  claim after.has_path(batch.version)

  ending = retirement(fleet, at, on, today)
  if day < on {
    paths.paths_carry_over(before, after)
  } else if (Search { ..before, credentials: ending.after }).has_path(batch.version) {
    paths.paths_carry_over(Search { ..before, credentials: ending.after }, after)
  } else {
    // The batch can't use the credential with no plans, so it can't with some of them either.
    safe_plan_is_unused(fleet, at, on, today, batch, day)
    paths.needs_carry_over(before, ending.unplanned, batch.version, at)
    paths.unused_credentials_can_go(before, after.credentials, batch.version)
  }
}

proof fn keeps_paths_beside(fleet: Fleet, at: Size, on: Day, today: Day, later: [Credential]) {
  require is_harmless(fleet, at, on, today), at < fleet.credentials.size
  require drops_some_plans(fleet.credentials, later, today)
  claim fleet.keeps_paths_of(retiring(later, at, none), retiring(later, at, on))

  prove every batch in fleet.batches {
    every day: Day {
      before = Search { catalog: fleet.catalog, credentials: retiring(later, at, none), day }
      if day <= batch.supported_through and before.has_path(batch.version) {
        Search { ..before, credentials: retiring(later, at, on) }.has_path(batch.version)
      }
    }
  } by {
    keeps_path_beside(fleet, at, on, today, later, batch, day)
  }
}
