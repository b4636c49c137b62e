// Why one search answers for a whole group, and why a group that isn't needed is safe to retire.
part of together

import ../paths { Chain }

spec fn are_trusted_ahead(catalog: Catalog, group: [Size], lists: [List<Bool>]) -> Bool {
  lists.size == group.size and every i, list in lists {
    list.size == catalog.versions.size and every at, version in catalog.versions {
      list[at] == is_trusted_ahead(catalog.versions, version, group[i])
    }
  }
}

proof fn uses_one_of(search: Search, group: [Size]) {
  require search.goal == :using_any(group)
  claim every start: Size {
    search.has_path(start)
      == any at in group { Search { ..search, goal: :using(at) }.has_path(start) }
  }
}

// Among days that are alike, a credential that's needed on one is needed on the first.
proof fn no_new_needs(aftermath: Aftermath, first: Day, last: Day) {
  require every day in first..=last {
    days.is_alike(aftermath.catalog, aftermath.after, first, day)
      and days.is_alike(aftermath.catalog, aftermath.unplanned, first, day)
  }

  claim every at: Size, day: Day {
    if first <= day <= last and aftermath.needs(at, day) { aftermath.needs(at, first) }
  } by {
    after = Search { catalog: aftermath.catalog, credentials: aftermath.after, day }
    using = Search { ..after, credentials: aftermath.unplanned, goal: :using(at) }
    if first <= day <= last {
      paths.paths_carry_over(Search { ..after, day: first }, after)
      paths.paths_carry_over(using, Search { ..using, day: first })
    }
  }
}

spec fn is_free(fleet: Fleet, group: [Size], on: Day, today: Day) -> Bool {
  every at in group { not is_needed_unrenewed(fleet, group, at, on, today) }
}

// `start` is the credentials with any of their pending plans canceled.
// A batch that's left with no path couldn't have used any of the group, so it had none before.
proof fn free_group_keeps_path(
  fleet: Fleet,
  start: [Credential],
  group: [Size],
  on: Day,
  today: Day,
  batch: Shipment,
  day: Day,
) {
  spec before = Search { catalog: fleet.catalog, credentials: start, day }
  spec after = Search { ..before, credentials: retiring_all(start, group, on) }

  require is_free(fleet, group, on, today),
    planning.drops_some_plans(fleet.credentials, start, today)
  require fleet.batches.has(batch), day <= batch.supported_through, before.has_path(batch.version)

  claim after.has_path(batch.version)

  aftermath = aftermath_of(fleet, group, on, today)
  if day < on {
    paths.paths_carry_over(before, after)
  } else if (Search { ..before, credentials: aftermath.after }).has_path(batch.version) {
    paths.paths_carry_over(Search { ..before, credentials: aftermath.after }, after)
  } else {
    prove every at, credential in after.credentials {
      if Search { ..before, goal: :using(at) }.has_path(batch.version) { is_valid(credential, day) }
    } by {
      paths.needs_carry_over(before, aftermath.unplanned, batch.version, at)
    }

    paths.unused_credentials_can_go(before, after.credentials, batch.version)
  }
}

proof fn free_group_keeps_paths(
  fleet: Fleet,
  start: [Credential],
  group: [Size],
  on: Day,
  today: Day,
) {
  require is_free(fleet, group, on, today),
    planning.drops_some_plans(fleet.credentials, start, today)
  claim fleet.keeps_paths_of(start, retiring_all(start, group, on))

  prove every batch in fleet.batches {
    every day: Day {
      before = Search { catalog: fleet.catalog, credentials: start, day }
      if day <= batch.supported_through and before.has_path(batch.version) {
        Search { ..before, credentials: retiring_all(start, group, on) }.has_path(batch.version)
      }
    }
  } by {
    free_group_keeps_path(fleet, start, group, on, today, batch, day)
  }
}

proof fn free_credential_harms_none(
  fleet: Fleet,
  group: [Size],
  at: Size,
  on: Day,
  today: Day,
  batch: Shipment,
  day: Day,
) {
  require group.has(at),
    at < fleet.credentials.size,
    not is_needed_unrenewed(fleet, group, at, on, today)
  require fleet.batches.has(batch), on <= day <= batch.supported_through

  spec aftermath = aftermath_of(fleet, group, on, today)
  spec ending = planning.retirement(Fleet { ..fleet, credentials: aftermath.after }, at, on, today)
  claim ending.unrenewed_effect(day, batch.version) is :unharmed

  before = Search { catalog: fleet.catalog, credentials: ending.before, day }
  after = Search { ..before, credentials: aftermath.after }
  prove ending.after == aftermath.after
  if after.has_path(batch.version) {
    paths.paths_carry_over(after, before)
  } else {
    paths.needs_carry_over(
      Search { ..before, credentials: ending.unplanned },
      aftermath.unplanned,
      batch.version,
      at,
    )
    paths.needs_carry_over(before, aftermath.unplanned, batch.version, at)
    if before.has_path(batch.version) {
      paths.unused_credentials_can_go(before, aftermath.after, batch.version)
    }
  }
}

spec fn with_plans(fleet: Fleet, group: [Size], on: Day) -> Fleet {
  Fleet { ..fleet, credentials: retiring_all(fleet.credentials, group, on) }
}

proof fn free_credential_is_harmless(fleet: Fleet, group: [Size], at: Size, on: Day, today: Day) {
  require group.has(at), at < fleet.credentials.size, is_free(fleet, group, on, today)
  claim planning.is_harmless(with_plans(fleet, group, on), at, on, today)

  ending = planning.retirement(with_plans(fleet, group, on), at, on, today)
  prove every batch in fleet.batches {
    every day: Day {
      if on <= day <= batch.supported_through {
        ending.unrenewed_effect(day, batch.version) is :unharmed
      }
    }
  } by {
    free_credential_harms_none(fleet, group, at, on, today, batch, day)
  }
}

proof fn judged_both_ways(fleet: Fleet, group: [Size], at: Size, on: Day, today: Day) {
  claim planning.may_retire(with_plans(fleet, group, on), at, on, today)
    == (planning.is_harmless(with_plans(fleet, group, on), at, on, today)
      and planning.is_harmless(with_plans(fleet.renewed(), group, on), at, on, today))

  prove with_plans(fleet, group, on).renewed().credentials
    == with_plans(fleet.renewed(), group, on).credentials

  planning.judged_both_ways(with_plans(fleet, group, on), at, on, today)
}

proof fn free_group_is_safe(fleet: Fleet, group: [Size], on: Day, today: Day) {
  require every at in group { at < fleet.credentials.size }

  spec best = planning.at_best(fleet, today)
  claim if may_retire(fleet, group, on, today) {
    fleet.keeps_paths(retiring_all(fleet.credentials, group, on))
      and fleet.keeps_paths_of(best, retiring_all(best, group, on))
      and every at in group {
        planning.may_retire(with_plans(fleet, group, on), at, on, today)
      }
  }

  if may_retire(fleet, group, on, today) {
    free_group_keeps_paths(fleet, fleet.credentials, group, on, today)
    free_group_keeps_paths(fleet.renewed(), best, group, on, today)
    prove every at in group {
      planning.may_retire(with_plans(fleet, group, on), at, on, today)
    } by {
      free_credential_is_harmless(fleet, group, at, on, today)
      free_credential_is_harmless(fleet.renewed(), group, at, on, today)
      judged_both_ways(fleet, group, at, on, today)
    }
  }
}

proof fn needed_plan_is_unsafe(fleet: Fleet, group: [Size], at: Size, on: Day, today: Day) {
  require group.has(at), at < fleet.credentials.size, is_needed(fleet, group, at, on, today)
  claim if today < on {
    not planning.may_retire(with_plans(fleet, group, on), at, on, today)
  }

  // It does harm with whichever expiries it's needed with.
  judged_both_ways(fleet, group, at, on, today)
  if is_needed_unrenewed(fleet, group, at, on, today) {
    needed_plan_harms(fleet, group, at, on, today)
  } else {
    needed_plan_harms(fleet.renewed(), group, at, on, today)
  }
}

proof fn needed_plan_harms(fleet: Fleet, group: [Size], at: Size, on: Day, today: Day) {
  require group.has(at),
    at < fleet.credentials.size,
    is_needed_unrenewed(fleet, group, at, on, today)
  claim if today < on {
    not planning.is_harmless(with_plans(fleet, group, on), at, on, today)
  }

  if today < on {
    aftermath = aftermath_of(fleet, group, on, today)
    ending = planning.retirement(with_plans(fleet, group, on), at, on, today)
    prove ending.after == aftermath.after
    prove every batch in fleet.batches {
      every day: Day {
        lifted = Search { catalog: fleet.catalog, credentials: aftermath.unplanned, day }
        if on <= day and lifted.might_need(batch.version, at) {
          Search { ..lifted, credentials: ending.unplanned }.might_need(batch.version, at)
        }
      }
    } by {
      search = Search { catalog: fleet.catalog, credentials: aftermath.unplanned, day }
      paths.needs_carry_over(search, ending.unplanned, batch.version, at)
    }
  }
}
