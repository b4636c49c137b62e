// Decides whether several credentials may all be retired on one day. Judging each alone won't do:
// of two that stand in for each other, either can go, but not both. Judging each with the others'
// plans in place would take too long for one change, so this searches for all of them at once.
part proofs/together

import ./catalog { Catalog, is_trusted_ahead }
import ./days
import ./endings { Impact }
import ./fleet { Fleet, Shipment, with_renewals }
import ./paths { Search, is_valid }
import ./planning { Trial, retiring_all }
import ./records { Credential, Day, last_day }

// The credentials once the group is retired, and with every pending plan canceled instead.
data Aftermath {
  catalog: read Catalog,
  batches: [Shipment],
  after: [Credential],
  unplanned: [Credential],
}

// A batch that's supported that day has no path, and might need the credential.
spec fn Aftermath.needs(self, at: Size, day: Day) -> Bool {
  after = Search { catalog: @catalog, credentials: @after, day }
  any batch in @batches {
    day <= batch.supported_through
      and not after.has_path(batch.version)
      and Search { ..after, credentials: @unplanned }.might_need(batch.version, at)
  }
}

// `trusted_ahead` has a list for each of the group.
fn Aftermath.needs_any(self, group: [Size], trusted_ahead: [List<Bool>], day: Day) -> Bool {
  proved require are_trusted_ahead(@catalog, group, trusted_ahead)
  claim result == any at in group { @needs(at, day) }

  after = Search { catalog: @catalog, credentials: @after, day }
  using = Search { ..after, credentials: @unplanned, goal: :using_any(group) }
  (moves_after, moves_to_use) = (after.next_moves(), using.next_moves())

  var is_ahead = List.filled(@catalog.versions.size, false)
  for i, at in group {
    invariant every v in 0..is_ahead.size {
      is_ahead[v] == any j in 0..i {
        group[j] < @unplanned.size and is_valid(@unplanned[group[j]], day) and trusted_ahead[j][v]
      }
    }

    if not @unplanned[at].is_valid_on(day) { continue }
    for version in 0..is_ahead.size {
      if trusted_ahead[i][version] { is_ahead[version] = true }
    }
  }

  is_in_need = List.filled_by(@catalog.versions.size, version => {
    moves_after[version] is :stranded
      and (moves_to_use[version] is not :stranded
        or (is_ahead[version] and using.is_online(version)))
  })

  proof uses_one_of(using, group)
  prove every version in 0..is_in_need.size {
    is_in_need[version]
      == (not after.has_path(version) and any at in group {
        Search { ..after, credentials: @unplanned }.might_need(version, at)
      })
  }

  @batches.any(batch => day <= batch.supported_through and is_in_need[batch.version])
}

spec fn aftermath_of(fleet: Fleet, group: [Size], on: Day, today: Day) -> Aftermath {
  Aftermath {
    catalog: fleet.catalog,
    batches: fleet.batches,
    after: retiring_all(fleet.credentials, group, on),
    unplanned: planning.unplanned(retiring_all(fleet.credentials, group, none), today),
  }
}

// A supported batch would need the credential, if the whole group were retired on the day `on`, in
// place of any plans that they have. This goes by the expiries that the fleet has.
spec fn is_needed_unrenewed(fleet: Fleet, group: [Size], at: Size, on: Day, today: Day) -> Bool {
  any day: Day {
    on <= day and aftermath_of(fleet, group, on, today).needs(at, day)
  }
}

pub spec fn is_needed(fleet: Fleet, group: [Size], at: Size, on: Day, today: Day) -> Bool {
  is_needed_unrenewed(fleet, group, at, on, today)
    or is_needed_unrenewed(fleet.renewed(), group, at, on, today)
}

pub spec fn may_retire(fleet: Fleet, group: [Size], on: Day, today: Day) -> Bool {
  every at in group { not is_needed(fleet, group, at, on, today) }
}

// Returns the first of the group that's needed.
pub fn first_needed(fleet: Fleet, group: [Size], on: Day, today: Day) -> Size? {
  claim (result is none) == may_retire(fleet, group, on, today)
  claim if result is some(first) {
    any i, at in group {
      at == first
        and is_needed(fleet, group, at, on, today)
        and every j in 0..i { not is_needed(fleet, group, group[j], on, today) }
    }
  }

  claim terminates

  // The harm: between them they take a path from a supported batch, or a plan that was just
  // accepted shows as unsafe.
  spec planned = Fleet { ..fleet, credentials: retiring_all(fleet.credentials, group, on) }
  claim if result is none { fleet.keeps_paths(planned.credentials) }
  claim if result is none {
    every at in group { planning.may_retire(planned, at, on, today) }
  }

  // Nor do they cost it a day that a rescue could have won back.
  spec best = planning.at_best(fleet, today)
  claim if result is none { fleet.keeps_paths_of(best, retiring_all(best, group, on)) }

  // Nor is a later day refused for nothing: that credential's plan would show as unsafe.
  claim if result is some(at) and today < on { not planning.may_retire(planned, at, on, today) }

  renewed = with_renewals(fleet.credentials, fleet.is_withdrawn)
  free = min(
    count_free(fleet, fleet.credentials, group, on, today),
    count_free(fleet, renewed, group, on, today),
  )

  proof free_group_is_safe(fleet, group, on, today)
  if free == group.size { return none }
  proof needed_plan_is_unsafe(fleet, group, group[free], on, today)
  group[free]
}

// Counts those of the group that come before the first that's needed, if the fleet had these
// credentials.
fn count_free(fleet: Fleet, credentials: [Credential], group: [Size], on: Day, today: Day) -> Size {
  spec supposed = Fleet { ..fleet, credentials }
  claim result <= group.size and every at in group { at < credentials.size }
  claim every i in 0..result {
    not is_needed_unrenewed(supposed, group, group[i], on, today)
  }

  claim result == group.size or is_needed_unrenewed(supposed, group, group[result], on, today)
  claim terminates

  Trial { after, unplanned, .. } = Trial.of_retirement(credentials, group, on, today)
  aftermath = Aftermath { catalog: fleet.catalog, batches: fleet.batches, after, unplanned }
  trusted_ahead = group.map(at => fleet.catalog.trusted_ahead(at))

  var free = group.size, next: Int = on
  while free > 0 and next <= last_day {
    // The first `free` of them aren't needed on any day before `next`, and the one after them is.
    invariant 0 <= free <= group.size and on <= next
    invariant every i in 0..free {
      every day: Day {
        if on <= day < next { not aftermath.needs(group[i], day) }
      }
    }

    invariant free == group.size or any day: Day {
      on <= day and any i in 0..=free { aftermath.needs(group[i], day) }
    }

    decreases free + last_day + 1 - next

    if aftermath.needs_any(group[..free], trusted_ahead[..free], next) {
      free -= 1
    } else {
      search = Search { catalog: fleet.catalog, credentials: after, day: next }
      last = min(
        days.holds_through(search),
        days.holds_through(Search { ..search, credentials: unplanned }),
      )

      proof no_new_needs(aftermath, next, last)
      next = last + 1
    }
  }

  free
}

// `earliest_allowed` is the first day from that of the retirement on which it would do no such
// harm.
pub data Harm { impact: Impact, earliest_allowed: Day }

// Finds the batches that retiring the whole group would strand, and those at risk for the
// credential at this position.
pub fn harm(fleet: Fleet, group: [Size], at: Size, on: Day, today: Day) -> Harm {
  spec lifted = retiring_all(fleet.credentials, group, none)
  spec whole =
    planning.ending_of(fleet, at, lifted, retiring_all(fleet.credentials, group, on), today)
  claim whole.lists_exactly(result.impact.stranded, fleet.batches, :stranded, on)
  claim whole.lists_exactly(result.impact.at_risk, fleet.batches, :at_risk, on)

  trial = Trial.of_retirement(fleet.credentials, group, on, today)
  ending = trial.ending(fleet, at)
  Harm {
    impact: ending.impact(fleet.batches, on),
    earliest_allowed: planning.first_free_day(ending.last_need(fleet.batches, on), on),
  }
}
