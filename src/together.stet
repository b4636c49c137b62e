// Decides whether several credentials may all be retired on one day. Judging each alone won't do:
// of two that stand in for each other, either can go, but not both. Judging each with the others'
// plans in place would take too long for one change, so this searches for all of them at once.
import ./catalog { Catalog }
import ./days
import ./endings { Ending, Impact }
import ./fleet { Fleet, Shipment }
import ./paths { Search }
import ./planning
import ./records { Credential, Day, last_day }

// Returns the credentials with the whole group's retirements moved to another day, or lifted.
pub fn with_retirements(credentials: [Credential], group: [Size], on: Day?) -> List<Credential> {
  var changed = copy credentials
  for at in group { changed[at].retired_on = on }
  changed
}

// The credentials once the group is retired, and with every pending plan canceled instead.
data Outcome {
  catalog: read Catalog,
  batches: [Shipment],
  after: [Credential],
  unplanned: [Credential],
}

// Whether a batch that's supported that day has no path, and might need one of these credentials.
// `trusted_ahead` has a list for each of them.
fn Outcome.needs_any(self, group: [Size], trusted_ahead: [List<Bool>], day: Day) -> Bool {
  after = Search { catalog: @catalog, credentials: @after, day }
  using = Search { ..after, credentials: @unplanned, goal: :using_any(group) }
  (moves_after, moves_to_use) = (after.next_moves(), using.next_moves())

  var is_ahead = List.filled(@catalog.versions.size, false)
  for i, at in group {
    if not @unplanned[at].is_valid_on(day) { continue }
    for version in 0..is_ahead.size {
      if trusted_ahead[i][version] { is_ahead[version] = true }
    }
  }

  is_in_need = List.filled_by(@catalog.versions.size, version => {
    moves_after[version] is :stranded
      and (moves_to_use[version] is not :stranded
        or (is_ahead[version] and using.is_online(version)))
  })

  @batches.any(batch => day <= batch.supported_through and is_in_need[batch.version])
}

// Returns the first of the group that a supported batch would need, if they were all retired on the
// day `on`, in place of any plans that they have.
pub fn first_needed(fleet: Fleet, group: [Size], on: Day, today: Day) -> Size? {
  after = with_retirements(fleet.credentials, group, on)
  lifted = planning.without_pending_plans(with_retirements(fleet.credentials, group, none), today)
  outcome = Outcome { catalog: fleet.catalog, batches: fleet.batches, after, unplanned: lifted }
  trusted_ahead = group.map(at => fleet.catalog.trusted_ahead(at))

  // The first `free` of them aren't needed on any day before `next`.
  var free = group.size, next: Int = on
  while free > 0 and next <= last_day {
    if outcome.needs_any(group[..free], trusted_ahead[..free], next) {
      free -= 1
    } else {
      search = Search { catalog: fleet.catalog, credentials: after, day: next }
      next = min(
        days.holds_through(search),
        days.holds_through(Search { ..search, credentials: lifted }),
      ) + 1
    }
  }

  group.get(free)
}

// Returns the batches that retiring the whole group would strand, and those at risk for the
// credential at this position. Its second part is the first day from `on` with no such harm.
pub fn impact(fleet: Fleet, group: [Size], at: Size, on: Day, today: Day) -> (Impact, Day) {
  before = with_retirements(fleet.credentials, group, none)
  after = with_retirements(fleet.credentials, group, on)
  lifted = planning.without_pending_plans(before, today)
  ending = Ending { catalog: fleet.catalog, credential: at, before, after, unplanned: lifted }
  (
    ending.impact(fleet.batches, on),
    planning.first_free_day(ending.last_need(fleet.batches, on), on),
  )
}
