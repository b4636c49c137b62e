// Decides whether a credential may be retired.
part proofs/planning

import ./endings { Ending, Impact, Need }
import ./fleet { Fleet }
import ./paths
import ./records { Credential, Day }

pub spec fn retiring(credentials: [Credential], at: Size, on: Day?) -> [Credential] {
  credential = credentials.get(at) else return credentials
  credentials.with_item_at(at, Credential { ..credential, retired_on: on })
}

pub spec fn retiring_all(credentials: [Credential], group: [Size], on: Day?) -> [Credential] {
  claim result.size == credentials.size
  claim every at, credential in credentials {
    is_member = any member in group { member == at }
    result[at] == if is_member { Credential { ..credential, retired_on: on } } else { credential }
  }

  at = group.last() else return credentials
  retiring(retiring_all(credentials, group[..group.size - 1], on), at, on)
}

// The credential at this position ends, as the credentials go from `before` to `after`.
pub spec fn ending_of(
  fleet: Fleet,
  at: Size,
  before: [Credential],
  after: [Credential],
  today: Day,
) -> Ending {
  Ending {
    catalog: fleet.catalog,
    credential: at,
    before,
    after,
    unplanned: unplanned(before, today),
    is_withdrawn: fleet.is_withdrawn,
  }
}

// The credential is retired on the day `on`, in place of any plan that it has.
pub spec fn retirement(fleet: Fleet, at: Size, on: Day, today: Day) -> Ending {
  ending_of(
    fleet,
    at,
    retiring(fleet.credentials, at, none),
    retiring(fleet.credentials, at, on),
    today,
  )
}

// That leaves no batch stranded or at risk on a day of its support.
pub spec fn may_retire(fleet: Fleet, at: Size, on: Day, today: Day) -> Bool {
  ending = retirement(fleet, at, on, today)
  every batch in fleet.batches {
    every day: Day {
      if on <= day <= batch.supported_through { ending.effect_on(day, batch) is :unharmed }
    }
  }
}

pub spec fn plans_are_safe(fleet: Fleet, today: Day) -> Bool {
  every at, credential in fleet.credentials {
    if credential.pending_plan(today) is some(on) { may_retire(fleet, at, on, today) }
  }
}

// The credentials as they'd be if every pending plan were canceled.
pub spec fn unplanned(credentials: [Credential], today: Day) -> [Credential] {
  credentials.map(it => if it.pending_plan(today) is none {
    it
  } else {
    Credential { ..it, retired_on: none }
  })
}

// `later` is these credentials once any of their pending plans have been canceled, or have lapsed.
pub spec fn drops_some_plans(credentials: [Credential], later: [Credential], today: Day) -> Bool {
  later.size == credentials.size and every at, credential in credentials {
    later[at] == credential or later[at] == unplanned(credentials, today)[at]
  }
}

// The harm: a plan is only safe because of another, and strands a batch once that one is dropped.
pub proof fn safe_plan_relies_on_no_other(
  fleet: Fleet,
  at: Size,
  on: Day,
  today: Day,
  later: [Credential],
) {
  require may_retire(fleet, at, on, today), at < fleet.credentials.size
  require drops_some_plans(fleet.credentials, later, today)
  claim fleet.keeps_paths_of(retiring(later, at, none), retiring(later, at, on))

  // A safe plan is harmless with the expiries as they are.
  judged_both_ways(fleet, at, on, today)
  keeps_paths_beside(fleet, at, on, today, later)
}

// The most that a rescue could make of the credentials, by renewals and canceled plans.
pub spec fn at_best(fleet: Fleet, today: Day) -> [Credential] {
  unplanned(fleet.renewed().credentials, today)
}

// The harm: a plan that's accepted, or that takes effect, costs a supported batch a day that a
// rescue could have won back. It doesn't, whichever of the other plans stand.
pub proof fn safe_plan_ends_no_rescue(
  fleet: Fleet,
  at: Size,
  on: Day,
  today: Day,
  later: [Credential],
) {
  require may_retire(fleet, at, on, today), at < fleet.credentials.size
  require drops_some_plans(fleet.renewed().credentials, later, today)
  claim fleet.keeps_paths_of(retiring(later, at, none), retiring(later, at, on))

  judged_both_ways(fleet, at, on, today)
  keeps_paths_beside(fleet.renewed(), at, on, today, later)
}

// Returns the credentials with one's retirement moved to another day, or lifted.
pub fn with_retirement(credentials: [Credential], at: Size, on: Day?) -> List<Credential> {
  claim at < credentials.size and result == retiring(credentials, at, on)

  var changed = copy credentials
  changed[at].retired_on = on
  changed
}

// Returns the credentials with the whole group's retirements moved to another day, or lifted.
fn with_retirements(credentials: [Credential], group: [Size], on: Day?) -> List<Credential> {
  claim result == retiring_all(credentials, group, on)
  claim every at in group { at < credentials.size }

  var changed = copy credentials
  for at in group { changed[at].retired_on = on }
  changed
}

// A pending plan can be canceled, so it mustn't hide a need that has come up since it was made.
pub fn without_pending_plans(credentials: [Credential], today: Day) -> List<Credential> {
  claim result == unplanned(credentials, today)

  credentials.map(it => if it.pending_plan(today) is none {
    it
  } else {
    Credential { ..it, retired_on: none }
  })
}

// The credentials before and after a retirement or a revocation that's being tried out. It owns the
// lists that an Ending borrows.
pub data Trial { before: List<Credential>, after: List<Credential>, unplanned: List<Credential> }

pub fn Trial.new(take before: List<Credential>, take after: List<Credential>, today: Day) -> Trial {
  Trial { unplanned: without_pending_plans(before, today), before, after }
}

// The group is retired on the day `on`, in place of any plans that they have.
pub fn Trial.of_retirement(credentials: [Credential], group: [Size], on: Day, today: Day) -> Trial {
  Trial(with_retirements(credentials, group, none), with_retirements(credentials, group, on), today)
}

// The batches that it finds at risk are those that might need the credential at this position.
pub fn Trial.ending(self, fleet: Fleet, at: Size) -> Ending {
  Ending {
    catalog: fleet.catalog,
    credential: at,
    before: @before,
    after: @after,
    unplanned: @unplanned,
    is_withdrawn: fleet.is_withdrawn,
  }
}

pub data Verdict { is_allowed: Bool, impact: Impact }

// Tests a retirement on the day `on`, in place of any that's planned for the same credential.
pub fn judge(fleet: Fleet, at: Size, on: Day, today: Day) -> Verdict {
  spec ending = retirement(fleet, at, on, today)
  claim ending.lists_exactly(result.impact.stranded, fleet.batches, :stranded, on)
  claim ending.lists_exactly(result.impact.at_risk, fleet.batches, :at_risk, on)
  claim result.is_allowed == may_retire(fleet, at, on, today)
  claim terminates

  // The harm: no batch loses a path that it has now, on any day of its support.
  claim if result.is_allowed { fleet.keeps_paths(retiring(fleet.credentials, at, on)) }

  trial = Trial.of_retirement(fleet.credentials, [at], on, today)
  impact = trial.ending(fleet, at).impact(fleet.batches, on)
  is_refused = impact.stranded.any(loss => loss.is_under_support())
    or impact.at_risk.any(loss => loss.is_under_support())

  proof harmless_keeps_paths(fleet, at, on, today)
  Verdict { is_allowed: not is_refused, impact }
}

// Returns the last day on which a supported batch needs the credential, leaving aside its own plan.
pub fn last_need(fleet: Fleet, at: Size, today: Day) -> Need? {
  spec ending = retirement(fleet, at, today, today)
  claim ending.is_last_need(result, fleet.batches, today)
  claim every first: Day {
    if is_day_after(result, today, first) {
      is_first_allowed(fleet, at, today, first)
        and fleet.keeps_paths(retiring(fleet.credentials, at, first))
        and fleet.renewed().keeps_paths(retiring(fleet.renewed().credentials, at, first))
    }
  } by {
    allowed_after_last_need(fleet, at, today, result, first)
    judged_both_ways(fleet, at, first, today)

    // The paths are kept with the expiries as they are, and with every renewal made.
    harmless_keeps_paths(fleet, at, first, today)
    harmless_keeps_paths(fleet.renewed(), at, first, today)
  }

  trial = Trial.of_retirement(fleet.credentials, [at], today, today)
  trial.ending(fleet, at).last_need(fleet.batches, today)
}

pub fn first_free_day(need: Need?, today: Day) -> Day {
  last = need else return today
  Day.of(last.through + 1) else panic("no credential can be valid on the calendar's last day")
}

// From today on, the credential may be retired on the day `first` or any later one, and no other.
pub spec fn is_first_allowed(fleet: Fleet, at: Size, today: Day, first: Day) -> Bool {
  today <= first and every on: Day {
    if today <= on { may_retire(fleet, at, on, today) == (first <= on) }
  }
}

pub fn earliest_allowed(fleet: Fleet, at: Size, today: Day) -> Day {
  claim terminates
  claim is_first_allowed(fleet, at, today, result)

  first_free_day(last_need(fleet, at, today), today)
}
