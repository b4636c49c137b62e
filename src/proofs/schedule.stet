// Why the advice never needs a credential past the day of its plan, if the plans are all safe.
part of schedule

import ../endings { Ending }
import ../paths { Search, stay_valid }
import ../planning { plans_are_harmless, plans_are_safe, retiring }

// `closing` is `start`, with retirements added to some credentials that had none.
spec fn only_adds_retirements(start: [Credential], closing: [Credential]) -> Bool {
  closing.size == start.size and every at, credential in start {
    closing[at]
      == Credential { ..credential, retired_on: credential.retired_on else closing[at].retired_on }
  }
}

// Whatever its expiry, the credential isn't valid after the day of its need.
spec fn is_closed_after(credential: Credential, need: Need?, today: Day) -> Bool {
  end = if need is some(last) { max(last.through + 1, today) } else { Int(today) }
  (credential.retired_on is some(retired) and retired <= end)
    or (credential.revoked_on is some(revoked) and revoked <= end)
}

spec fn closure(fleet: Fleet, closing: [Credential], at: Size, today: Day) -> Ending {
  planning.retirement(Fleet { ..fleet, credentials: closing }, at, today, today)
}

proof fn is_not_needed(fleet: Fleet, today: Day, closing: [Credential], at: Size, need: Need) {
  require plans_are_harmless(fleet, today),
    only_adds_retirements(unplanned(fleet.credentials, today), closing)
  require at < closing.size,
    fleet.credentials[at].pending_plan(today) is some(on) and on <= need.through
  require stay_valid(fleet.credentials, retiring(closing, at, today), need.through)
  require fleet.batches.has(need.batch), need.through <= need.batch.supported_through
  claim closure(fleet, closing, at, today).unrenewed_effect(need.through, need.batch.version)
    is :unharmed

  (day, version) = (need.through, need.batch.version)
  planned = fleet.search(day)
  lifted = Search { ..planned, credentials: unplanned(fleet.credentials, today) }
  before = Search { ..planned, credentials: retiring(closing, at, none) }
  after = Search { ..planned, credentials: retiring(closing, at, today) }
  paths.paths_carry_over(planned, after)
  paths.paths_carry_over(after, before)
  if before.has_path(version) {
    paths.paths_carry_over(before, lifted)

    // The path is there with no plans, so it's there with safe ones, and so after the closing.
    planning.safe_plans_keep_path(fleet, today, need.batch, day)
  } else {
    planning.pending_plan_is_unused(fleet, today, need.batch, day, at)
    reopened = Search { ..planned, credentials: unplanned(before.credentials, today) }
    paths.needs_carry_over(reopened, lifted.credentials, version, at)
  }
}

// From the day of its plan on, the plans leave no more valid than closing the credential does. So a
// batch that's harmed by that would be harmed by the plans too.
proof fn need_ends_before_plan(
  fleet: Fleet,
  today: Day,
  closing: [Credential],
  at: Size,
  need: Need?,
) {
  require only_adds_retirements(unplanned(fleet.credentials, today), closing), at < closing.size
  require closure(fleet, closing, at, today).is_last_need(need, fleet.batches, today)

  require every day: Day {
    if fleet.credentials[at].pending_plan(today) is some(on) and on <= day {
      stay_valid(fleet.credentials, retiring(closing, at, today), day)
        and stay_valid(
          fleet.renewed().credentials,
          retiring(all_renewed(closing, fleet.is_withdrawn), at, today),
          day,
        )
    }
  }

  claim if plans_are_safe(fleet, today)
      and fleet.credentials[at].pending_plan(today) is some(on)
      and need is some(last) {
    last.through < on
  }

  on = fleet.credentials[at].pending_plan(today) else return
  last = need else return
  if plans_are_safe(fleet, today) and on <= last.through {
    planning.safe_plans_are_harmless(fleet, today)
    planning.renewal_commutes(Fleet { ..fleet, credentials: closing }, at, today, today)
    planning.unplanning_commutes(fleet.credentials, fleet.is_withdrawn, today)
    is_not_needed(fleet, today, closing, at, last)
    is_not_needed(fleet.renewed(), today, all_renewed(closing, fleet.is_withdrawn), at, last)
  }
}
