// Works out how long each credential has to stay, if they all go as early as they can. Asking about
// each alone won't do: of two that stand in for each other, either can go, but not both.
part proofs/schedule

import ./fleet { Fleet, all_renewed }
import ./paths { is_valid }
import ./planning { unplanned }
import ./records { Credential, Day }
import ./endings { Need }

// Each credential's last need, and the credentials as they'd be if each were retired right after
// it.
pub data Schedule { needs: List<Need?>, credentials: List<Credential> }

pub fn earliest_closings(fleet: Fleet, today: Day) -> Schedule {
  claim terminates

  // The harm: following the advice strands a batch that's under support.
  claim fleet.keeps_paths(result.credentials)
  claim fleet.keeps_paths_of(unplanned(fleet.credentials, today), result.credentials)
  claim result.needs.size == fleet.credentials.size
    and result.credentials.size == fleet.credentials.size
  claim every at, credential in result.credentials {
    ends_after(credential, result.needs[at], today)
  }

  // Nor does it end a rescue: the same goes with every renewal made.
  spec renewed = all_renewed(result.credentials, fleet.is_withdrawn)
  claim fleet.keeps_paths_of(planning.at_best(fleet, today), renewed)
  claim every at, credential in renewed { ends_after(credential, result.needs[at], today) }
  claim every day: Day { stay_valid(renewed, planning.at_best(fleet, today), day) }

  // It revives nothing that has ended, and it undoes no plan if they're all safe.
  claim every day: Day {
    stay_valid(result.credentials, unplanned(fleet.credentials, today), day)
  }

  claim if plans_are_safe(fleet, today) {
    every at, credential in fleet.credentials {
      if credential.pending_plan(today) is some(on) and result.needs[at] is some(need) {
        need.through < on
      }
    }
  }

  var closing = copy fleet, needs: List<Need?> = List.filled(fleet.credentials.size, none)
  closing.credentials = planning.without_pending_plans(fleet.credentials, today)
  spec start = unplanned(fleet.credentials, today)
  proof paths.paths_need_only_validity(fleet.catalog, fleet.credentials, closing.credentials)
  proof planning.unplanning_commutes(fleet.credentials, fleet.is_withdrawn, today)

  order = closing_order(fleet.credentials)
  for done, at in order {
    // Each closing is tested with the earlier ones in place, so they're safe together.
    invariant fleet.keeps_paths_of(start, closing.credentials)
    invariant fleet.keeps_paths_of(planning.at_best(fleet, today), closing.renewed().credentials)

    // Only those that came earlier have closed, and their plans are earlier too.
    invariant only_adds_retirements(start, closing.credentials)
    invariant every other in 0..start.size {
      closing.credentials[other] == start[other] or any i in 0..done { order[i] == other }
    }

    // So if the plans are safe, each closes by the day of its own.
    invariant if plans_are_safe(fleet, today) {
      every other, credential in fleet.credentials {
        if credential.pending_plan(today) is some(on) and needs.get(other) is some(some(need)) {
          need.through < on
        }
      }
    }

    invariant needs.size == fleet.credentials.size and closing.credentials.size == needs.size
    invariant every i in 0..done {
      is_closed_after(closing.credentials[order[i]], needs[order[i]], today)
    }

    // One that has expired may still be needed, for a rescue. So may one that's withdrawn, if the
    // clock has been set back to before that day.
    if closing.credentials[at].is_retired_or_revoked_on(today) { continue }
    needs[at] = planning.last_need(closing, at, today)
    proof need_ends_before_plan(fleet, today, closing.credentials, at, needs[at])
    on = planning.first_free_day(needs[at], today)
    proof planning.retiring_commutes(closing.credentials, fleet.is_withdrawn, at, on)
    closing.credentials = planning.with_retirement(closing.credentials, at, on)
  }

  Schedule { needs, credentials: closing.credentials }
}

// From today on, the credential is only valid through the day of its need.
pub spec fn ends_after(credential: Credential, need: Need?, today: Day) -> Bool {
  every day: Day {
    if today <= day and is_valid(credential, day) { need is some(last) and day <= last.through }
  }
}

// Those with plans go first, in the plans' order, so that the advice agrees with plans that are
// safe. The rest go oldest first.
fn closing_order(credentials: [Credential]) -> List<Size> {
  claim every at in result { at < credentials.size }
  claim every at in 0..credentials.size { result.has(at) }
  claim every j, later in result {
    every i in 0..j {
      if credentials[later].retired_on is some(on) {
        credentials[result[i]].retired_on is some(first) and first <= on
      }
    }
  }

  positions = List.filled_by(credentials.size, at => Size(at))
  positions.sorted_by(at => {
    credential = credentials[at]
    (credential.retired_on is none, credential.retired_on else credential.valid_from)
  })
}
