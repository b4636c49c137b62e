// Works out how long each credential has to stay, if they all go as early as they can. Asking about
// each alone won't do: of two that stand in for each other, either can go, but not both.
import ./fleet { Fleet }
import ./paths { is_valid }
import ./planning
import ./records { Credential, Day }
import ./endings { Need }

// Each credential's last need, and the credentials as they'd be if each were retired right after
// it.
pub data Schedule { needs: List<Need?>, credentials: List<Credential> }

pub fn earliest_closings(fleet: Fleet, today: Day) -> Schedule {
  // The harm: following the advice strands a batch that's under support.
  claim fleet.keeps_paths(result.credentials)
  claim result.needs.size == fleet.credentials.size
    and result.credentials.size == fleet.credentials.size
  claim every at, credential in result.credentials {
    ends_after(credential, result.needs[at], today)
  }

  var closing = copy fleet, needs: List<Need?> = List.filled(fleet.credentials.size, none)
  closing.credentials = without_pending_plans(fleet.credentials, today)
  proof paths.paths_need_only_validity(fleet.catalog, fleet.credentials, closing.credentials)

  order = closing_order(fleet.credentials)
  for done, at in order {
    // Each closing is tested with the earlier ones in place, so they're safe together.
    invariant fleet.keeps_paths(closing.credentials)
    invariant needs.size == fleet.credentials.size and closing.credentials.size == needs.size
    invariant every i in 0..done {
      ends_after(closing.credentials[order[i]], needs[order[i]], today)
    }

    if closing.credentials[at].ends_on() <= today { continue }
    needs[at] = planning.last_need(closing, at, today)
    closing.credentials =
      planning.with_retirement(closing.credentials, at, planning.first_free_day(needs[at], today))
  }

  Schedule { needs, credentials: closing.credentials }
}

// From today on, the credential is only valid through the day of its need.
pub spec fn ends_after(credential: Credential, need: Need?, today: Day) -> Bool {
  every day: Day {
    if today <= day and is_valid(credential, day) { need is some(last) and day <= last.through }
  }
}

// A pending plan can be canceled, so it mustn't hide a need that has come up since it was made.
fn without_pending_plans(credentials: [Credential], today: Day) -> List<Credential> {
  credentials.map(it => if it.is_withdrawn_by(today) {
    it
  } else {
    Credential { ..it, retired_on: none }
  })
}

// Those with plans go first, in the plans' order, so that the advice agrees with plans that are
// safe. The rest go oldest first.
fn closing_order(credentials: [Credential]) -> List<Size> {
  claim every at in result { at < credentials.size }
  claim every at in 0..credentials.size { result.has(at) }

  positions = List.filled_by(credentials.size, at => Size(at))
  positions.sorted_by(at => {
    credential = credentials[at]
    (credential.retired_on is none, credential.retired_on else credential.valid_from)
  })
}
