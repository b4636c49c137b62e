// Why closing whole endpoints is as safe as retiring their credentials one by one.
part of endpoints

// The advice is safe if it leaves valid all of some credentials that are known to be enough.
proof fn covering_is_safe(
  advice: Endpoints,
  fleet: Fleet,
  enough: [Credential],
  credentials: [Credential],
  today: Day,
) {
  require fleet.keeps_paths_of(unplanned(fleet.credentials, today), enough)

  spec covers = every day: Day {
    paths.stay_valid(enough, advice.followed(credentials, today, day), day)
  }

  claim if covers { advice.is_safe_with(fleet, credentials, today) }

  if covers {
    prove every batch in fleet.batches {
      every day: Day {
        if Search { catalog: fleet.catalog, credentials: enough, day }.has_path(batch.version) {
          Search {
            catalog: fleet.catalog,
            credentials: advice.followed(credentials, today, day),
            day,
          }.has_path(batch.version)
        }
      }
    }
  }
}

// Each endpoint stays open through the needs of its credentials.
spec fn Endpoints.covers(self, fleet: Fleet, needs: [Need?]) -> Bool {
  needs.size == fleet.credentials.size and every at, credential in fleet.credentials {
    every view in @endpoints {
      if view.endpoint == credential.address() and needs[at] is some(need) {
        view.keep_open_through is some(last) and need.through <= last.day_number()
      }
    }
  }
}

// `closed` is the credentials as they'd be if each were retired after its need.
proof fn following_is_safe(
  advice: Endpoints,
  fleet: Fleet,
  closed: [Credential],
  needs: [Need?],
  plans_stand: Bool,
  today: Day,
) {
  spec lifted = unplanned(fleet.credentials, today)

  require advice.covers(fleet, needs), closed.size == needs.size
  require fleet.keeps_paths_of(lifted, closed)
  require every at, credential in closed { schedule.ends_after(credential, needs[at], today) }
  require every day: Day { paths.stay_valid(closed, lifted, day) }
  require every at, credential in fleet.credentials {
    if plans_stand and credential.pending_plan(today) is some(on) and needs[at] is some(need) {
      need.through < on
    }
  }

  claim advice.is_safe_with(fleet, lifted, today)
  claim if plans_stand { advice.is_safe_with(fleet, fleet.credentials, today) }

  prove every day: Day {
    paths.stay_valid(closed, advice.followed(lifted, today, day), day)
  }

  prove if plans_stand {
    every day: Day {
      paths.stay_valid(closed, advice.followed(fleet.credentials, today, day), day)
    }
  }

  covering_is_safe(advice, fleet, closed, lifted, today)

  // Safe plans end nothing before the schedule does, so the same goes with them in place.
  covering_is_safe(advice, fleet, closed, fleet.credentials, today)
}
