// Why closing whole endpoints is as safe as retiring their credentials one by one.
part of endpoints

// The advice is safe if it leaves valid all of some credentials that are known to be enough.
proof fn covering_is_safe(
  advice: Endpoints,
  fleet: Fleet,
  enough: [Credential],
  credentials: [Credential],
  today: Day,
) {
  require fleet.keeps_paths_of(unplanned(fleet.credentials, today), enough)

  spec covers = every day: Day {
    paths.stay_valid(enough, advice.followed(credentials, today, day), day)
  }

  claim if covers { advice.is_safe_with(fleet, credentials, today) }

  if covers {
    prove every batch in fleet.batches {
      every day: Day {
        if Search { catalog: fleet.catalog, credentials: enough, day }.has_path(batch.version) {
          Search {
            catalog: fleet.catalog,
            credentials: advice.followed(credentials, today, day),
            day,
          }.has_path(batch.version)
        }
      }
    }
  }
}
