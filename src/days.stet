// Paths only change on a day when a credential or its outage starts or ends, or firmware is
// released. So one search answers for all of the days between two of those.
import ./catalog { Catalog }
import ./paths { Search, is_valid }
import ./records { Credential, Day, last_day }

pub spec fn is_alike(catalog: Catalog, credentials: [Credential], one: Int, other: Int) -> Bool {
  (every credential in credentials { is_valid(credential, one) == is_valid(credential, other) })
    and (every version in catalog.versions {
      (version.released_on <= one) == (version.released_on <= other)
    })
}

// Through the day that this returns, the credential stays valid, or stays invalid.
fn last_steady_day(credential: Credential, day: Day) -> Day {
  claim result >= day
  claim every later in day..=result { is_valid(credential, later) == is_valid(credential, day) }

  var last: Day = last_day
  if day < credential.valid_from { last = credential.valid_from - 1 }
  end = credential.ends_on()
  if day < end <= last { last = end - 1 }

  for outage in credential.outages {
    if day < outage.from <= last { last = outage.from - 1 }
    if day <= outage.through < last { last = outage.through }
  }

  last
}

fn last_alike_day(catalog: Catalog, credentials: [Credential], day: Day) -> Day {
  claim result >= day
  claim every later in day..=result { is_alike(catalog, credentials, day, later) }

  var last: Day = last_day
  for credential in credentials { last = min(last, last_steady_day(credential, day)) }

  for version in catalog.versions {
    if day < version.released_on <= last { last = version.released_on - 1 }
  }

  last
}

// Returns the last day through which the search's answers are sure to stay as they are.
pub fn holds_through(search: Search) -> Day {
  claim result >= search.day
  claim every day in search.day..=result {
    is_alike(search.catalog, search.credentials, search.day, day)
  }

  claim every day: Day {
    if search.day <= day <= result {
      every version: Size {
        Search { ..search, day }.has_path(version) == search.has_path(version)
      }
    }
  }

  last = last_alike_day(search.catalog, search.credentials, search.day)
  prove every day: Day {
    if search.day <= day <= last {
      every version: Size {
        Search { ..search, day }.has_path(version) == search.has_path(version)
      }
    }
  } by {
    paths.paths_carry_over(search, Search { ..search, day })
  }

  last
}
