// Works out which credentials have to stay valid for longer, and until when, to win back every lost
// day that can be won back.
import ./days
import ./fleet { Fleet }
import ./lost_days { Period }
import ./paths { Search }
import ./records { Credential, Day, last_day }

// The most that renewals and canceled plans could do, from today on.
fn utmost(credentials: [Credential], is_withdrawn: [Bool]) -> List<Credential> {
  List.filled_by(credentials.size, at => if is_withdrawn[at] {
    credentials[at]
  } else {
    Credential { ..credentials[at], expires_on: last_day, retired_on: none }
  })
}

// Returns the last day on which each version has a batch under support.
fn ends_of_support(fleet: Fleet) -> List<Day?> {
  var ends: List<Day?> = List.filled(fleet.catalog.versions.size, none)
  for batch in fleet.batches {
    through = batch.supported_through
    ends[batch.version] = max(ends[batch.version] else through, through)
  }

  ends
}

// Returns, in order, the last day of each run in which nothing changes for the best credentials and
// no version's support ends. Others only end sooner, so if they're enough on that day, they're
// enough for the whole run.
fn deciding_days(fleet: Fleet, best: [Credential], ends: [Day?], today: Day) -> List<Day> {
  var found = List<Day>(), next: Int = today
  while next <= last_day {
    var last = days.holds_through(Search { catalog: fleet.catalog, credentials: best, day: next })
    for end in ends {
      if end is some(through) and next <= through < last { last = through }
    }

    found.push(last)
    next = last + 1
  }

  found
}

// The versions that have a supported batch on the search's day, and a path.
fn served_versions(search: Search, ends: [Day?]) -> List<Size> {
  var versions = List<Size>()
  for version, move in search.next_moves() {
    is_supported = ends[version] is some(through) and search.day <= through
    if is_supported and move is not :stranded { versions.push(version) }
  }

  versions
}

fn serves_all(fleet: Fleet, credentials: [Credential], day: Day, versions: [Size]) -> Bool {
  moves = Search { catalog: fleet.catalog, credentials, day }.next_moves()
  versions.all(version => moves[version] is not :stranded)
}

// Returns the day through which each credential has to be kept valid, or none if it can stay as it
// is. Going back from the last day, a credential is listed on the first day that it's needed, and
// can then be counted on. That takes a few searches a day, and more only on a day that lists one.
pub fn last_days(fleet: Fleet, is_withdrawn: [Bool], today: Day) -> List<Day?> {
  best = utmost(fleet.credentials, is_withdrawn)
  ends = ends_of_support(fleet)
  positions = List.filled_by(best.size, at => Size(at))
  oldest_first = positions.sorted_by(at => (best[at].valid_from, at))  // Positions go by name.

  var through: List<Day?> = List.filled(best.size, none), kept = copy fleet.credentials
  for day in reverse deciding_days(fleet, best, ends, today) {
    wanted = served_versions(Search { catalog: fleet.catalog, credentials: best, day }, ends)
    if serves_all(fleet, kept, day, wanted) { continue }

    kept = copy best
    for at in oldest_first {
      if through[at] is not none { continue }
      kept[at] = fleet.credentials[at]
      if serves_all(fleet, kept, day, wanted) { continue }
      kept[at] = best[at]
      through[at] = day
    }
  }

  through
}

// The credentials from today on, if each is kept valid through its day and no longer.
pub fn follow(credentials: [Credential], through: [Day?]) -> List<Credential> {
  List.filled_by(credentials.size, at => {
    credential = credentials[at]
    end = (through[at] else return credential) + 1
    Credential {
      ..credential,
      expires_on: max(credential.expires_on, end),
      retired_on: credential.retired_on.map(on => max(on, end)),
    }
  })
}

// Counts the units of the batches that would lose a day if this credential alone weren't rescued.
// `periods` is the timeline of the rescued credentials.
pub fn units_that_need(fleet: Fleet, rescued: [Credential], periods: [Period], at: Size) -> Int {
  var others = copy rescued
  others[at] = fleet.credentials[at]

  var first_lost: List<Day?> = List.filled(fleet.catalog.versions.size, none)
  for period in periods {
    day = max(period.first, others[at].ends_on())
    if period.last < day or not rescued[at].is_valid_on(day) { continue }
    for version, move in Search { catalog: fleet.catalog, credentials: others, day }.next_moves() {
      if move is :stranded and not period.is_stranded[version] and first_lost[version] is none {
        first_lost[version] = day
      }
    }
  }

  fleet.batches.sum(batch => {
    is_hit = first_lost[batch.version] is some(day) and day <= batch.supported_through
    if is_hit { Int(batch.units) } else { 0 }
  })
}
