// Counts each batch's lost days: those of its support, from today on, when it has no path.
import ./days
import ./fleet { Fleet, Shipment }
import ./paths { Search }
import ./records { Credential, Day, last_day }

// Which versions have no path, on all of these days.
pub data Period { first: Day, last: Day, is_stranded: List<Bool> }

// Returns the periods from today on, in order, as they'd be with these credentials.
pub fn timeline(fleet: Fleet, credentials: [Credential], today: Day) -> List<Period> {
  var periods = List<Period>(), next: Int = today
  while next <= last_day {
    search = Search { catalog: fleet.catalog, credentials, day: next }
    is_stranded = search.next_moves().map(move => move is :stranded)
    last = days.holds_through(search)
    periods.push(Period { first: next, last, is_stranded })
    next = last + 1
  }

  periods
}

pub fn first(periods: [Period], batch: Shipment) -> Day? {
  period = try periods.first_where(it => it.is_stranded[batch.version])
  if period.first <= batch.supported_through { period.first } else { none }
}

pub fn count(periods: [Period], batch: Shipment) -> Int {
  var total = 0
  for period in periods {
    if batch.supported_through < period.first { break }
    if period.is_stranded[batch.version] {
      total += min(period.last, batch.supported_through) - period.first + 1
    }
  }

  total
}
