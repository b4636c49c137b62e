// Counts each batch's lost days: those of its support, from today on, when it has no path.
part proofs/lost_days

import ./catalog { Catalog }
import ./days
import ./fleet { Shipment }
import ./paths { Search }
import ./records { Credential, Day, last_day }

// The days from today on, as they'd be with these credentials.
pub data Future { catalog: read Catalog, credentials: [Credential], today: Day }

pub spec fn Future.has_path(self, version: Size, day: Day) -> Bool {
  Search { catalog: @catalog, credentials: @credentials, day }.has_path(version)
}

pub spec fn Future.is_lost(self, batch: Shipment, day: Int) -> Bool {
  @today <= day <= batch.supported_through and not @has_path(batch.version, day)
}

pub spec fn Future.count_before(self, batch: Shipment, end: Int) -> Int {
  range_list(@today, end).count(day => @is_lost(batch, day))
}

// Which versions have no path, on all of these days.
pub data StrandingPeriod { first: Day, last: Day, is_stranded: List<Bool> }

pub spec fn Future.is_told_by(self, period: StrandingPeriod) -> Bool {
  @today <= period.first <= period.last
    and period.is_stranded.size == @catalog.versions.size
    and every day: Day {
      if period.first <= day <= period.last {
        every version in 0..period.is_stranded.size {
          period.is_stranded[version] == not @has_path(version, day)
        }
      }
    }
}

// The day after the first `count` periods.
pub spec fn Future.day_after(self, periods: [StrandingPeriod], count: Int) -> Int {
  if 0 < count <= periods.size { periods[count - 1].last + 1 } else { @today }
}

// The periods are right, and follow each other from today to the end of the calendar.
pub spec fn Future.is_timeline(self, periods: [StrandingPeriod]) -> Bool {
  @day_after(periods, periods.size) > last_day and every i, period in periods {
    period.first == @day_after(periods, i) and @is_told_by(period)
  }
}

pub fn Future.timeline(self) -> List<StrandingPeriod> {
  claim @is_timeline(result)
  claim terminates

  var periods = List<StrandingPeriod>(), next: Int = @today
  while next <= last_day {
    invariant @today <= next and next == @day_after(periods, periods.size)

    search = Search { catalog: @catalog, credentials: @credentials, day: next }
    is_stranded = search.next_moves().map(move => move is :stranded)
    last = days.holds_through(search)
    periods.push(StrandingPeriod { first: next, last, is_stranded })
    next = last + 1
  }

  periods
}

pub fn Future.first_lost(self, periods: [StrandingPeriod], batch: Shipment) -> Day? {
  proved require @is_timeline(periods)
  require batch.version < @catalog.versions.size
  claim if result is some(first) { @is_lost(batch, first) }
  claim every day: Day {
    if @is_lost(batch, day) { result is some(first) and first <= day }
  }

  for done, period in periods {
    invariant every day: Day {
      if day < @day_after(periods, done) { not @is_lost(batch, day) }
    }

    if batch.supported_through < period.first { return none }
    if period.is_stranded[batch.version] { return period.first }
  }

  none
}

pub fn Future.count_lost(self, periods: [StrandingPeriod], batch: Shipment) -> Int {
  proved require @is_timeline(periods)
  require batch.version < @catalog.versions.size
  claim result == @count_before(batch, batch.supported_through + 1)

  var total = 0
  for done, period in periods {
    invariant total
      == @count_before(batch, min(@day_after(periods, done), batch.supported_through + 1))

    if batch.supported_through < period.first { break }
    end = min(period.last, batch.supported_through) + 1
    proof count_adds_a_run(self, batch, period.first, end, period.is_stranded[batch.version])
    if period.is_stranded[batch.version] { total += end - period.first }
  }

  total
}
