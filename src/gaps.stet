// The days of a batch's support on which it will have no path, and why.
import ./days
import ./fleet { Fleet, Shipment }
import ./paths { Search }
import ./records { Day }

pub type Cause = no_release | cannot_connect | current_cannot_connect | no_chain

// A longest run of lost days that have one cause.
pub data Gap { from: Day, through: Day, cause: Cause }

// Returns the first cause that applies, or none if the version has a path.
fn cause_of(search: Search, version: Size) -> Cause? {
  claim (result is none) == search.has_path(version)

  if search.next_moves()[version] is not :stranded { return none }

  product = search.catalog.versions[version].product
  current = search.catalog.current_of(product, search.day) else return :no_release
  if not search.is_online(version) { return :cannot_connect }
  if not search.is_online(current) { return :current_cannot_connect }
  :no_chain
}

// Before the day `end`, the gaps have just the days from today on when the version has no path.
spec fn covers_exactly(gaps: [Gap], fleet: Fleet, version: Size, today: Day, end: Int) -> Bool {
  (every gap in gaps { today <= gap.from <= gap.through < end }) and every day: Day {
    if today <= day < end {
      gaps.any(gap => gap.from <= day <= gap.through) == not fleet.search(day).has_path(version)
    }
  }
}

pub fn find(fleet: Fleet, batch: Shipment, today: Day) -> List<Gap> {
  claim covers_exactly(result, fleet, batch.version, today, batch.supported_through + 1)
  claim terminates

  var gaps = List<Gap>(), next: Int = today
  while next <= batch.supported_through {
    invariant today <= next <= max(today, batch.supported_through + 1)

    search = fleet.search(next)
    through = min(days.holds_through(search), batch.supported_through)
    if cause_of(search, batch.version) is some(cause) {
      if gaps.last() is some(last) and last.through + 1 == next and last.cause == cause {
        gaps[gaps.size - 1].through = through
      } else {
        gaps.push(Gap { from: next, through, cause })
      }
    }

    next = through + 1
  }

  gaps
}
