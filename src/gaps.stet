// The days of a batch's support on which it will have no path, and why.
import ./days
import ./fleet { Fleet, Shipment }
import ./paths { Search }
import ./records { Day }

pub type Cause = no_release | cannot_connect | current_cannot_connect | no_chain

// A longest run of lost days that have one cause.
pub data Gap { from: Day, through: Day, cause: Cause }

// Returns the first cause that applies, or none if the version has a path.
fn cause_of(search: Search, version: Size) -> Cause? {
  if search.next_moves()[version] is not :stranded { return none }

  product = search.catalog.versions[version].product
  current = search.catalog.current_of(product, search.day) else return :no_release
  if not search.is_online(version) { return :cannot_connect }
  if not search.is_online(current) { return :current_cannot_connect }
  :no_chain
}

pub fn find(fleet: Fleet, batch: Shipment, today: Day) -> List<Gap> {
  var gaps = List<Gap>(), next: Int = today
  while next <= batch.supported_through {
    search = fleet.search(next)
    through = min(days.holds_through(search), batch.supported_through)
    if cause_of(search, batch.version) is some(cause) {
      if gaps.last() is some(last) and last.through + 1 == next and last.cause == cause {
        gaps[gaps.size - 1].through = through
      } else {
        gaps.push(Gap { from: next, through, cause })
      }
    }

    next = through + 1
  }

  gaps
}
