// The parts that the reports share.
import json { Json }
import time
import server/http
import ./endings { Loss }
import ./records { Day, LostBatch, date_of }

// A report that tests every credential takes seconds if all of the quotas are used up.
pub const for_every_credential = http.Options { time_limit: 120s }

// As in ?on=2030-01-01. It's today if it's left out.
pub data OnDay is http.Query { on: time.Date? }

pub fn OnDay.day(self, today: Day) -> Day { @on?.day_number() else today }

pub fn describe(losses: [Loss]) -> List<LostBatch> {
  losses.map(loss => LostBatch {
    batch: loss.batch.name,
    units: loss.batch.units,
    on: date_of(loss.day),
    under_support: loss.is_under_support(),
  })
}

pub data Tally is Json { units: Int, supported_units: Int, batches: List<LostBatch> }

pub fn tally(take batches: List<LostBatch>) -> Tally {
  units = batches.sum(batch => Int(batch.units))
  supported_units = batches.sum(batch => if batch.under_support { batch.units } else { 0 })
  Tally { units, supported_units, batches }
}
