// The parts that the reports share.
import json { Json }
import time
import server/http
import ./endings { Loss }
import ./records { Day, LostBatch, date_of }

// A report that tests every credential takes seconds if all of the quotas are used up.
pub const for_every_credential = http.Options { time_limit: 120s }

// As in ?on=2030-01-01. It's today if it's left out. src/queries.stet lists the routes that take
// it.
pub data OnDay { on: time.Date? }
pub OnDay is http.Query { null_is_none = false }

pub fn OnDay.day(self, today: Day) -> Day { @on?.day_number() else today }

pub spec fn describes(rows: [LostBatch], losses: [Loss]) -> Bool {
  rows.size == losses.size and every i, row in rows {
    row.batch == losses[i].batch.name
      and row.units == losses[i].batch.units
      and row.on.day_number() == losses[i].day
      and row.under_support == (losses[i].day <= losses[i].batch.supported_through)
  }
}

pub fn describe(losses: [Loss]) -> List<LostBatch> {
  claim describes(result, losses)

  losses.map(loss => LostBatch {
    batch: loss.batch.name,
    units: loss.batch.units,
    on: date_of(loss.day),
    under_support: loss.is_under_support(),
  })
}

pub data Tally is Json { units: Int, supported_units: Int, batches: List<LostBatch> }

pub spec fn Tally.adds_up(self) -> Bool {
  @units == @batches.sum(row => row.units)
    and @supported_units == @batches.filter(row => row.under_support).sum(row => row.units)
}

pub fn tally(take batches: List<LostBatch>) -> Tally {
  claim result.batches == old batches and result.adds_up()

  units = batches.sum(batch => Int(batch.units))
  supported_units = batches.sum(batch => if batch.under_support { batch.units } else { 0 })
  Tally { units, supported_units, batches }
}
