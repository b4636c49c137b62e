// The parts that the replies about stranded batches share.
import json { Json }
import time
import server/http
import ./endings { Loss }
import ./records { Day, date_of }

// As in ?on=2030-01-01. It's today if it's left out.
pub data OnDay is http.Query { on: time.Date? }

pub fn OnDay.day(self, today: Day) -> Day { @on?.day_number() else today }

pub data LossView is Json { batch: Text, units: Int, on: time.Date, under_support: Bool }
pub data Tally is Json { units: Int, supported_units: Int, batches: List<LossView> }

pub fn tally(losses: [Loss]) -> Tally {
  Tally {
    units: losses.sum(loss => Int(loss.batch.units)),
    supported_units: losses.sum(loss => if loss.is_under_support() { loss.batch.units } else { 0 }),
    batches: losses.map(loss => LossView {
      batch: loss.batch.name,
      units: loss.batch.units,
      on: date_of(loss.day),
      under_support: loss.is_under_support(),
    }),
  }
}
