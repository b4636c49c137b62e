// The routes that say which promises of support will break.
import error
import json { Json }
import time
import server/http { Request, SignedIn }
import server/verbs { Verbs }
import ./fleet { Fleet }
import ./gaps { Cause }
import ./lost_days
import ./midnight
import ./records { Day, Name, Units, date_of }

pub fn add_routes(edit router: http.Router<Text>) {
  router.read("GET /batches/:name/forecast", show_batch)
  router.read("GET /forecast", show)
}

data GapView is Json { from: time.Date, through: time.Date, cause: Cause }
data BatchForecast is Json { batch: Text, gaps: List<GapView> }

fn show_batch(_: SignedIn<Text>, request: Request, name: Name) -> BatchForecast {
  midnight.read(request, (state, today) => {
    loaded = fleet.load(state)
    batch = error.found(loaded.batches.first_where(it => it.name == name))
    views = gaps.find(loaded, batch, today).map(gap => GapView {
      from: date_of(gap.from),
      through: date_of(gap.through),
      cause: gap.cause,
    })

    BatchForecast { batch: name, gaps: views }
  })
}

data BrokenPromise is Json { batch: Text, units: Units, from: time.Date, days: Int }
data Forecast is Json { units: Int, batches: List<BrokenPromise> }

fn forecast(fleet: Fleet, today: Day) -> Forecast {
  periods = lost_days.timeline(fleet, fleet.credentials, today)
  var batches = List<BrokenPromise>()
  for batch in fleet.batches {
    from = lost_days.first(periods, batch) else continue
    batches.push(BrokenPromise {
      batch: batch.name,
      units: batch.units,
      from: date_of(from),
      days: lost_days.count(periods, batch),
    })
  }

  batches.sort_by(row => (row.from.day_number(), row.batch[..]))
  Forecast { units: batches.sum(row => Int(row.units)), batches }
}

fn show(_: SignedIn<Text>, request: Request) -> Forecast {
  midnight.read(request, (state, today) => forecast(fleet.load(state), today))
}
