// The routes that say which promises of support will break, and what would keep them.
import error
import json { Json }
import time
import server/http { Request, SignedIn }
import server/verbs { Verbs }
import ./fleet { Fleet }
import ./gaps { Cause }
import ./lost_days { Period }
import ./midnight
import ./records { Day, Name, Units, date_of }
import ./reports
import ./rescue
import ./state { State }

pub fn add_routes(edit router: http.Router<Text>) {
  router.read("GET /batches/:name/forecast", show_batch)
  router.with(reports.for_every_credential, group => group.read("GET /forecast", show))
}

data GapView is Json { from: time.Date, through: time.Date, cause: Cause }
data BatchForecast is Json { batch: Text, gaps: List<GapView> }

fn show_batch(_: SignedIn<Text>, request: Request, name: Name) -> BatchForecast {
  midnight.read(request, (state, today) => {
    loaded = fleet.load(state)
    batch = error.found(loaded.batches.first_where(it => it.name == name))
    views = gaps.find(loaded, batch, today).map(gap => GapView {
      from: date_of(gap.from),
      through: date_of(gap.through),
      cause: gap.cause,
    })

    BatchForecast { batch: name, gaps: views }
  })
}

data BrokenPromise is Json {
  batch: Text,
  units: Units,
  from: time.Date,
  days: Int,
  days_after_rescue: Int,
}

// `now` and `after` are the timelines without the rescue and with it.
fn broken_promises(fleet: Fleet, now: [Period], after: [Period]) -> List<BrokenPromise> {
  var rows = List<BrokenPromise>()
  for batch in fleet.batches {
    from = lost_days.first(now, batch) else continue
    rows.push(BrokenPromise {
      batch: batch.name,
      units: batch.units,
      from: date_of(from),
      days: lost_days.count(now, batch),
      days_after_rescue: lost_days.count(after, batch),
    })
  }

  rows.sort_by(row => (row.from.day_number(), row.batch[..]))
  rows
}

data Entry is Json { credential: Text, through: time.Date, renew: Bool, replan: Bool, units: Int }
data Forecast is Json { units: Int, batches: List<BrokenPromise>, rescue: List<Entry> }

fn forecast(state: State, today: Day) -> Forecast {
  loaded = fleet.load(state)
  is_withdrawn = loaded.credential_names.names.map(name => state.is_withdrawn(name, today))
  last_days = rescue.last_days(loaded, is_withdrawn, today)
  rescued = rescue.follow(loaded.credentials, last_days)
  after = lost_days.timeline(loaded, rescued, today)

  var entries = List<Entry>()
  for at, credential in loaded.credentials {
    through = last_days[at] else continue
    entries.push(Entry {
      credential: loaded.credential_names.name_at(at),
      through: date_of(through),
      renew: credential.expires_on <= through,
      replan: credential.pending_plan(today) is some(on) and on <= through,
      units: rescue.units_that_need(loaded, rescued, after, at),
    })
  }

  batches = broken_promises(loaded, lost_days.timeline(loaded, loaded.credentials, today), after)
  Forecast { units: batches.sum(row => Int(row.units)), batches, rescue: entries }
}

fn show(_: SignedIn<Text>, request: Request) -> Forecast {
  midnight.read(request, (state, today) => forecast(state, today))
}
