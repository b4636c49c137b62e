// The routes that say which promises of support will break, and what would keep them.
import error
import json { Json }
import time
import server/http { Request, SignedIn }
import server/verbs { Verbs }
import ./fleet { Fleet, Shipment }
import ./gaps { Cause }
import ./lost_days { Future }
import ./midnight
import ./on_record
import ./records { Day, Name, Units, date_of }
import ./reports
import ./rescue { Rescue }
import ./state { State }

pub fn add_routes(edit router: http.Router<Text>) {
  router.read("GET /batches/:name/forecast", show_batch)
  router.with(reports.for_every_credential, group => group.read("GET /forecast", show))
}

data GapView is Json { from: time.Date, through: time.Date, cause: Cause }
data BatchForecast is Json { batch: Text, gaps: List<GapView> }

fn show_batch(_: SignedIn<Text>, request: Request, name: Name) -> BatchForecast {
  midnight.read(request, (state, today) => {
    loaded = fleet.load(state, today)
    batch = error.found(loaded.batches.first_where(it => it.name == name))
    views = gaps.find(loaded, batch, today).map(gap => GapView {
      from: date_of(gap.from),
      through: date_of(gap.through),
      cause: gap.cause,
    })

    BatchForecast { batch: name, gaps: views }
  })
}

data BrokenPromise is Json {
  batch: Text,
  units: Units,
  from: time.Date,
  days: Int,
  days_after_rescue: Int,
}

spec fn BrokenPromise.is_about(self, batch: Shipment, now: Future, rescued: Future) -> Bool {
  @batch == batch.name
    and @units == batch.units
    and now.is_lost(batch, @from.day_number())
    and (every day: Day {
      if now.is_lost(batch, day) { @from.day_number() <= day }
    })
    and @days == now.count_before(batch, batch.supported_through + 1)
    and @days_after_rescue == rescued.count_before(batch, batch.supported_through + 1)
}

// The rows are of just the batches that have a lost day. That none is listed twice is only tested.
spec fn lists_exactly(
  rows: [BrokenPromise],
  batches: [Shipment],
  now: Future,
  rescued: Future,
) -> Bool {
  (every row in rows {
    any batch in batches { row.is_about(batch, now, rescued) }
  })
    and (every batch in batches {
      every day: Day {
        if now.is_lost(batch, day) {
          any row in rows { row.batch == batch.name }
        }
      }
    })
}

fn broken_promises(batches: [Shipment], now: Future, rescued: Future) -> List<BrokenPromise> {
  claim lists_exactly(result, batches, now, rescued)

  (periods, rescued_periods) = (now.timeline(), rescued.timeline())
  var rows = List<BrokenPromise>()
  for done, batch in batches {
    invariant lists_exactly(rows, batches[..done], now, rescued)

    from = now.first_lost(periods, batch) else continue
    rows.push(BrokenPromise {
      batch: batch.name,
      units: batch.units,
      from: date_of(from),
      days: now.count_lost(periods, batch),
      days_after_rescue: rescued.count_lost(rescued_periods, batch),
    })
  }

  rows.sort_by(row => (row.from.day_number(), row.batch[..]))
  rows
}

data Entry is Json { credential: Text, through: time.Date, renew: Bool, replan: Bool, units: Int }
data Forecast is Json { units: Int, batches: List<BrokenPromise>, rescue: List<Entry> }

fn entries(fleet: Fleet, found: Rescue, today: Day) -> List<Entry> {
  claim every at, through in found.through {
    if through is some(day) and at < fleet.credentials.size {
      any row in result { row.is_about(fleet, at, day) }
    }
  }

  claim every row in result {
    any at, through in found.through { through is some(day) and row.is_about(fleet, at, day) }
  }

  units = found.units_at_stake(fleet, today)
  var rows = List<Entry>()
  for at, credential in fleet.credentials {
    through = found.through[at] else continue
    rows.push(Entry {
      credential: fleet.credential_names.name_at(at),
      through: date_of(through),
      renew: credential.expires_on <= through,
      replan: credential.pending_plan(today) is some(on) and on <= through,
      units: units[at],
    })
  }

  rows
}

spec fn Entry.is_about(self, fleet: Fleet, at: Size, through: Day) -> Bool {
  fleet.credential_names.is_at(@credential, at) and @through.day_number() == through
}

fn forecast(state: State, today: Day) -> Forecast {
  spec stored = state.batches.entries()

  // The harm: a promise will break and nobody is warned, or a warning is false.
  claim every (name, batch) in stored {
    result.batches.any(row => row.batch == name) == any day: Day {
      today <= day <= batch.supported_through and not on_record.has_path(state, day, batch.firmware)
    }
  }

  claim result.units == result.batches.sum(row => row.units)
  claim every entry in result.rescue { not on_record.is_withdrawn(state, entry.credential, today) }

  loaded = fleet.load(state, today)
  found = rescue.find(loaded, today)
  now = Future { catalog: loaded.catalog, credentials: loaded.credentials, today }
  rescued = Future { ..now, credentials: found.credentials }
  batches = broken_promises(loaded.batches, now, rescued)
  proof on_record.paths_agree(loaded, state)
  prove every j in 0..stored.size {
    every i in 0..j { stored[i].0 != stored[j].0 }
  }

  prove every i, batch in loaded.batches {
    batch.name == stored[i].0 and every day: Day {
      now.is_lost(batch, day)
        == (today <= day <= stored[i].1.supported_through
          and not on_record.has_path(state, day, stored[i].1.firmware))
    }
  }

  Forecast {
    units: batches.sum(row => Int(row.units)),
    batches,
    rescue: entries(loaded, found, today),
  }
}

fn show(_: SignedIn<Text>, request: Request) -> Forecast {
  midnight.read(request, (state, today) => forecast(state, today))
}
