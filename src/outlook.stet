// The routes that say what happens to devices that wake up on a given day.
import error
import json { Json }
import time
import server/http { Request, SignedIn }
import server/verbs { Verbs }
import ./endings { Loss }
import ./fleet { Fleet }
import ./midnight
import ./on_record { Step }
import ./paths { Path }
import ./records { Day, Name, date_of }
import ./reports { OnDay, Tally }
import ./state { State }

pub fn add_routes(edit router: http.Router<Text>) {
  router.read("GET /batches/:name/path", show_path)
  router.read("GET /stranded", list_stranded)
}

data StepView is Json { from: Text, to: Text, credential: Text, endpoint: Text }
data ArrivalView is Json { firmware: Text, credential: Text, endpoint: Text }
data PathView is Json { steps: List<StepView>, ends_at: ArrivalView }

data BatchPath { batch: Text, on: time.Date, under_support: Bool, path: PathView? }
BatchPath is Json { writes_null = true }

spec fn PathView.chain(self) -> [Step] {
  @steps.map(step => Step { from: step.from, to: step.to, credential: step.credential })
}

fn view(fleet: Fleet, start: Size, path: Path) -> PathView {
  steps = path.steps.map(step => StepView {
    from: fleet.version_names.name_at(step.from),
    to: fleet.version_names.name_at(step.to),
    credential: fleet.credential_names.name_at(step.credential),
    endpoint: fleet.credentials[step.credential].endpoint,
  })

  ends_at = ArrivalView {
    firmware: fleet.version_names.name_at(path.steps.last()?.to else start),
    credential: fleet.credential_names.name_at(path.connects_with),
    endpoint: fleet.credentials[path.connects_with].endpoint,
  }

  PathView { steps, ends_at }
}

fn path_from(state: State, shipped: Text, day: Day) -> PathView? {
  claim (result is not none) == on_record.has_path(state, day, shipped)
  claim if result is some(path) {
    on_record.is_shortest_path(state, day, shipped, path.chain())
  }

  claim if result is some(path) {
    path.ends_at.firmware == on_record.installed(shipped, path.chain(), path.steps.size)
      and on_record.can_connect(state, day, path.ends_at.firmware, path.ends_at.credential)
  }

  claim if result is some(path) {
    state.credentials.row(path.ends_at.credential)?.endpoint == path.ends_at.endpoint
      and every step in path.steps {
        state.credentials.row(step.credential)?.endpoint == step.endpoint
      }
  }

  loaded = fleet.load(state, day)
  start = loaded.version_names.position(shipped)
  proof on_record.paths_agree(loaded, state)
  path = try loaded.search(day).find_path(start)
  shown = view(loaded, start, path)
  proof on_record.stays_shortest(loaded, state, day, start, shipped, path.steps, shown.chain())
  shown
}

fn show_path(_: SignedIn<Text>, request: Request, name: Name, asked: OnDay) -> BatchPath {
  midnight.read(request, (state, today) => {
    day = asked.day(today)
    batch = error.found(state.batches.get(name))
    BatchPath {
      batch: name,
      on: date_of(day),
      under_support: day <= batch.supported_through,
      path: path_from(state, batch.firmware, day),
    }
  })
}

fn stranded_on(state: State, day: Day) -> Tally {
  spec stored = state.batches.entries()
  claim result.adds_up()
  claim every (name, batch) in stored {
    result.batches.any(row => row.batch == name)
      == not on_record.has_path(state, day, batch.firmware)
  }

  // The harm: a unit is counted twice, or not at all.
  claim result.units == stored.sum(((_, batch)) => {
    if on_record.has_path(state, day, batch.firmware) { 0 } else { Int(batch.units) }
  })

  loaded = fleet.load(state, day)
  moves = loaded.search(day).next_moves()
  proof on_record.paths_agree(loaded, state)
  prove every i, batch in loaded.batches {
    (moves[batch.version] is :stranded) == not on_record.has_path(state, day, stored[i].1.firmware)
  }

  prove every i, batch in loaded.batches {
    batch.units == stored[i].1.units and batch.name == stored[i].0
  }

  stranded = loaded.batches.filter(batch => moves[batch.version] is :stranded)
  prove stranded.sum(batch => batch.units)
    == loaded.batches.sum(batch => if moves[batch.version] is :stranded {
      Int(batch.units)
    } else {
      0
    })

  rows = reports.describe(stranded.map(batch => Loss { batch, day }))
  prove rows.size == stranded.size and every i, row in rows {
    row.units == stranded[i].units and row.batch == stranded[i].name
  }

  prove every j in 0..stored.size {
    every i in 0..j { stored[i].0 != stored[j].0 }
  }

  reports.tally(rows)
}

fn list_stranded(_: SignedIn<Text>, request: Request, asked: OnDay) -> Tally {
  midnight.read(request, (state, today) => stranded_on(state, asked.day(today)))
}
