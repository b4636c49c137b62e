// The routes that say what happens to devices that wake up on a given day.
import error
import json { Json }
import time
import server/http { Request, SignedIn }
import server/verbs { Verbs }
import ./endings { Loss }
import ./fleet { Fleet }
import ./paths { Path }
import ./records { Name, date_of, day_of }
import ./reports { OnDay, Tally }
import ./state { database }

pub fn add_routes(edit router: http.Router<Text>) {
  router.read("GET /batches/:name/path", show_path)
  router.read("GET /stranded", list_stranded)
}

data StepView is Json { from: Text, to: Text, credential: Text, endpoint: Text }
data ArrivalView is Json { firmware: Text, credential: Text, endpoint: Text }
data PathView is Json { steps: List<StepView>, ends_at: ArrivalView }

data BatchPath { batch: Text, on: time.Date, under_support: Bool, path: PathView? }
BatchPath is Json { writes_null = true }

fn view(fleet: Fleet, start: Size, path: Path) -> PathView {
  steps = path.steps.map(step => StepView {
    from: fleet.version_names.name_at(step.from),
    to: fleet.version_names.name_at(step.to),
    credential: fleet.credential_names.name_at(step.credential),
    endpoint: fleet.credentials[step.credential].endpoint,
  })

  ends_at = ArrivalView {
    firmware: fleet.version_names.name_at(path.steps.last()?.to else start),
    credential: fleet.credential_names.name_at(path.connects_with),
    endpoint: fleet.credentials[path.connects_with].endpoint,
  }

  PathView { steps, ends_at }
}

fn show_path(_: SignedIn<Text>, request: Request, name: Name, asked: OnDay) -> BatchPath {
  day = asked.day(day_of(Clock.now()))
  database.read(request, state => {
    batch = error.found(state.batches.get(name))
    loaded = fleet.load(state)
    start = loaded.version_names.position(batch.firmware)
    path = loaded.search(day).find_path(start)
    BatchPath {
      batch: name,
      on: date_of(day),
      under_support: day <= batch.supported_through,
      path: path.map(found => view(loaded, start, found)),
    }
  })
}

fn list_stranded(_: SignedIn<Text>, request: Request, asked: OnDay) -> Tally {
  day = asked.day(day_of(Clock.now()))
  database.read(request, state => {
    loaded = fleet.load(state)
    moves = loaded.search(day).next_moves()
    stranded = loaded.batches.filter(batch => moves[batch.version] is :stranded)
    reports.tally(reports.describe(stranded.map(batch => Loss { batch, day })))
  })
}
