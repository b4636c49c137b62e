// The routes that say which promises of support will break.
import error
import json { Json }
import time
import server/http { Request, SignedIn }
import server/verbs { Verbs }
import ./fleet
import ./gaps { Cause }
import ./midnight
import ./records { Name, date_of }

pub fn add_routes(edit router: http.Router<Text>) {
  router.read("GET /batches/:name/forecast", show_batch)
}

data GapView is Json { from: time.Date, through: time.Date, cause: Cause }
data BatchForecast is Json { batch: Text, gaps: List<GapView> }

fn show_batch(_: SignedIn<Text>, request: Request, name: Name) -> BatchForecast {
  midnight.read(request, (state, today) => {
    loaded = fleet.load(state)
    batch = error.found(loaded.batches.first_where(it => it.name == name))
    views = gaps.find(loaded, batch, today).map(gap => GapView {
      from: date_of(gap.from),
      through: date_of(gap.through),
      cause: gap.cause,
    })

    BatchForecast { batch: name, gaps: views }
  })
}
