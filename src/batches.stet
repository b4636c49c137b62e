// The routes for production batches.
import error
import json { Json }
import time
import server/http { Request, Response, SignedIn }
import server/verbs { Verbs }
import ./midnight
import ./records { Batch, Name, Units, date_of }
import ./refusals
import ./state { database }

pub fn add_routes(edit router: http.Router<Text>) {
  router.read("GET /batches", list)
  router.write("PUT /batches/:name", save)
  router.write("DELETE /batches/:name", remove)
}

data BatchView is Json { name: Text, firmware: Text, units: Int, supported_through: time.Date }

fn view(name: Str, batch: Batch) -> BatchView {
  Batch { firmware, units, supported_through } = batch
  BatchView { name, firmware, units, supported_through: date_of(supported_through) }
}

data BatchList is Json { batches: List<BatchView> }

fn list(_: SignedIn<Text>, request: Request) -> BatchList {
  database.read(request, state => {
    BatchList { batches: state.batches.all().to_list().map(((name, batch)) => view(name, batch)) }
  })
}

data BatchBody is Json { firmware: Name, units: Units, supported_through: time.Date }

fn save(caller: SignedIn<Text>, request: Request, name: Name, body: BatchBody) -> Response {
  supported_through = body.supported_through.day_number()
  batch = Batch { firmware: body.firmware, units: body.units, supported_through }

  midnight.write(request, caller, (state, _) => {
    if not state.firmware.has(batch.firmware) { fail refusals.unknown_name("firmware") }

    earlier = state.batches.get(name)
    if earlier is some(was) and state.product_of(was.firmware) != state.product_of(batch.firmware) {
      fail error.conflict("another product has a batch of that name", code: "name_taken")
    }

    state.batches.put(name, batch)
    http.json_of(if earlier is none { 201 } else { 200 }, view(name, batch))
  })
}

fn remove(caller: SignedIn<Text>, request: Request, name: Name) -> Response {
  midnight.write(request, caller, (state, _) => {
    if not state.batches.has(name) { fail error.not_found() }
    state.batches.remove(name)
    http.empty(204)
  })
}
