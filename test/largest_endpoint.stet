// Retires an endpoint that has all of the credentials, with every quota full. It's refused once,
// then planned, and then retired at once, which has to outlast a kill.
import exec
import json
import tasks
import time
import web
import ./support/built { check, client, date, get, put, start }

// The slowest fleet to search: each version is its own product's current firmware from a day of its
// own, and only trusts the credential that's tried last. The last 50 are bridges, with all of the
// upgrades. No batch is under support.
fn fill(api: web.Client, today: time.Date) {
  for i in 0..100 {
    body = json.object()
      .put("name", "c{i.zero_pad(2)}")
      .put("endpoint", "https://old.example.com/{i}")
      .put("valid_from", date(today, -9))
      .put("expires_on", date(today, 2_000 + i))
    _ = api.post("/credentials", :bytes("application/json", body.finish()))
  }

  for i in 0..1_000 {
    body = json.object()
      .put("product", "p{i % 950}")
      .put("released_on", date(today, 10 + i))
      .put("is_bridge", i >= 950)
      .put("trusts", ["c99"])
    put(api, "/firmware/f{i}", body.finish())
  }

  _ = tasks.map_index(20, worker => {
    for i in worker..5_000 by 20 {
      body = json.object()
        .put("from", "f{950 + i / 100}")
        .put("to", "f{i / 100}")
        .put("credential", "c{(i % 100).zero_pad(2)}")
      _ = api.post("/upgrades", :bytes("application/json", body.finish()))
    }

    for i in worker..20_000 by 20 { put_batch(api, i, date(today, -1)) }
  })
}

fn put_batch(api: web.Client, i: Int, supported_through: Text) {
  body = json.object()
    .put("firmware", "f{i % 1_000}")
    .put("units", 1_000_000_000)
    .put("supported_through", supported_through)
  put(api, "/batches/{i.zero_pad(64)}", body.finish())
}

fn retire(api: web.Client, on: Text) -> json.Doc {
  body = json.object().put("endpoint", "old.example.com").put("on", on).finish()
  request = web.Request { method: "POST", body: :bytes("application/json", body) }
  :response(reply) = api.send("/endpoints/retirement", request) else panic("it didn't answer")
  json.parse(reply.body)
}

fn count_retired_on(api: web.Client, on: Text) -> Int {
  rows = get(api, "/credentials").at("credentials").items().list()
  rows.count(row => row.at("retired_on").as_text() == on)
}

fn main() {
  (api, today) = (client(), time.date(Clock.now()))
  var server = start()
  fill(api, today)

  soon = date(today, 5)
  put_batch(api, 0, date(today, 3_000))
  refusal = retire(api, soon)
  check(refusal.at("impact").at("credential").text() == "c99", "the refusal is wrong")
  check(count_retired_on(api, soon) == 0, "a refused plan was saved")

  put_batch(api, 0, date(today, -1))
  check(retire(api, soon).at("credentials").items().count() == 100, "a credential is missing")
  check(count_retired_on(api, soon) == 100, "a plan is missing")

  // Filling the server may have taken it past midnight.
  now = time.date(Clock.now()).text()
  check(retire(api, now).at("credentials").items().count() == 100, "a credential is missing")
  _ = exec.stop(server, :kill, 0s)
  server = start()
  check(count_retired_on(api, now) == 100, "a retirement is lost")
  check(exec.stop(server, :term, 10s) is :exited(0), "the server didn't stop cleanly")
}
