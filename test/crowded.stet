// Queues more plans than the built server can judge in the 30 seconds that a request usually gets,
// and then revokes credentials behind them. A scene can't show this, as its work takes no time.
import exec
import json
import tasks
import time
import web
import ./support/built { check, client, date, put, start }

const plans = 500
const revocations = 4

// The slowest fleet to search: each version is its own product's current firmware from a day of its
// own, and only trusts the credential that's tried last.
fn fill(api: web.Client, today: time.Date) {
  for i in 0..100 {
    body = json.object()
      .put("name", "c{i.zero_pad(2)}")
      .put("endpoint", "e{i}.example.com")
      .put("valid_from", date(today, -9))
      .put("expires_on", date(today, 2_000 + i))
    _ = api.post("/credentials", :bytes("application/json", body.finish()))
  }

  for i in 0..1_000 {
    body =
      json.object().put("product", "p{i}").put("released_on", date(today, i)).put("trusts", ["c99"])
    put(api, "/firmware/f{i}", body.finish())
  }
}

fn main() {
  (api, today) = (client(), time.date(Clock.now()))
  server = start()
  fill(api, today)

  _ = tasks.map_index(plans + revocations, i => {
    if i < plans {
      // A plan may run out of time.
      body = json.object().put("on", date(today, 2 + i)).finish()
      request = web.Request { method: "PUT", body: :bytes("application/json", body) }
      _ = api.send("/credentials/c50/retirement", request)
    } else {
      _ = tasks.sleep(100ms)
      reply = api.post("/credentials/c0{i - plans}/revocation", :empty)
      check(reply.status == 201, "a revocation didn't go through")
    }
  })

  check(exec.stop(server, :term, 10s) is :exited(0), "the server didn't stop cleanly")
}
