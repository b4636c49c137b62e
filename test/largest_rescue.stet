// Asks the built server for its forecast with every quota full, when every batch will lose days and
// every credential has to be renewed. Nothing that the rescue needs may go. Then it follows the
// rescue.
import exec
import json
import tasks
import time
import web
import ./support/built { check, client, date, get, put, start }

// This is slow to search: nearly every version is its own product's current firmware from a day of
// its own, and trusts one credential. The last 50 are bridges, with all of the upgrades. No two
// batches' support ends on the same day.
fn fill(api: web.Client, today: time.Date) {
  for i in 0..100 {
    body = json.object()
      .put("name", "c{i.zero_pad(2)}")
      .put("endpoint", "e{i}.example.com")
      .put("valid_from", date(today, -9))
      .put("expires_on", date(today, 1 + i))
    _ = api.post("/credentials", :bytes("application/json", body.finish()))
  }

  for i in 0..1_000 {
    body = json.object()
      .put("product", "p{i % 950}")
      .put("released_on", date(today, 200 + i))
      .put("is_bridge", i >= 950)
      .put("trusts", ["c{(i % 950 % 100).zero_pad(2)}"])
    put(api, "/firmware/f{i}", body.finish())
  }

  _ = tasks.map_index(20, worker => {
    for i in worker..5_000 by 20 {
      body = json.object()
        .put("from", "f{950 + i / 100}")
        .put("to", "f{i / 100}")
        .put("credential", "c{(i % 100).zero_pad(2)}")
      _ = api.post("/upgrades", :bytes("application/json", body.finish()))
    }

    for i in worker..20_000 by 20 {
      body = json.object()
        .put("firmware", "f{i % 1_000}")
        .put("units", 1_000_000_000)
        .put("supported_through", date(today, 2_000 + i))
      put(api, "/batches/{i.zero_pad(64)}", body.finish())
    }
  })
}

fn main() {
  (api, today) = (client(), time.date(Clock.now()))
  server = start()
  fill(api, today)

  forecast = get(api, "/forecast")
  check(forecast.at("units").int() == 20_000 * 1_000_000_000, "a batch is missing")
  check(forecast.at("rescue").items().count() == 100, "a credential is missing")

  plan = json.object().put("on", date(today, 500)).finish()
  request = web.Request { method: "PUT", body: :bytes("application/json", plan) }
  refusal = api.send("/credentials/c99/retirement", request)
  check(refusal is :response(reply) and reply.status == 409, "a plan ended the rescue")

  // The endpoints are listed by their spelling, so they're in another order than the entries.
  open = get(api, "/endpoints").at("endpoints").items().map(it => it.at("keep_open_through").text())
  needed = forecast.at("rescue").items().map(entry => entry.at("through").text())
  check(open.sorted() == needed.sorted(), "the advice ends the rescue")

  var units = 0
  for at, entry in forecast.at("rescue").items().list() {
    // The batch that's supported longest is on a bridge, if the credential has one.
    last = 2_000 + 19_000 + if at < 50 { 950 + at } else { 800 + at }
    check(entry.at("through").text() == date(today, last), "an entry's date is wrong")
    units += entry.at("units").int()

    body = json.object().put("expires_on", date(today, last + 1)).finish()
    _ = api.post("/credentials/c{at.zero_pad(2)}/renewal", :bytes("application/json", body))
  }

  check(units == forecast.at("units").int(), "the entries' units are wrong")

  // The days before each product's release are still lost.
  check(get(api, "/forecast").at("rescue").items().count() == 0, "the rescue wasn't enough")
  gaps = get(api, "/batches/{999.zero_pad(64)}/forecast").at("gaps").items().list()
  check(gaps.size == 1 and gaps[0].at("through").text() == date(today, 248), "a gap is wrong")
  check(exec.stop(server, :term, 10s) is :exited(0), "the server didn't stop cleanly")
}
