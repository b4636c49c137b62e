// Fills the built server to every quota, with as many days of change as there can be, and then asks
// each question. A revocation has to go through while the slowest report is running, and has to
// outlast a kill.
import exec
import json
import tasks
import time
import web
import ./support/built { check, client, date, get, put, start }

// Only c0 is valid before day 1,100. The versions form one chain, and come out a day apart.
fn fill(api: web.Client, today: time.Date) {
  for i in 0..100 {
    body = json.object()
      .put("name", "c{i}")
      .put("endpoint", "e{i}.example.com")
      .put("valid_from", date(today, if i == 0 { -9 } else { 1_100 + i }))
      .put("expires_on", date(today, 3_100 - i))
    _ = api.post("/credentials", :bytes("application/json", body.finish()))
  }

  trusts = List.filled_by(100, i => "c{i}")
  for i in 0..1_000 {
    body =
      json.object().put("product", "cam").put("released_on", date(today, i)).put("trusts", trusts)
    put(api, "/firmware/f{i}", body.finish())
  }

  _ = tasks.map_index(20, worker => {
    for i in worker..5_000 by 20 {
      body = json.object()
        .put("from", "f{i % 999}")
        .put("to", "f{i % 999 + 1}")
        .put("credential", "c{i / 999}")
      _ = api.post("/upgrades", :bytes("application/json", body.finish()))
    }

    for i in worker..20_000 by 20 {
      body = json.object()
        .put("firmware", "f{i % 1_000}")
        .put("units", 1_000_000_000)
        .put("supported_through", date(today, 2_000))
      put(api, "/batches/{i.zero_pad(64)}", body.finish())
    }
  })
}

fn main() {
  api = client()
  today = time.date(Clock.now())
  var server = start()
  fill(api, today)

  for table, size in Map.of_pairs([
    ("credentials", 100),
    ("firmware", 1_000),
    ("upgrades", 5_000),
    ("batches", 20_000),
  ]) {
    check(get(api, "/{table}").at(table).items().count() == size, "a list is incomplete")
  }

  path = get(api, "/batches/{0.zero_pad(64)}/path?on={date(today, 1_000)}")
  check(path.at("path").at("steps").items().count() == 999, "the path is wrong")
  impact = get(api, "/credentials/c0/impact")
  check(impact.at("earliest_allowed").text() == date(today, 1_101), "the earliest day is wrong")

  for i in 1..100 {
    put(api, "/credentials/c{i}/retirement", json.object().put("on", date(today, 2_900)).finish())
  }

  check(get(api, "/retirements").at("retirements").items().count() == 99, "a plan is missing")

  // Only the batches on the first version have a path before theirs is released.
  check(get(api, "/forecast").at("batches").items().count() == 19_980, "the forecast is wrong")

  _ = tasks.map_index(2, i => {
    if i == 0 {
      check(get(api, "/endpoints").at("endpoints").items().count() == 100, "an endpoint is missing")
    } else {
      _ = tasks.sleep(200ms)
      _ = api.post("/credentials/c0/revocation", :empty)
    }
  })

  _ = exec.stop(server, :kill, 0s)
  server = start()
  report = get(api, "/credentials/c0/revocation")
  units = report.at("cut_off").at("units").int() + report.at("cut_off_later").at("units").int()
  check(units == 20_000 * 1_000_000_000, "the revocation's report is wrong")
  check(get(api, "/stranded").at("units").int() == units, "the revocation is lost")
  check(exec.stop(server, :term, 10s) is :exited(0), "the server didn't stop cleanly")
}
