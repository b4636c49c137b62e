// Fills the built server to every quota, with as many days of change as there can be, and then asks
// each question. A revocation has to go through while the slowest report is running, and has to
// outlast a kill.
import exec
import tasks
import ./support/built { Api, batch_name, check, credential_name, in_parallel, start, stop }

// Only c00 is valid before day 1,100. The versions form one chain, and come out a day apart.
fn fill(api: Api) {
  for i in 0..100 {
    api.add_credential(i, if i == 0 { -9 } else { 1_100 + i }, 3_100 - i)
  }

  trusts = List.filled_by(100, i => Int(i))
  for i in 0..1_000 { api.put_firmware(i, "cam", released: i, trusts: trusts) }
  in_parallel(5_000, i => api.add_upgrade(i % 999, i % 999 + 1, i / 999))
  in_parallel(20_000, i => api.put_batch(i, 2_000))
}

fn main() {
  api = Api()
  var server = start()
  fill(api)

  for table, size in Map.of_pairs([
    ("credentials", 100),
    ("firmware", 1_000),
    ("upgrades", 5_000),
    ("batches", 20_000),
  ]) {
    check(api.get("/{table}").at(table).items().count() == size, "a list is incomplete")
  }

  path = api.get("/batches/{batch_name(0)}/path?on={api.date(1_000)}")
  check(path.at("path").at("steps").items().count() == 999, "the path is wrong")
  impact = api.get("/credentials/c00/impact")
  check(impact.at("earliest_allowed").text() == api.date(1_101), "the earliest day is wrong")

  for i in 1..100 {
    check(api.plan(credential_name(i), 2_900)?.status == 200, "a plan was refused")
  }

  check(api.get("/retirements").at("retirements").items().count() == 99, "a plan is missing")

  // Only the batches on the first version have a path before theirs is released.
  check(api.get("/forecast").at("batches").items().count() == 19_980, "the forecast is wrong")

  _ = tasks.map_index(2, i => {
    if i == 0 {
      check(api.get("/endpoints").at("endpoints").items().count() == 100, "an endpoint is missing")
    } else {
      _ = tasks.sleep(200ms)
      _ = api.revoke("c00")
    }
  })

  _ = exec.stop(server, :kill, 0s)
  server = start()
  report = api.get("/credentials/c00/revocation")
  units = report.at("cut_off").at("units").int() + report.at("cut_off_later").at("units").int()
  check(units == 20_000 * 1_000_000_000, "the revocation's report is wrong")
  check(api.get("/stranded").at("units").int() == units, "the revocation is lost")
  stop(server)
}
