// Retires an endpoint that has all of the credentials, with every quota full. It's refused once,
// then planned, and then retired at once, which has to outlast a kill.
import exec
import json
import time
import ./support/built { Api, check, in_parallel, start, stop }

// Every version trusts only the last credential by name, so a refusal has to test all of the others
// first. No batch is under support.
fn fill(api: Api) {
  for i in 0..100 {
    api.add_credential(i, expiry: 2_000 + i, endpoint: "https://old.example.com/{i}")
  }

  api.add_many_products(first_release: 10, _ => 99)
  in_parallel(20_000, i => api.put_batch(i, -1))
}

fn retire(api: Api, on: Text) -> json.Doc {
  body = json.object().put("endpoint", "old.example.com").put("on", on).finish()
  reply = api.send("POST", "/endpoints/retirement", body) else panic("it didn't answer")
  json.parse(reply.body)
}

fn count_retired_on(api: Api, on: Text) -> Int {
  rows = api.get("/credentials").at("credentials").items().list()
  rows.count(row => row.at("retired_on").as_text() == on)
}

fn main() {
  api = Api()
  var server = start()
  fill(api)

  soon = api.date(5)
  api.put_batch(0, 3_000)
  refusal = retire(api, soon)
  check(refusal.at("impact").at("credential").text() == "c99", "the refusal is wrong")
  check(count_retired_on(api, soon) == 0, "a refused plan was saved")

  api.put_batch(0, -1)
  check(retire(api, soon).at("credentials").items().count() == 100, "a credential is missing")
  check(count_retired_on(api, soon) == 100, "a plan is missing")

  // Filling the server may have taken it past midnight.
  now = time.date(Clock.now()).text()
  check(retire(api, now).at("credentials").items().count() == 100, "a credential is missing")
  _ = exec.stop(server, :kill, 0s)
  server = start()
  check(count_retired_on(api, now) == 100, "a retirement is lost")
  stop(server)
}
