// Asks the built server for its forecast with every quota full, when every batch will lose days and
// every credential has to be renewed. Nothing that the rescue needs may go. Then it follows the
// rescue.
import json
import ./support/built { Api, batch_name, check, credential_name, in_parallel, start, stop }

// Every credential expires before the first release. No two batches' support ends on the same day.
fn fill(api: Api) {
  for i in 0..100 { api.add_credential(i, expiry: 1 + i) }
  api.add_many_products(first_release: 200, product => product % 100)
  in_parallel(20_000, i => api.put_batch(i, 2_000 + i))
}

fn main() {
  api = Api()
  server = start()
  fill(api)

  forecast = api.get("/forecast")
  check(forecast.at("units").int() == 20_000 * 1_000_000_000, "a batch is missing")
  check(forecast.at("rescue").items().count() == 100, "a credential is missing")

  check(api.plan("c99", 500)?.status == 409, "a plan ended the rescue")

  // The endpoints are listed by their spelling, so they're in another order than the entries.
  open = api.get("/endpoints").at("endpoints").items().map(it => it.at("keep_open_through").text())
  needed = forecast.at("rescue").items().map(entry => entry.at("through").text())
  check(open.sorted() == needed.sorted(), "the advice ends the rescue")

  var units = 0
  for at, entry in forecast.at("rescue").items().list() {
    // The batch that's supported longest is on a bridge, if the credential has one.
    last = 2_000 + 19_000 + if at < 50 { 950 + at } else { 800 + at }
    check(entry.at("through").text() == api.date(last), "an entry's date is wrong")
    units += entry.at("units").int()

    body = json.object().put("expires_on", api.date(last + 1)).finish()
    api.call("POST", "/credentials/{credential_name(at)}/renewal", body)
  }

  check(units == forecast.at("units").int(), "the entries' units are wrong")

  // The days before each product's release are still lost.
  check(api.get("/forecast").at("rescue").items().count() == 0, "the rescue wasn't enough")
  gaps = api.get("/batches/{batch_name(999)}/forecast").at("gaps").items().list()
  check(gaps.size == 1 and gaps[0].at("through").text() == api.date(248), "a gap is wrong")
  stop(server)
}
