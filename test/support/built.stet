// Starts the built server and calls it, for the scripts.
import exec
import json
import settings
import tasks
import time
import web

const token = "a-token-for-this-script"

pub fn start() -> exec.Child {
  program = settings.program("PROGRAM") else panic("PROGRAM isn't set")
  options = exec.Start {
    output: :pipe,
    overrides: exec.any_environment(),
    env: [exec.Variable { name: "TOKENS", value: "ann:{token}" }],
  }

  :started(server) = exec.start(program, options) else panic("the server didn't start")
  if Exec.stream(server, :output)?.next() is none { panic("the server didn't start") }
  server
}

pub fn stop(server: exec.Child) {
  check(exec.stop(server, :term, 10s) is :exited(0), "the server didn't stop cleanly")
}

pub fn check(is_true: Bool, what: Literal) {
  if not is_true { panic(what) }
}

// Its calls count days from `today`. All but `send` fail unless the server accepts them.
pub data Api { client: web.Client, today: time.Date }

pub fn Api.new() -> Api {
  url = settings.url("URL") else panic("URL isn't set")
  auth = web.bearer_from_secret(token, url)
  client = web.Client { site: web.site(url), auth, timeout: 150s }
  Api { client, today: time.date(Clock.now()) }
}

pub fn Api.date(self, day: Int) -> Text {
  (@today.plus_days(day) else panic("the clock is far off")).text()
}

pub fn Api.get(self, path: Url) -> json.Doc { json.parse(@client.get(path).body) }

fn with_json(method: Literal, body: Str) -> web.Request {
  web.Request { method, body: :bytes("application/json", body) }
}

pub fn Api.call(self, method: Literal, path: Url, body: Str) {
  _ = @client.request(path, with_json(method, body))
}

// Returns the reply, whatever its status, or none if there wasn't one.
pub fn Api.send(self, method: Literal, path: Url, body: Str) -> web.Response? {
  if take @client.send(path, with_json(method, body)) is :response(reply) { reply } else { none }
}

pub fn Api.plan(self, credential: Str, day: Int) -> web.Response? {
  @send("PUT", "/credentials/{credential}/retirement", json.object().put("on", @date(day)).finish())
}

pub fn Api.revoke(self, credential: Str) -> web.Response {
  @client.post("/credentials/{credential}/revocation", :empty)
}

// Records go by number. The names of credentials and batches sort in that order.
pub fn credential_name(number: Int) -> Text { "c{number.zero_pad(2)}" }
pub fn batch_name(number: Int) -> Text { number.zero_pad(64) }

// Unless an endpoint is given, it has one of its own.
pub fn Api.add_credential(self, number: Int, from: Int = -9, expiry: Int, endpoint: Str? = none) {
  body = json.object()
    .put("name", credential_name(number))
    .put("endpoint", endpoint else "e{number}.example.com")
    .put("valid_from", @date(from))
    .put("expires_on", @date(expiry))
  @call("POST", "/credentials", body.finish())
}

pub fn Api.put_firmware(
  self,
  number: Int,
  product: Str,
  released: Int,
  trusts: [Int],
  is_bridge: Bool = false,
) {
  body = json.object()
    .put("product", product)
    .put("released_on", @date(released))
    .put("is_bridge", is_bridge)
    .put("trusts", trusts.map(it => credential_name(it)))
  @call("PUT", "/firmware/f{number}", body.finish())
}

pub fn Api.add_upgrade(self, from: Int, to: Int, credential: Int) {
  body = json.object()
    .put("from", "f{from}")
    .put("to", "f{to}")
    .put("credential", credential_name(credential))
  @call("POST", "/upgrades", body.finish())
}

// The batches are spread over 1,000 versions, and each is as large as it can be.
pub fn Api.put_batch(self, number: Int, supported_through: Int) {
  body = json.object()
    .put("firmware", "f{number % 1_000}")
    .put("units", 1_000_000_000)
    .put("supported_through", @date(supported_through))
  @call("PUT", "/batches/{batch_name(number)}", body.finish())
}

// Calls `f` on each number below `count`, 20 at a time.
pub fn in_parallel<E: Copy + Owned>(count: Int, f: concurrent fn(Int) fails E) fails E {
  _ = tasks.map_index(20, worker => for number in worker..count by 20 { f(number) })
}

// Fills the quotas of firmware and upgrades in a way that's slow to search. Each of 950 products
// has a release on a day of its own, and each such day takes new searches. The other 50 versions
// are bridges, with all of the upgrades. Each version trusts one credential.
pub fn Api.add_many_products(self, first_release: Int, trusted_by_product: fn(Int) -> Int) {
  for i in 0..1_000 {
    product = i % 950
    @put_firmware(i, "p{product}", first_release + i, [trusted_by_product(product)], i >= 950)
  }

  in_parallel(5_000, i => @add_upgrade(950 + i / 100, i / 100, i % 100))
}
