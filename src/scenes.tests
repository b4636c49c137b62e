// Helpers for the tests that run the real server on a simulated network, disk and clock. Each scene
// starts on 2027-03-01.
import json
import time
import server/scenarios { Reply, TestClient, as_user, move_clock, wait }
import ./main

pub const tokens = "TOKENS=ann:ann-token-0123456789,bo:bo-token-0123456789"

pub fn with_server(scene: fn()) { scenarios.run(main.main, settings: [tokens], scene) }

pub fn engineer(name: Str = "ann") -> TestClient {
  as_user(name).with_header("authorization", "Bearer {name}-token-0123456789")
}

// Unless an endpoint is given, it's named after the credential, as in old.example.com.
pub fn post_credential(
  name: Str,
  from: Str = "2015-01-01",
  expiry: Str = "2045-01-01",
  endpoint: Str? = none,
) -> Reply {
  body = json.object()
    .put("name", name)
    .put("endpoint", endpoint else "{name}.example.com")
    .put("valid_from", from)
    .put("expires_on", expiry)

  engineer().post("/credentials", body.finish())
}

pub fn put_firmware(
  name: Str,
  released_on: Str,
  trusts: List<Text>,
  product: Str = "cam",
  is_bridge: Bool = false,
) -> Reply {
  body = json.object()
    .put("product", product)
    .put("released_on", released_on)
    .put("is_bridge", is_bridge)
    .put("trusts", trusts)

  engineer().put("/firmware/{name}", body.finish())
}

pub fn post_upgrade(from: Str, to: Str, credential: Str) -> Reply {
  body = json.object().put("from", from).put("to", to).put("credential", credential)
  engineer().post("/upgrades", body.finish())
}

pub fn put_batch(name: Str, firmware: Str, units: Int, supported_through: Str) -> Reply {
  body = json.object()
    .put("firmware", firmware)
    .put("units", units)
    .put("supported_through", supported_through)

  engineer().put("/batches/{name}", body.finish())
}

pub fn expect_created(replies: [Reply]) { expect replies.all(reply => reply.status() == 201) }

pub fn expect_withdrawn(replies: [Reply]) {
  for reply in replies {
    expect reply.status() == 409 and reply.text_at("error") == "already_withdrawn"
  }
}

// Three generations of a camera, whose first needs two upgrades to reach the current firmware. Each
// trusts one credential, which has to be recorded already.
pub fn add_generations(second_trusts: Text = "mid") {
  expect_created([
    put_firmware("1.0", "2018-01-01", ["old"]),
    put_firmware("2.0", "2020-01-01", [second_trusts]),
    put_firmware("3.0", "2025-01-01", ["new"]),
    post_upgrade("1.0", "2.0", "old"),
    post_upgrade("2.0", "3.0", second_trusts),
  ])
}

pub fn add_lot_7() {
  expect_created([put_batch("lot-7", "1.0", 4_000, "2035-12-31")])
}

// Gives 1.0 a second way to upgrade, under a new credential that it trusts beside `old`.
pub fn add_stand_in(
  name: Text = "spare",
  from: Str = "2015-01-01",
  expiry: Str = "2045-01-01",
  endpoint: Str? = none,
  to: Str = "2.0",
) {
  expect post_credential(name, from, expiry, endpoint).status() == 201
  expect put_firmware("1.0", "2018-01-01", ["old", name]).status() == 200
  expect post_upgrade("1.0", to, name).status() == 201
}

// The generations, whose credentials start and expire in turn. There are no batches yet.
fn with_staggered_credentials(old_expiry: Str, new_expiry: Str, scene: fn()) {
  with_server(() => {
    expect_created([
      post_credential("old", "2015-01-01", old_expiry),
      post_credential("mid", "2019-01-01", "2040-01-01"),
      post_credential("new", "2024-01-01", new_expiry),
    ])

    add_generations()
    scene()
  })
}

// Each generation has a batch, and the older ones' support ends sooner.
pub fn with_cameras(scene: fn()) {
  with_staggered_credentials("2035-01-01", "2045-01-01", () => {
    expect_created([
      put_batch("first", "1.0", 4_000, "2028-12-31"),
      put_batch("second", "2.0", 300, "2030-12-31"),
      put_batch("third", "3.0", 20, "2035-12-31"),
    ])

    scene()
  })
}

// `old` expires three years before lot-7's support ends. lot-8 doesn't need it.
pub fn with_early_expiry(scene: fn()) {
  with_staggered_credentials("2033-01-01", "2054-01-01", () => {
    add_lot_7()
    expect_created([put_batch("lot-8", "2.0", 300, "2030-12-31")])
    scene()
  })
}

// The only batch is lot-7, and the credentials all outlast its support.
pub fn with_lot_7(scene: fn()) {
  with_server(() => {
    expect_created(["old", "mid", "new"].map(name => post_credential(name, expiry: "2054-01-01")))
    add_generations()
    add_lot_7()
    scene()
  })
}

// There are just two generations. lot-7 takes one step under `old`, to firmware that trusts `new`.
pub fn with_pair(old_expiry: Str = "2045-01-01", scene: fn()) {
  with_server(() => {
    expect_created([
      post_credential("old", expiry: old_expiry),
      post_credential("new"),
      put_firmware("1.0", "2018-01-01", ["old"]),
      put_firmware("2.0", "2025-01-01", ["new"]),
      post_upgrade("1.0", "2.0", "old"),
    ])

    add_lot_7()
    scene()
  })
}

pub fn support_lot_7(through: Str) {
  expect put_batch("lot-7", "1.0", 4_000, through).status() == 200
}

// A report's list that has just lot-7, which is under support on that date.
pub fn only_lot_7(on: Str) -> Text {
  row = "\{\"batch\":\"lot-7\",\"units\":4000,\"on\":\"{on}\",\"under_support\":true}"
  "\{\"units\":4000,\"supported_units\":4000,\"batches\":[{row}]}"
}

pub const no_batches = `{"units":0,"supported_units":0,"batches":[]}`

// Each endpoint, with no .example.com at its end, and the last day that it has to be open.
pub fn advice() -> List<Text> {
  reply = engineer().get("/endpoints")
  List.filled_by(reply.int_at("endpoints.size"), i => {
    endpoint = reply.text_at("endpoints.{i}.endpoint")
    through = reply.json_at("endpoints.{i}.keep_open_through")
    "{endpoint.trim_suffix(".example.com")} {through.trim_chars(`"`)}"
  })
}

pub fn wait_until(moment: Str) {
  wait((time.parse(moment) else panic("it's a time")) - Clock.now())
}

// Unlike waiting, this gives the clerk no time to judge a plan before the next request.
pub fn jump_to(moment: Str) {
  move_clock((time.parse(moment) else panic("it's a time")) - Clock.now())
}

pub fn retire(credential: Str, on: Str) -> Reply {
  engineer().put("/credentials/{credential}/retirement", json.object().put("on", on).finish())
}

pub fn retire_endpoint(endpoint: Str, on: Str) -> Reply {
  body = json.object().put("endpoint", endpoint).put("on", on)
  engineer().post("/endpoints/retirement", body.finish())
}

pub fn revoke(credential: Str) -> Reply {
  engineer().post("/credentials/{credential}/revocation", "")
}

pub fn renew(credential: Str, expiry: Str) -> Reply {
  body = json.object().put("expires_on", expiry)
  engineer().post("/credentials/{credential}/renewal", body.finish())
}
