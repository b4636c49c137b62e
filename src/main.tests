// Tests that find every route by themselves, including any that's added later.
import server/access_test { Customer }
import server/request_search
import server/scenarios { anonymous }
import ./scenes {
  engineer, post_credential, post_upgrade, put_batch, put_firmware, with_lot_7, with_pair,
  with_server,
}

// Takes a small fleet through each route that writes. All of the engineers share the records.
fn set_up(name: Str) -> Customer {
  (first, second, key, spare) = ("{name}-1", "{name}-2", "{name}-key", "{name}-spare")
  for credential in [key, spare, "{name}-lost", "{name}-typo"] { _ = post_credential(credential) }
  _ = put_firmware(first, "2018-01-01", [key], name)
  _ = put_firmware(second, "2020-01-01", [key], name)
  _ = put_firmware("{name}-3", "2021-01-01", [], name, is_bridge: true)
  _ = post_upgrade(first, second, key)
  _ = put_batch(name, first, 2, "2027-03-05")
  _ = scenes.retire(spare, "2030-01-01")
  _ = scenes.retire_endpoint("{spare}.example.com", "2031-01-01")
  _ = scenes.revoke("{name}-lost")
  _ = scenes.renew(key, "2046-01-01")
  Customer { people: [engineer("ann"), engineer("bo")] }
}

test "only an engineer gets to the records" with scenarios {
  set_time_limit(5m)
  access_test.run(with_server, set_up, [:shared("/*")])
}

test "no sequence of requests breaks a rule" (seed: request_search.Seed) with scenarios {
  request_search.run(with_server, seed, set_up)
}

fn refused_field(reply: scenarios.Reply) -> Text {
  expect reply.status() == 400
  reply.text_at("field")
}

test "a mistyped question is refused, and saves nothing" with scenarios {
  with_lot_7(() => {
    ann = engineer()
    expect refused_field(ann.get("/stranded?date=2060-01-01")) == "date"
    expect refused_field(ann.get("/stranded?on=")) == "on"
    expect refused_field(ann.get("/endpoints?on=2040-01-01")) == "on"

    reply = ann.put("/credentials/old/retirement?dry_run=true", `{"on":"2036-01-01"}`)
    expect refused_field(reply) == "dry_run"
    expect ann.get("/retirements").json_at("retirements") == "[]"
  })
}

test "every route refuses a query parameter that it doesn't take" with scenarios {
  dated = ["GET /batches/:name/path", "GET /stranded", "GET /credentials/:name/impact"]
  exempt = ["GET /healthz", "POST /credentials/:name/revocation"]
  with_lot_7(() => {
    rows = scenarios.stored_rows()
    for (method, pattern) in scenarios.served_routes() {
      route = "{method} {pattern}"
      if exempt.any(it => it == route) { continue }

      queries = [("x=1", "x"), ("On=2040-01-01", "On"), ("dry%5Frun", "dry_run"), ("on=", "on")]
      other = if dated.any(it => it == route) { "x" } else { "on" }
      for path in scenarios.fill_in_path(pattern, ["old", "lot-7"]) {
        for (query, field) in queries {
          expect refused_field(engineer().call(method, "{path}?{query}", "")) == field
        }

        expect refused_field(engineer().call(method, "{path}?on=2040-01-01&x=", "")) == other
        expect anonymous().call(method, "{path}?x=1", "").status() == 401
      }
    }

    expect scenarios.stored_rows() == rows
    expect anonymous().get("/healthz?probe=1&on=").status() == 200
    expect engineer().get("/batches?").status() == 200
    expect engineer().get("/nowhere?x=1").status() == 404
  })
}

test "a body that's sent with a GET or a DELETE is ignored" with scenarios {
  with_pair(() => {
    ann = engineer()
    today = ann.call("GET", "/stranded", `{"on":"2060-01-01"}`)
    expect today.status() == 200 and today.int_at("units") == 0
    expect ann.get("/stranded?on=2060-01-01").int_at("units") == 4_000

    expect scenes.retire("old", "2036-01-01").status() == 200
    expect ann.call("DELETE", "/credentials/old/retirement", `{"dry_run":true}`).status() == 204
    expect ann.get("/retirements").json_at("retirements") == "[]"
  })
}
