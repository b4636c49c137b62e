import tasks
import server/scenarios { anonymous, power_loss, start }
import ./scenes {
  add_generations, add_lot_7, add_stand_in, engineer, expect_created, expect_withdrawn,
  post_credential, post_upgrade, put_batch, put_firmware, retire, retire_endpoint, revoke,
  support_lot_7, wait_until, with_lot_7, with_pair, with_server,
}

with scenarios

// lot-7 takes two steps to current firmware, both at old.example.com.
fn with_shared_host(scene: fn()) {
  with_server(() => {
    expect_created([
      post_credential("old"),
      post_credential("old-b", "2016-01-01", endpoint: "https://old.example.com/fw"),
      post_credential("new", "2024-01-01", "2054-01-01"),
    ])

    add_generations(second_trusts: "old-b")
    add_lot_7()
    scene()
  })
}

const both_planned =
  `{"endpoint":"old.example.com","on":"2036-01-01","credentials":["old","old-b"]}`

// Each pending plan's credential and day. They all have to be safe.
fn plans() -> List<Text> {
  reply = engineer().get("/retirements")
  List.filled_by(reply.int_at("retirements.size"), i => {
    expect reply.json_at("retirements.{i}.is_safe") == "true"
    "{reply.text_at("retirements.{i}.credential")} {reply.text_at("retirements.{i}.on")}"
  })
}

test "one call plans each of an endpoint's credentials, and can be sent again" {
  with_shared_host(() => {
    for _ in 0..2 {
      reply = retire_endpoint("old.example.com", "2036-01-01")
      expect reply.status() == 200 and reply.body == both_planned
    }

    power_loss()
    start([])
    expect plans() == ["old 2036-01-01", "old-b 2036-01-01"]
    expect engineer().get("/batches/lot-7/path?on=2035-12-31").int_at("path.steps.size") == 2
    expect engineer().get("/batches/lot-7/path?on=2036-01-01").json_at("path") == "null"
  })
}

test "an endpoint may be spelled in any way, but another port is another endpoint" {
  with_shared_host(() => {
    expect post_credential("alt", "2020-01-01", endpoint: "old.example.com:8443").status() == 201
    expect retire_endpoint("https://old.example.com.:443/v2", "2036-01-01").body == both_planned
    expect plans() == ["old 2036-01-01", "old-b 2036-01-01"]
    expect retire_endpoint("gone.example.com", "2036-01-01").status() == 404
  })
}

test "an endpoint can be retired as it's listed, even if it couldn't be recorded that way" {
  with_server(() => {
    expect post_credential("odd", endpoint: "https://_odd.example.com").status() == 201
    listed = engineer().get("/endpoints").text_at("endpoints.0.endpoint")
    expect retire_endpoint(listed, "2036-01-01").text_at("endpoint") == "_odd.example.com"
  })
}

test "earlier and later plans move to the day, and are ordinary plans afterward" {
  with_shared_host(() => {
    expect retire("old", "2037-01-01").status() == 200
    expect retire("old-b", "2040-01-01").status() == 200
    expect retire_endpoint("old.example.com", "2038-01-01").status() == 200
    expect plans() == ["old 2038-01-01", "old-b 2038-01-01"]

    expect engineer().delete("/credentials/old/retirement").status() == 204
    expect post_credential("late", endpoint: "old.example.com").status() == 201
    expect plans() == ["old-b 2038-01-01"]
  })
}

test "expired and future credentials are planned, and a revoked one is left alone" {
  with_shared_host(() => {
    expect post_credential("ended", "2010-01-01", "2020-01-01", "old.example.com").status() == 201
    expect post_credential("next", "2040-01-01", "2050-01-01", "old.example.com").status() == 201
    expect post_credential("spare", "2020-01-01", "2045-01-01", "old.example.com").status() == 201
    report = revoke("spare")

    expect retire_endpoint("old.example.com", "2036-01-01").json_at("credentials")
      == `["ended","next","old","old-b"]`
    spare = engineer().get("/credentials").json_at("credentials.5")
    expect spare.contains(`"spare"`) and not spare.contains("retired_on")
    expect engineer().get("/credentials/spare/revocation").body == report.body
  })
}

test "an endpoint that's retired today goes at once, and for good" {
  with_shared_host(() => {
    support_lot_7("2026-12-31")
    expect retire_endpoint("old.example.com", "2027-03-01").json_at("credentials")
      == `["old","old-b"]`
    expect plans().is_empty()
    for name in ["old", "old-b"] {
      expect engineer().delete("/credentials/{name}/retirement").status() == 409
    }

    for on in ["2027-03-01", "2036-01-01"] {
      again = retire_endpoint("old.example.com", on)
      expect again.status() == 409 and again.text_at("error") == "already_withdrawn"
    }
  })
}

test "a bad request plans nothing" {
  with_shared_host(() => {
    past = retire_endpoint("old.example.com", "2026-12-31")
    expect past.status() == 422 and past.text_at("error") == "past_date"
    expect past.text_at("field") == "on"

    for reply in [
      engineer().post("/endpoints/retirement", `{"on":"2036-01-01"}`),
      retire_endpoint("", "2036-01-01"),
      retire_endpoint("OLD.example.com", "2036-01-01"),
      retire_endpoint("new.example.com@old.example.com", "2036-01-01"),
    ] {
      expect reply.status() == 400 and reply.text_at("field") == "endpoint"
    }

    body = `{"endpoint":"old.example.com","on":"2036-01-01"}`
    expect engineer().post("/endpoints/retirement?dry_run=true", body).status() == 400
    expect anonymous().post("/endpoints/retirement", body).status() == 401
    expect plans().is_empty()
  })
}

test "an endpoint's retirement clears a lapse" {
  with_shared_host(() => {
    expect retire("old", "2036-01-01").status() == 200
    support_lot_7("2036-12-31")
    wait_until("2036-01-01T12:00:00Z")
    expect engineer().get("/retirements").text_at("lapsed.0.credential") == "old"

    expect retire_endpoint("old.example.com", "2037-01-01").json_at("credentials")
      == `["old","old-b"]`
    expect engineer().get("/retirements").json_at("lapsed") == "[]"
  })
}

test "if a credential is still needed, the first by name gets its own plan's refusal" {
  with_shared_host(() => {
    expect post_credential("idle", endpoint: "old.example.com").status() == 201
    expect put_batch("lot-8", "2.0", 300, "2040-12-31").status() == 201
    expect retire("idle", "2050-01-01").status() == 200

    (on, name) = each(("2027-03-01", "old"), ("2035-12-31", "old"), ("2036-01-01", "old-b"))
    rows = scenarios.stored_rows()
    refused = retire_endpoint("old.example.com", on)
    expect refused.status() == 409 and refused.body == retire(name, on).body
    expect scenarios.stored_rows() == rows
  })
}

test "a refusal doesn't blame a credential whose own plan would be accepted" {
  scenes.with_pair(() => {
    expect post_credential("backup", endpoint: "old.example.com").status() == 201
    expect put_firmware("2.0", "2025-01-01", ["new", "backup"]).status() == 200

    refused = retire_endpoint("old.example.com", "2030-01-01")
    expect refused.status() == 409 and refused.body == retire("old", "2030-01-01").body
    expect refused.json_at("impact.stranded") == scenes.only_lot_7("2030-01-01")
    expect refused.text_at("impact.earliest_allowed") == "2036-01-01"
    expect plans().is_empty()
  })
}

test "credentials that stand in for each other can't go with their endpoint" {
  with_lot_7(() => {
    add_stand_in(endpoint: "old.example.com")
    on = each("2027-03-01", "2030-01-01")
    for name in ["old", "spare"] {
      expect engineer().get("/credentials/{name}/impact?on={on}").json_at("is_allowed") == "true"
    }

    refused = retire_endpoint("old.example.com", on)
    expect refused.status() == 409 and refused.text_at("error") == "still_needed"
    expect refused.text_at("impact.credential") == "old"
    expect refused.json_at("impact.is_allowed") == "false"
    expect refused.json_at("impact.stranded") == scenes.only_lot_7(on)
    expect refused.text_at("impact.earliest_allowed") == "2036-01-01"
    expect not engineer().get("/credentials").contains("retired_on")
  })
}

test "a plan that already has the day is judged again" {
  with_shared_host(() => {
    expect retire_endpoint("old.example.com", "2036-01-01").status() == 200
    support_lot_7("2036-01-01")
    expect retire_endpoint("old.example.com", "2036-01-01").text_at("error") == "still_needed"
  })
}

test "of two endpoints that stand in for each other, only one can be retired" {
  with_lot_7(() => {
    add_stand_in()
    hosts = ["old.example.com", "spare.example.com"]
    statuses = simulate(
      only: [],
      () => tasks.map_index(2, i => retire_endpoint(hosts[i], "2030-01-01").status()),
    )
    expect statuses.has(200) and statuses.has(409)
  })
}

test "calls that race the correction which allows them are refused with a reason, or saved" {
  with_shared_host(() => {
    replies = simulate(only: [], () => tasks.map_index(6, i => if i < 5 {
      retire_endpoint("old.example.com", "2030-01-01")
    } else {
      put_batch("lot-7", "1.0", 4_000, "2029-12-31")
    }))

    refused = replies[..5].filter(reply => reply.status() != 200)
    for reply in refused {
      expect reply.json_at("impact.stranded") == scenes.only_lot_7("2030-01-01")
    }

    expect plans() == if refused.size == 5 { [] } else { ["old 2030-01-01", "old-b 2030-01-01"] }
  })
}

test "a refusal doesn't use up its idempotency key, and a repeat gets the first plans' answer" {
  with_shared_host(() => {
    ann = engineer().with_header("idempotency-key", "k")
    body = `{"endpoint":"old.example.com","on":"2036-01-01"}`
    support_lot_7("2036-01-01")
    expect ann.post("/endpoints/retirement", body).text_at("impact.credential") == "old"
    for through in ["2035-12-31", "2036-01-01"] {
      support_lot_7(through)
      expect ann.post("/endpoints/retirement", body).body == both_planned
    }
  })
}

test "a key that was used for another request isn't taken for a batch's need" {
  with_shared_host(() => {
    ann = engineer().with_header("idempotency-key", "k")
    expect ann.put("/credentials/new/retirement", `{"on":"2050-01-01"}`).status() == 200
    on = each("2030-01-01", "2036-01-01")
    body = json.object().put("endpoint", "old.example.com").put("on", on).finish()
    reply = ann.post("/endpoints/retirement", body)
    expect reply.status() == 409 and reply.text_at("error") == "key_reused"
  })
}

test "whatever fails, all of the plans are saved or none is" {
  with_shared_host(() => {
    reply = simulate(() => retire_endpoint("old.example.com", "2036-01-01"))
    saved = plans()
    expect saved == ["old 2036-01-01", "old-b 2036-01-01"]
      or (saved.is_empty() and reply.end is not :status(200))
  })
}

test "a retirement that took effect is left alone, even if the clock is set back" {
  with_shared_host(() => {
    expect post_credential("idle", endpoint: "old.example.com").status() == 201
    expect retire("idle", "2027-03-01").status() == 200
    scenarios.move_clock(-24h)
    expect retire_endpoint("old.example.com", "2036-01-01").body == both_planned
  })
}

// Beside the pair, 1.5 gets to current firmware under another credential at old.example.com.
fn add_second_way_in() {
  expect_created([
    post_credential("old-b", endpoint: "old.example.com"),
    put_firmware("1.5", "2020-01-01", ["old-b"]),
    post_upgrade("1.5", "2.0", "old-b"),
  ])
}

fn add_lot_8() {
  expect_created([put_batch("lot-8", "1.5", 300, "2040-12-31")])
}

test "a refusal's earliest day is for one credential, and another may be needed then" {
  with_pair(() => {
    add_second_way_in()
    add_lot_8()
    for (on, name, earliest) in [
      ("2030-01-01", "old", "2036-01-01"),
      ("2036-01-01", "old-b", "2041-01-01"),
    ] {
      refused = retire_endpoint("old.example.com", on)
      expect refused.status() == 409 and refused.text_at("impact.credential") == name
      expect refused.text_at("impact.earliest_allowed") == earliest
    }

    planned = retire_endpoint("old.example.com", "2041-01-01")
    expect planned.status() == 200 and planned.json_at("credentials") == `["old","old-b"]`
  })
}

test "an endpoint's plans lapse one by one" {
  with_pair(() => {
    support_lot_7("2029-12-31")
    add_second_way_in()
    expect retire_endpoint("old.example.com", "2030-01-01").status() == 200
    add_lot_8()

    wait_until("2030-01-01T12:00:00Z")
    expect engineer().get("/retirements").body
      == `{"retirements":[],"lapsed":[{"credential":"old-b","on":"2030-01-01"}]}`
    expect engineer().get("/credentials").text_at("credentials.1.retired_on") == "2030-01-01"
    expect_withdrawn([engineer().delete("/credentials/old/retirement")])
  })
}

test "an unknown or a withdrawn endpoint is refused as that, even for a past date" {
  with_pair(() => {
    expect revoke("new").status() == 201
    expect retire_endpoint("gone.example.com", "2026-12-31").status() == 404
    expect_withdrawn([retire_endpoint("new.example.com", "2026-12-31")])
    past = retire_endpoint("old.example.com", "2026-12-31")
    expect past.status() == 422 and past.text_at("error") == "past_date"
  })
}

test "a refusal needs no room on the disk" {
  with_shared_host(() => {
    scenarios.set_disk_fault(:full)
    expect retire_endpoint("old.example.com", "2036-01-01").status() == 507
    expect retire_endpoint("old.example.com", "2030-01-01").text_at("error") == "still_needed"
  })
}
