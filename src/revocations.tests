import tasks
import server/scenarios { day, power_loss, start, wait }
import ./scenes {
  add_stand_in, advice, engineer, expect_withdrawn, jump_to, no_batches, only_lot_7,
  post_credential, post_upgrade, put_batch, put_firmware, renew, retire, with_cameras, with_lot_7,
  with_pair,
}

with scenarios

test "a revocation cuts off supported batches, and reports just those that it cuts off" {
  with_cameras(() => {
    first = scenes.revoke("old")
    expect first.status() == 201 and first.text_at("revoked_by") == "ann"
    expect first.json_at("cut_off.batches")
      == `[{"batch":"first","units":4000,"on":"2027-03-01","under_support":true}]`
    expect engineer().get("/batches/first/path").json_at("path") == "null"
    expect engineer().get("/batches/first/path?on=2027-02-28").int_at("path.steps.size") == 2

    // The first batch needs this one too, but it's already cut off.
    second = scenes.revoke("mid")
    expect second.int_at("cut_off.units") == 300 and second.int_at("cut_off_later.units") == 0

    // The third batch needs no upgrade, but can't connect any more.
    expect scenes.revoke("new").int_at("cut_off.units") == 20
    expect scenes.revoke("next").status() == 404
  })
}

test "a batch that has another way is reported for the day that it runs out" {
  with_cameras(() => {
    add_stand_in(expiry: "2029-01-01")
    reply = scenes.revoke("old")
    expect reply.int_at("cut_off.units") == 0
    expect reply.json_at("cut_off_later.batches")
      == `[{"batch":"first","units":4000,"on":"2029-01-01","under_support":false}]`
  })
}

test "a credential's own pending plan hides no batch from its revocation's report" {
  with_cameras(() => {
    add_stand_in(expiry: "2030-01-01")
    expect retire("old", "2029-01-01").status() == 200

    // The plan could still be moved to save the batch, until the revocation rules that out.
    _ = put_batch("first", "1.0", 4_000, "2033-12-31")
    expect scenes.revoke("old").json_at("cut_off_later.batches")
      == `[{"batch":"first","units":4000,"on":"2030-01-01","under_support":true}]`
  })
}

test "a revocation reports the batches that it puts at risk, as they were then" {
  with_lot_7(() => {
    _ = put_firmware("4.0", "2026-01-01", ["new"])
    _ = put_batch("lot-9", "3.0", 300, "2035-12-31")
    first = scenes.revoke("old")
    expect first.status() == 201 and first.json_at("at_risk") == only_lot_7("2027-03-01")
    expect first.json_at("cut_off") == no_batches and first.json_at("cut_off_later") == no_batches

    expect post_upgrade("3.0", "4.0", "new").status() == 201
    power_loss()
    start([])
    expect engineer().get("/credentials/old/revocation").body == first.body
  })
}

test "a report from before batches at risk were kept shows null for them" {
  stored = Revocation { at: Moment.epoch(), by: "ann", lost: [] }
  expect json.encode(report("old", stored)).ends_with(`"at_risk":null}`)
}

test "a credential can be revoked whether it's expired, not yet valid, retired or due to be" {
  with_cameras(() => {
    _ = post_credential("expired", expiry: "2020-01-01")
    _ = post_credential("future", from: "2040-01-01")
    _ = post_credential("retired")
    expect retire("retired", "2027-03-01").status() == 200
    expect retire("old", "2030-01-01").status() == 200
    for name in ["expired", "future", "retired", "old"] {
      expect scenes.revoke(name).status() == 201
    }

    expect engineer().get("/credentials").text_at("credentials.0.revoked_on") == "2027-03-01"
  })
}

test "a revocation is final, and its report stays as it was" {
  with_cameras(() => {
    first = scenes.revoke("old")
    power_loss()
    start([])
    wait(day)
    _ = put_batch("found-later", "1.0", 7, "2030-01-01")

    again = scenes.revoke("old")
    expect again.status() == 200 and again.body == first.body
    expect engineer().get("/credentials/old/revocation").body == first.body
    expect engineer().get("/credentials/mid/revocation").status() == 404
    expect retire("old", "2040-01-01").text_at("error") == "already_withdrawn"
    expect engineer().delete("/credentials/old").text_at("error") == "already_withdrawn"
  })
}

test "a key that was used for another request doesn't stop a revocation" {
  with_cameras(() => {
    ann = engineer().with_header("idempotency-key", "k")
    expect ann.delete("/batches/third").status() == 204
    expect ann.post("/credentials/old/revocation", "").status() == 201
  })
}

test "a revocation goes through today, whatever is sent with it" {
  with_lot_7(() => {
    (query, body) = each(
      ("ticket=7", `{"on":"2030-01-01"}`),
      ("on=&on=%zz", "not JSON"),
      ("", "a long log ".repeat(10_000)),
    )

    reply = engineer().post("/credentials/old/revocation?{query}", body)
    expect reply.status() == 201 and reply.json_at("cut_off") == only_lot_7("2027-03-01")
    expect reply.json_at("cut_off_later") == no_batches
  })
}

test "two revocations at once report each batch once between them" {
  with_cameras(() => {
    names = ["old", "mid"]
    replies = simulate(only: [], () => tasks.map_index(2, i => scenes.revoke(names[i])))
    expect replies.sum(reply => reply.int_at("cut_off.units")) == 4_300
  })
}

test "whatever fails, an acknowledged revocation is kept, and a retry gets the whole report" {
  with_cameras(() => {
    reply = simulate(() => scenes.revoke("mid"))
    if reply.end is :status(201) { expect engineer().get("/stranded").int_at("units") == 4_300 }
    expect scenes.revoke("mid").int_at("cut_off.units") == 4_300
    expect engineer().get("/stranded").int_at("units") == 4_300
  })
}

test "if the disk takes no writes at all, a revocation says so, and goes through once it does" {
  with_cameras(() => {
    scenarios.set_disk_fault(:full)
    expect scenes.revoke("old").status() == 507
    expect engineer().get("/credentials/old/revocation").status() == 404
    scenarios.set_disk_fault(:ok)
    wait(2s)
    expect scenes.revoke("old").int_at("cut_off.units") == 4_000
  })
}

test "a revocation goes through while an import on a slow disk has the server turning others away" {
  set_time_limit(2m)
  with_cameras(() => {
    (ann, lots) = (engineer().with_timeout(30m), 1_000)
    batch = `{"firmware":"3.0","units":1,"supported_through":"2030-01-01"}`
    scenarios.set_disk_fault(:slow(45s))
    replies = tasks.map_index(lots + 1, i => {
      if i < lots { return ann.put("/batches/lot-{i}", batch) }
      _ = tasks.sleep(1s)
      ann.post("/credentials/old/revocation", "")
    })

    scenarios.set_disk_fault(:ok)
    expect replies[..lots].any(reply => reply.status() == 503)
    expect replies[lots].status() == 201 and replies[lots].int_at("cut_off.units") == 4_000
  })
}

test "if the clock is set back, a revoked credential is valid again, but stays withdrawn" {
  with_pair(() => {
    ann = engineer()
    jump_to("2027-03-10T12:00:00Z")
    expect scenes.revoke("old").status() == 201
    jump_to("2027-03-04T12:00:00Z")

    expect ann.get("/batches/lot-7/path").int_at("path.steps.size") == 1
    expect advice() == ["new 2027-03-09", "old 2027-03-09"]
    forecast = ann.get("/forecast")
    expect forecast.text_at("batches.0.batch") == "lot-7"
    expect forecast.text_at("batches.0.from") == "2027-03-10" and forecast.json_at("rescue") == "[]"

    expect_withdrawn([
      ann.get("/credentials/old/impact"),
      retire("old", "2036-01-01"),
      renew("old", "2050-01-01"),
      ann.delete("/credentials/old"),
    ])
  })
}
