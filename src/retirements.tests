import tasks
import server/scenarios { day, send_sigterm, start, wait }
import ./scenes {
  add_stand_in, engineer, expect_withdrawn, jump_to, no_batches, only_lot_7, post_credential,
  put_firmware, renew, retire, support_lot_7, wait_until, with_cameras, with_lot_7, with_pair,
}

with scenarios

test "a retirement is refused through the last day of support, and allowed after it" {
  with_cameras(() => {
    refused = retire("mid", "2030-12-31")
    expect refused.status() == 409 and refused.text_at("error") == "still_needed"
    expect refused.int_at("impact.stranded.units") == 4_300
    expect refused.int_at("impact.stranded.supported_units") == 300
    expect engineer().get("/stranded?on=2031-01-01").int_at("units") == 0

    allowed = retire("mid", "2031-01-01")
    expect allowed.status() == 200 and allowed.int_at("stranded.units") == 4_300
    expect engineer().get("/stranded?on=2030-12-31").int_at("units") == 0
    expect engineer().get("/stranded?on=2031-01-01").int_at("units") == 4_300
  })
}

test "trying a retirement out saves nothing" {
  with_cameras(() => {
    ann = engineer()
    expect ann.get("/credentials/old/impact").json_at("is_allowed") == "false"
    expect ann.get("/credentials/old/impact?on=2029-01-01").json_at("is_allowed") == "true"
    expect not ann.get("/credentials").contains("retired_on")
    expect ann.get("/credentials/old/impact?on=2027-02-28").text_at("error") == "past_date"
    expect ann.get("/credentials/next/impact").status() == 404
  })
}

test "a release whose upgrades aren't entered yet doesn't let a retirement through" {
  with_cameras(() => {
    _ = put_firmware("4.0", "2027-01-01", ["new"])
    refused = retire("mid", "2027-06-01")
    expect refused.status() == 409 and refused.int_at("impact.stranded.units") == 0
    expect refused.int_at("impact.at_risk.supported_units") == 4_300
  })
}

test "an unsafe plan doesn't let the batch's next step be retired" {
  with_lot_7(() => {
    support_lot_7("2029-12-31")
    expect retire("old", "2030-01-01").status() == 200
    support_lot_7("2035-12-31")

    refused = retire("mid", "2031-01-01")
    expect refused.status() == 409 and refused.text_at("error") == "still_needed"
    expect refused.json_at("impact.stranded") == no_batches
    expect refused.json_at("impact.at_risk") == only_lot_7("2031-01-01")
    expect refused.text_at("impact.earliest_allowed") == "2036-01-01"
  })
}

test "a batch whose first upgrade isn't entered holds its later steps, while it can connect" {
  with_lot_7(() => {
    expect engineer().delete("/upgrades/1.0/2.0/old").status() == 204
    for name in ["mid", "new"] {
      refused = retire(name, "2027-03-01")
      expect refused.status() == 409
      expect refused.json_at("impact.at_risk") == only_lot_7("2027-03-01")
    }

    advice = engineer().get("/endpoints")
    for i in 0..3 {
      expect advice.text_at("endpoints.{i}.keep_open_through") == "2035-12-31"
    }

    expect scenes.revoke("old").status() == 201
    expect retire("mid", "2027-03-01").status() == 200
  })
}

test "a plan can be moved or canceled until it takes effect" {
  with_cameras(() => {
    _ = post_credential("spare")
    expect retire("spare", "2027-02-28").status() == 422
    expect retire("spare", "2027-03-02").status() == 200
    expect retire("spare", "2027-03-05").status() == 200
    expect engineer().delete("/credentials/spare/retirement").status() == 204
    expect engineer().delete("/credentials/spare/retirement").status() == 404

    expect retire("spare", "2027-03-02").status() == 200
    wait(day)
    expect retire("spare", "2027-03-05").text_at("error") == "already_withdrawn"
    for path in ["/credentials/spare/retirement", "/credentials/spare"] {
      expect engineer().delete(path).text_at("error") == "already_withdrawn"
    }
  })
}

test "a day lasts through its last minute in UTC" {
  with_lot_7(() => {
    support_lot_7("2029-12-31")
    expect retire("old", "2030-01-01").status() == 200
    wait_until("2029-12-31T23:59:30Z")
    expect engineer().delete("/credentials/old/retirement").status() == 204
    expect scenes.revoke("mid").json_at("cut_off") == only_lot_7("2029-12-31")
  })
}

test "a plan is final from the first minute of its day in UTC" {
  with_lot_7(() => {
    support_lot_7("2029-12-31")
    expect retire("old", "2030-01-01").status() == 200
    wait_until("2030-01-01T00:00:01Z")
    expect engineer().delete("/credentials/old/retirement").status() == 409
  })
}

test "of two credentials that stand in for each other, only one can be retired" {
  with_cameras(() => {
    add_stand_in()
    names = ["old", "spare"]
    statuses = simulate(
      only: [],
      () => tasks.map_index(2, i => retire(names[i], "2028-0{i + 1}-01").status()),
    )
    expect statuses.has(200) and statuses.has(409)
  })
}

test "an assessment says when the credential can go" {
  with_cameras(() => {
    ann = engineer()
    _ = post_credential("unused")
    expect ann.get("/credentials/unused/impact").text_at("earliest_allowed") == "2027-03-01"
    expect ann.get("/credentials/old/impact").text_at("earliest_allowed") == "2029-01-01"
    expect retire("mid", "2028-01-01").text_at("impact.earliest_allowed") == "2031-01-01"

    // No credential can be valid on the calendar's last day, so no promise keeps one past it.
    _ = post_credential("endless", expiry: "9999-12-31")
    _ = put_firmware("3.0", "2025-01-01", ["new", "endless"])
    _ = scenes.put_batch("heirloom", "3.0", 1, "9999-12-31")
    expect ann.get("/credentials/endless/impact").text_at("earliest_allowed") == "9999-12-31"
  })
}

test "a plan shows as unsafe once a batch that needs its credential turns up" {
  with_cameras(() => {
    ann = engineer()
    _ = retire("old", "2029-01-01")
    expect ann.get("/retirements").json_at("retirements.0.is_safe") == "true"
    expect scenes.put_batch("found", "1.0", 5, "2029-01-01").status() == 201
    expect ann.get("/retirements").json_at("retirements")
      == `[{"credential":"old","on":"2029-01-01","is_safe":false,"earliest_allowed":"2029-01-02"}]`

    // The plan that's there doesn't hide the harm from a new one.
    expect retire("old", "2029-01-01").int_at("impact.stranded.supported_units") == 5
    expect retire("old", "2029-01-02").status() == 200
  })
}

// Plans these for 2030-01-01, and then extends lot-7's support past that.
fn make_stale_plans(names: [Str]) {
  support_lot_7("2029-12-31")
  for name in names { expect retire(name, "2030-01-01").status() == 200 }
  support_lot_7("2035-12-31")
}

fn lapsed() -> Text { engineer().get("/retirements").json_at("lapsed") }

test "unsafe plans lapse together on their day, even if the server is stopped" {
  with_lot_7(() => {
    ann = engineer()
    make_stale_plans(["old", "mid"])
    for i in 0..2 {
      expect ann.get("/retirements").json_at("retirements.{i}.is_safe") == "false"
    }

    wait_until("2029-12-31T12:00:00Z")
    send_sigterm()
    wait(day * 2)
    start([])
    expect ann.get("/batches/lot-7/path").int_at("path.steps.size") == 2
    expect ann.get("/retirements").json_at("retirements") == "[]"
    expect lapsed()
      == `[{"credential":"mid","on":"2030-01-01"},{"credential":"old","on":"2030-01-01"}]`

    expect retire("old", "2036-01-01").status() == 200
    expect ann.delete("/credentials/mid/retirement").status() == 204
    expect lapsed() == "[]"
  })
}

test "a plan that was safe at the last moment takes effect, whatever is recorded next" {
  with_lot_7(() => {
    make_stale_plans(["old"])
    wait_until("2028-06-01T12:00:00Z")
    support_lot_7("2029-12-31")
    wait_until("2030-01-01T00:00:01Z")
    support_lot_7("2035-12-31")
    expect engineer().get("/batches/lot-7/path").json_at("path") == "null" and lapsed() == "[]"
    expect engineer().delete("/credentials/old/retirement").status() == 409
  })
}

test "a plan that was unsafe at the last moment lapses, whatever is recorded next" {
  with_lot_7(() => {
    make_stale_plans(["old"])
    wait_until("2030-01-01T00:00:01Z")
    support_lot_7("2029-12-31")
    expect engineer().get("/batches/lot-7/path").int_at("path.steps.size") == 2
    expect lapsed() == `[{"credential":"old","on":"2030-01-01"}]`
  })
}

test "a plan is judged once the verdicts of earlier days are in place" {
  with_lot_7(() => {
    add_stand_in(expiry: "2054-01-01")
    support_lot_7("2029-12-31")
    expect retire("spare", "2030-01-02").status() == 200
    make_stale_plans(["old"])
    expect engineer().get("/retirements").json_at("retirements.1.is_safe") == "false"

    send_sigterm()
    wait_until("2030-02-01T12:00:00Z")
    start([])
    expect lapsed() == `[{"credential":"old","on":"2030-01-01"}]`
    expect engineer().delete("/credentials/spare/retirement").status() == 409
  })
}

test "a lapse outlasts a refused plan, and goes when its credential is revoked or removed" {
  with_lot_7(() => {
    ann = engineer()
    make_stale_plans(["old", "mid", "new"])
    expect scenes.revoke("new").status() == 201
    wait_until("2030-01-01T12:00:00Z")
    expect retire("old", "2031-01-01").status() == 409
    expect ann.get("/retirements").int_at("lapsed.size") == 2

    expect scenes.revoke("old").status() == 201
    expect lapsed() == `[{"credential":"mid","on":"2030-01-01"}]`

    _ = ann.delete("/upgrades/2.0/3.0/mid")
    _ = put_firmware("2.0", "2020-01-01", [])
    expect ann.delete("/credentials/mid").status() == 204 and lapsed() == "[]"
  })
}

test "if the clock is set back, a retirement shows as pending, but stays withdrawn" {
  with_pair(() => {
    ann = engineer()
    support_lot_7("2027-03-09")
    jump_to("2027-03-10T12:00:00Z")
    expect retire("old", "2027-03-10").status() == 200
    jump_to("2027-03-04T12:00:00Z")

    expect ann.get("/retirements").json_at("retirements")
      == `[{"credential":"old","on":"2027-03-10","is_safe":true,"earliest_allowed":"2027-03-10"}]`
    impact = ann.get("/credentials/old/impact")
    expect impact.status() == 200 and impact.json_at("is_allowed") == "false"
    expect impact.text_at("earliest_allowed") == "2027-03-10"

    expect_withdrawn([
      retire("old", "2036-01-01"),
      ann.delete("/credentials/old/retirement"),
      renew("old", "2050-01-01"),
      ann.delete("/credentials/old"),
    ])
  })
}
