// A retirement mustn't end the rescue of a batch whose credentials expire.
import server/scenarios { Reply }
import ./scenes {
  add_lot_7, advice, engineer, expect_created, no_batches, only_lot_7, post_credential,
  put_firmware, retire, retire_endpoint, support_lot_7, with_pair, with_server,
}

with scenarios

const today = "2027-03-01"

fn expect_at_risk(reply: Reply, from: Str) {
  expect reply.status() == 409 and reply.text_at("error") == "still_needed"
  expect reply.json_at("impact.stranded") == no_batches
  expect reply.json_at("impact.at_risk") == only_lot_7(from)
  expect reply.text_at("impact.earliest_allowed") == "2036-01-01"
}

fn expect_harmless(reply: Reply) {
  expect reply.status() == 200
  expect reply.json_at("stranded") == no_batches and reply.json_at("at_risk") == no_batches
}

test "what a rescue depends on is kept until support ends, even if it has expired" {
  with_pair("2026-12-01", () => {
    for name in ["old", "new"] {
      expect_at_risk(retire(name, today), today)
      expect_at_risk(retire_endpoint("{name}.example.com", today), today)
    }

    expect advice() == ["new 2035-12-31", "old 2035-12-31"]
    expect_harmless(retire("new", "2036-01-01"))
  })
}

test "a revocation that ends a rescue goes through, and says so" {
  with_pair("2026-12-01", () => {
    reply = scenes.revoke("old")
    expect reply.status() == 201 and reply.json_at("at_risk") == only_lot_7(today)
    expect reply.json_at("cut_off") == no_batches and reply.json_at("cut_off_later") == no_batches
  })
}

test "a plan that has come to end a rescue shows as unsafe, and lapses" {
  with_pair("2030-01-01", () => {
    support_lot_7("2029-12-31")
    expect retire("old", "2031-01-01").status() == 200
    support_lot_7("2035-12-31")
    expect engineer().get("/retirements").json_at("retirements")
      == `[{"credential":"old","on":"2031-01-01","is_safe":false,"earliest_allowed":"2036-01-01"}]`

    scenes.wait_until("2031-01-01T12:00:00Z")
    expect engineer().get("/retirements").json_at("lapsed")
      == `[{"credential":"old","on":"2031-01-01"}]`
    expect scenes.renew("old", "2036-01-01").status() == 200
  })
}

// lot-7 can connect under `a` or `b`, until both expire.
fn with_stand_ins(expiry: Str, scene: fn()) {
  with_server(() => {
    expect_created([
      post_credential("a", "2015-01-01", expiry),
      post_credential("b", "2016-01-01", expiry),
      put_firmware("1.0", "2018-01-01", ["a", "b"]),
    ])

    add_lot_7()
    scene()
  })
}

test "of two credentials that could each be renewed, only one can go" {
  with_stand_ins("2029-01-01", () => {
    expect advice() == ["a null", "b 2035-12-31"]
    expect_harmless(retire("a", "2030-01-01"))
    expect_at_risk(retire("b", "2030-01-01"), "2030-01-01")

    expect retire("a", today).status() == 200
    rescue = engineer().get("/forecast")
    expect rescue.int_at("rescue.size") == 1 and rescue.text_at("rescue.0.credential") == "b"
    expect rescue.text_at("rescue.0.through") == "2035-12-31"
  })
}

test "an endpoint can't take both of them, though either could go alone" {
  with_server(() => {
    for name in ["a", "b"] {
      expect post_credential(name, expiry: "2026-12-01", endpoint: "old.example.com").status()
        == 201
    }

    expect put_firmware("1.0", "2018-01-01", ["a", "b"]).status() == 201
    add_lot_7()
    refused = retire_endpoint("old.example.com", today)
    expect_at_risk(refused, today)
    expect refused.text_at("impact.credential") == "a"
    expect_harmless(retire("a", today))
  })
}

test "one that's retired or revoked is no stand-in, even if the clock is set back" {
  with_stand_ins("2026-12-01", () => {
    support_lot_7("2027-02-28")
    withdrawal = if each(true, false) { scenes.revoke("a") } else { retire("a", today) }
    expect withdrawal.status() is 200 | 201
    scenarios.move_clock(-24h)
    refused = retire("b", "2027-02-28")
    expect refused.status() == 409 and refused.json_at("impact.at_risk") == only_lot_7("2027-02-28")
  })
}
