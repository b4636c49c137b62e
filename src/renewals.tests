import tasks
import server/scenarios { kill, move_clock, start, wait }
import ./scenes {
  add_stand_in, engineer, post_credential, post_upgrade, put_firmware, renew, retire, wait_until,
  with_early_expiry,
}

with scenarios

fn path_on(date: Str) -> Text {
  engineer().get("/batches/lot-7/path?on={date}").json_at("path")
}

test "every later answer goes by a renewal, which can be sent again and outlasts a restart" {
  with_early_expiry(() => {
    ann = engineer()
    first = renew("old", "2036-01-01")
    expect first.status() == 200 and first.text_at("expires_on") == "2036-01-01"
    expect first.json_at("outages") == "[]"

    rows = scenarios.stored_rows()
    again = renew("old", "2036-01-01")
    expect again.status() == 200 and again.body == first.body and scenarios.stored_rows() == rows

    kill()
    start([])
    expect ann.get("/credentials").json_at("credentials.2") == first.body
    for i in 0..3 {
      expect ann.get("/endpoints").text_at("endpoints.{i}.keep_open_through") == "2035-12-31"
    }

    expect retire("old", "2034-01-01").status() == 409
  })
}

test "a renewal needs a credential that isn't withdrawn, and a date that's no earlier" {
  with_early_expiry(() => {
    expect renew("other", "2036-01-01").status() == 404
    expect renew("old", "2036-02-30").status() == 400
    expect renew("old", "2036-01-01").status() == 200
    for date in ["2035-12-31", "2034-01-01", "2015-01-01"] {
      reply = renew("old", date)
      expect reply.status() == 422 and reply.text_at("error") == "not_later"
      expect reply.text_at("field") == "expires_on"
    }

    expect scenes.revoke("old").status() == 201
    for date in ["2037-01-01", "2036-01-01", "2020-01-01"] {
      reply = renew("old", date)
      expect reply.status() == 409 and reply.text_at("error") == "already_withdrawn"
    }
  })
}

test "a late renewal leaves the days since the expiry invalid" {
  with_early_expiry(() => {
    path = path_on("2032-12-31")
    expect engineer().get("/batches/lot-7/path").int_at("path.steps.size") == 2
    wait_until("2033-03-01T12:00:00Z")
    expect renew("old", "2033-03-01").status() == 422
    for _ in 0..2 {
      expect renew("old", "2036-01-01").json_at("outages")
        == `[{"from":"2033-01-01","through":"2033-02-28"}]`
    }

    kill()
    start([])
    expect path_on("2032-12-31") == path and path_on("2033-03-01") == path
    expect path_on("2033-01-01") == "null" and path_on("2033-02-28") == "null"
  })
}

test "each late renewal adds an outage, unless it's on the day of the expiry" {
  with_early_expiry(() => {
    _ = scenes.post_credential("brief", expiry: "2027-03-01")
    expect renew("brief", "2027-03-02").json_at("outages") == "[]"
    wait(48h)
    expect renew("brief", "2027-03-02").status() == 422
    expect renew("brief", "2027-03-04").status() == 200
    wait(72h)
    expect renew("brief", "9999-12-31").json_at("outages")
      == `[{"from":"2027-03-02","through":"2027-03-02"},{"from":"2027-03-04","through":"2027-03-05"}]`
  })
}

test "an expiry that's mistyped too late silences the forecast, until it's recorded afresh" {
  with_early_expiry(() => {
    ann = engineer()
    expect renew("old", "2304-01-01").status() == 200
    expect renew("old", "2034-01-01").status() == 422
    expect ann.get("/forecast").int_at("units") == 0

    expect ann.delete("/upgrades/1.0/2.0/old").status() == 204
    expect put_firmware("1.0", "2018-01-01", []).status() == 200
    expect ann.delete("/credentials/old").status() == 204
    expect post_credential("old", expiry: "2034-01-01").status() == 201
    expect put_firmware("1.0", "2018-01-01", ["old"]).status() == 200
    expect post_upgrade("1.0", "2.0", "old").status() == 201
    expect ann.get("/forecast").text_at("batches.0.from") == "2034-01-01"
  })
}

// lot-7 could be rescued without `mid`, by renewing this.
fn add_direct_way() { add_stand_in("skip", expiry: "2033-01-01", to: "3.0") }

test "a renewal can make a plan unsafe, and leaves plans and lapses as they are" {
  with_early_expiry(() => {
    ann = engineer()
    add_direct_way()
    expect retire("mid", "2033-01-01").status() == 200
    expect renew("old", "2036-01-01").status() == 200
    expect renew("mid", "2041-01-01").text_at("retired_on") == "2033-01-01"
    expect ann.get("/retirements").json_at("retirements.0.is_safe") == "false"

    wait_until("2033-01-01T00:00:01Z")
    expect renew("mid", "2045-01-01").status() == 200
    expect ann.get("/retirements").json_at("lapsed") == `[{"credential":"mid","on":"2033-01-01"}]`
  })
}

test "a plan whose day has come is judged without the renewal" {
  with_early_expiry(() => {
    add_direct_way()
    expect retire("mid", "2033-01-01").status() == 200
    scenes.jump_to("2033-01-01T00:00:01Z")
    reply = renew("old", "2036-01-01")
    expect reply.status() == 200 and reply.json_at("outages") == "[]"
    expect renew("mid", "2045-01-01").text_at("error") == "already_withdrawn"
    expect path_on("2033-01-01") == "null"

    move_clock(-24h)
    expect renew("mid", "2045-01-01").text_at("error") == "already_withdrawn"
  })
}

test "renewals at the same time keep the latest expiry, and don't undo a revocation" {
  with_early_expiry(() => {
    statuses = simulate(only: [], () => tasks.map_index(4, i => match i {
      0 => scenes.revoke("mid").status()
      1 => renew("mid", "2041-01-01").status()
      2 => renew("old", "2036-01-01").status()
      else => renew("old", "2037-01-01").status()
    }))

    listed = engineer().get("/credentials")
    expect statuses[0] == 201 and listed.text_at("credentials.0.revoked_on") == "2027-03-01"
    expect (statuses[1], listed.text_at("credentials.0.expires_on")) is (200, "2041-01-01")
      | (409, "2040-01-01")
    expect statuses[3] == 200 and listed.text_at("credentials.2.expires_on") == "2037-01-01"
  })
}
