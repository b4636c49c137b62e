import server/scenarios { kill, start }
import ./scenes {
  engineer, post_credential, post_upgrade, put_batch, put_firmware, renew, retire, support_lot_7,
  wait_until, with_early_expiry,
}

with scenarios

fn gap(from: Str, through: Str, cause: Str) -> Text {
  json.object().put("from", from).put("through", through).put("cause", cause).finish()
}

fn expect_gaps(batch: Str, rows: List<Text>) {
  expect engineer().get("/batches/{batch}/forecast").body
    == "\{\"batch\":\"{batch}\",\"gaps\":[{rows.join(",")}]}"
}

fn lost(batch: Str, units: Int, from: Str, days: Int) -> Text {
  json.object().put("batch", batch).put("units", units).put("from", from).put("days", days).finish()
}

fn expect_forecast(units: Int, batches: List<Text>) {
  expect engineer().get("/forecast").body
    == "\{\"units\":{units},\"batches\":[{batches.join(",")}]}"
}

test "a credential that expires during a batch's support loses it the remaining days" {
  with_early_expiry(() => {
    expect_gaps("lot-7", [gap("2033-01-01", "2035-12-31", "cannot_connect")])
    expect_gaps("lot-8", [])
    expect_forecast(4_000, [lost("lot-7", 4_000, "2033-01-01", 1095)])
    refused = engineer().get("/forecast?on=2030-01-01")
    expect refused.status() == 400 and refused.text_at("field") == "on"
    expect engineer().get("/batches/lot-9/forecast").status() == 404

    support_lot_7("2032-12-31")
    expect_gaps("lot-7", [])
    expect_forecast(0, [])
    support_lot_7("2033-01-01")
    expect_gaps("lot-7", [gap("2033-01-01", "2033-01-01", "cannot_connect")])
    expect_forecast(4_000, [lost("lot-7", 4_000, "2033-01-01", 1)])
  })
}

test "a renewal has to reach past the last day of support" {
  with_early_expiry(() => {
    expect renew("old", "2035-12-31").status() == 200
    expect_forecast(4_000, [lost("lot-7", 4_000, "2035-12-31", 1)])
    expect renew("old", "2036-01-01").status() == 200
    kill()
    start([])
    expect_forecast(0, [])
  })
}

test "days that have already been lost aren't counted" {
  with_early_expiry(() => {
    wait_until("2033-03-01T12:00:00Z")
    expect_forecast(4_000, [lost("lot-7", 4_000, "2033-03-01", 1036)])
    expect renew("old", "2036-01-01").status() == 200
    kill()
    start([])
    expect_forecast(0, [])
  })
}

test "a pending plan counts, even once a renewal has made it unsafe" {
  with_early_expiry(() => {
    expect retire("mid", "2033-01-01").status() == 200
    expect renew("old", "2036-01-01").status() == 200
    expect_gaps("lot-7", [gap("2033-01-01", "2035-12-31", "no_chain")])
    expect_forecast(4_000, [lost("lot-7", 4_000, "2033-01-01", 1095)])

    wait_until("2033-01-01T00:00:01Z")
    expect_forecast(0, [])
  })
}

test "a release with no upgrade to it loses days that no rescue wins back" {
  with_early_expiry(() => {
    _ = put_firmware("4.0", "2034-01-01", ["new"])
    _ = put_batch("lot-9", "3.0", 50, "2034-12-31")
    expect_gaps("lot-9", [gap("2034-01-01", "2034-12-31", "no_chain")])
    expect_gaps("lot-7", [gap("2033-01-01", "2035-12-31", "cannot_connect")])
    expect_forecast(4_050, [
      lost("lot-7", 4_000, "2033-01-01", 1095),
      lost("lot-9", 50, "2034-01-01", 365),
    ])
  })
}

test "each gap has the first cause that applies" {
  with_early_expiry(() => {
    _ = post_credential("short", "2024-06-01", "2029-01-01")
    _ = put_firmware("4.0", "2026-01-01", ["short"])
    _ = post_upgrade("3.0", "4.0", "new")
    _ = put_firmware("hub-1", "2029-01-01", ["new"], "hub")
    _ = put_batch("lot-h", "hub-1", 10, "2030-12-31")

    expect_gaps("lot-h", [gap("2027-03-01", "2028-12-31", "no_release")])
    expect_gaps("lot-7", [
      gap("2029-01-01", "2032-12-31", "current_cannot_connect"),
      gap("2033-01-01", "2035-12-31", "cannot_connect"),
    ])

    expect_forecast(4_310, [
      lost("lot-h", 10, "2027-03-01", 672),
      lost("lot-7", 4_000, "2029-01-01", 2556),
      lost("lot-8", 300, "2029-01-01", 730),
    ])
  })
}
