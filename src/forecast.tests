import server/scenarios { kill, start }
import ./scenes {
  add_stand_in, engineer, post_credential, post_upgrade, put_batch, put_firmware, retire,
  support_lot_7, wait_until, with_early_expiry,
}

with scenarios

fn gap(from: Str, through: Str, cause: Str) -> Text {
  json.object().put("from", from).put("through", through).put("cause", cause).finish()
}

fn expect_gaps(batch: Str, rows: List<Text>) {
  expect engineer().get("/batches/{batch}/forecast").body
    == "\{\"batch\":\"{batch}\",\"gaps\":[{rows.join(",")}]}"
}

fn lost(batch: Str, units: Int, from: Str, days: Int, days_after_rescue: Int = 0) -> Text {
  json.object()
    .put("batch", batch)
    .put("units", units)
    .put("from", from)
    .put("days", days)
    .put("days_after_rescue", days_after_rescue)
    .finish()
}

fn keep(
  credential: Str,
  through: Str = "2035-12-31",
  units: Int = 4_000,
  renew: Bool = true,
  replan: Bool = false,
) -> Text {
  json.object()
    .put("credential", credential)
    .put("through", through)
    .put("renew", renew)
    .put("replan", replan)
    .put("units", units)
    .finish()
}

fn expect_forecast(units: Int, batches: List<Text>, entries: List<Text>) {
  expect engineer().get("/forecast").body
    == "\{\"units\":{units},\"batches\":[{batches.join(",")}],\"rescue\":[{entries.join(",")}]}"
}

test "a credential that expires during a batch's support loses it the remaining days" {
  with_early_expiry(() => {
    expect_gaps("lot-7", [gap("2033-01-01", "2035-12-31", "cannot_connect")])
    expect_gaps("lot-8", [])
    expect_forecast(4_000, [lost("lot-7", 4_000, "2033-01-01", 1095)], [keep("old")])
    refused = engineer().get("/forecast?on=2030-01-01")
    expect refused.status() == 400 and refused.text_at("field") == "on"
    expect engineer().get("/batches/lot-9/forecast").status() == 404

    support_lot_7("2032-12-31")
    expect_gaps("lot-7", [])
    expect_forecast(0, [], [])
    support_lot_7("2033-01-01")
    expect_gaps("lot-7", [gap("2033-01-01", "2033-01-01", "cannot_connect")])
    expect_forecast(4_000, [lost("lot-7", 4_000, "2033-01-01", 1)], [keep("old", "2033-01-01")])
  })
}

test "a renewal has to reach past the last day of support" {
  with_early_expiry(() => {
    expect scenes.renew("old", "2035-12-31").status() == 200
    expect_forecast(4_000, [lost("lot-7", 4_000, "2035-12-31", 1)], [keep("old")])
    expect scenes.renew("old", "2036-01-01").status() == 200
    kill()
    start([])
    expect_forecast(0, [], [])
  })
}

test "days that have already been lost aren't counted" {
  with_early_expiry(() => {
    wait_until("2033-03-01T12:00:00Z")
    expect_forecast(4_000, [lost("lot-7", 4_000, "2033-03-01", 1036)], [keep("old")])
    expect scenes.renew("old", "2036-01-01").status() == 200
    kill()
    start([])
    expect_forecast(0, [], [])
  })
}

test "a pending plan counts, even once it's unsafe" {
  with_early_expiry(() => {
    support_lot_7("2032-12-31")
    expect retire("mid", "2033-01-01").status() == 200
    support_lot_7("2035-12-31")
    replan = keep("mid", renew: false, replan: true)
    expect_forecast(4_000, [lost("lot-7", 4_000, "2033-01-01", 1095)], [replan, keep("old")])

    expect scenes.renew("old", "2036-01-01").status() == 200
    expect_gaps("lot-7", [gap("2033-01-01", "2035-12-31", "no_chain")])
    expect_forecast(4_000, [lost("lot-7", 4_000, "2033-01-01", 1095)], [replan])

    wait_until("2033-01-01T00:00:01Z")
    expect_forecast(0, [], [])
  })
}

test "a release with no upgrade to it loses days that no rescue wins back" {
  with_early_expiry(() => {
    _ = put_firmware("4.0", "2034-01-01", ["new"])
    _ = put_batch("lot-9", "3.0", 50, "2034-12-31")
    expect_gaps("lot-9", [gap("2034-01-01", "2034-12-31", "no_chain")])
    expect_gaps("lot-7", [gap("2033-01-01", "2035-12-31", "cannot_connect")])
    expect_forecast(
      4_050,
      [lost("lot-7", 4_000, "2033-01-01", 1095, 730), lost("lot-9", 50, "2034-01-01", 365, 365)],
      [keep("old", "2033-12-31")],
    )
  })
}

test "each gap has the first cause that applies" {
  with_early_expiry(() => {
    _ = post_credential("short", "2024-06-01", "2029-01-01")
    _ = put_firmware("4.0", "2026-01-01", ["short"])
    _ = post_upgrade("3.0", "4.0", "new")
    _ = put_firmware("hub-1", "2029-01-01", ["new"], "hub")
    _ = put_batch("lot-h", "hub-1", 10, "2030-12-31")

    expect_gaps("lot-h", [gap("2027-03-01", "2028-12-31", "no_release")])
    expect_gaps("lot-7", [
      gap("2029-01-01", "2032-12-31", "current_cannot_connect"),
      gap("2033-01-01", "2035-12-31", "cannot_connect"),
    ])

    expect_forecast(
      4_310,
      [
        lost("lot-h", 10, "2027-03-01", 672, 672),
        lost("lot-7", 4_000, "2029-01-01", 2556),
        lost("lot-8", 300, "2029-01-01", 730),
      ],
      [keep("old"), keep("short", units: 4_300)],
    )
  })
}

test "a credential whose plan took effect is beyond rescue, even if the clock is set back" {
  with_early_expiry(() => {
    support_lot_7("2032-12-31")
    expect retire("mid", "2033-01-01").status() == 200
    scenes.jump_to("2033-01-01T00:00:01Z")
    support_lot_7("2035-12-31")
    expect scenes.renew("old", "2036-01-01").status() == 200
    for _ in 0..2 {
      expect_forecast(4_000, [lost("lot-7", 4_000, "2033-01-01", 1095, 1095)], [])
      scenarios.move_clock(-24h)
    }
  })
}

test "of two credentials that would do, the rescue lets the older end, unless the other is revoked" {
  with_early_expiry(() => {
    add_stand_in("alt", "2016-01-01", "2034-01-01")
    expect_forecast(4_000, [lost("lot-7", 4_000, "2034-01-01", 730)], [keep("alt")])

    report = scenes.revoke("alt")
    expect report.json_at("cut_off_later") == scenes.only_lot_7("2033-01-01")
    expect_forecast(4_000, [lost("lot-7", 4_000, "2033-01-01", 1095)], [keep("old")])
    expect scenes.renew("alt", "2036-01-01").status() == 409
    expect scenes.renew("old", "2036-01-01").status() == 200
    expect engineer().get("/credentials/alt/revocation").body == report.body
  })
}

test "of two that are as old, the first by name ends" {
  (name, kept) = each(("alt", "old"), ("other", "other"))
  with_early_expiry(() => {
    add_stand_in(name, "2015-01-01", "2034-01-01")
    expect_forecast(4_000, [lost("lot-7", 4_000, "2034-01-01", 730)], [keep(kept)])
  })
}

test "no rescue wins back the last day of the calendar" {
  with_early_expiry(() => {
    support_lot_7("9999-12-31")
    expect_forecast(
      4_000,
      [lost("lot-7", 4_000, "2033-01-01", 2_909_886, 1)],
      [keep("mid", "9999-12-30"), keep("new", "9999-12-30"), keep("old", "9999-12-30")],
    )
  })
}

test "an entry counts a batch that only comes to need it by way of another's firmware" {
  with_early_expiry(() => {
    // Until `direct` expires, lot-7 can skip 2.0, and so doesn't need `brief`.
    _ = post_credential("brief", "2019-01-01", "2029-01-01")
    _ = put_firmware("2.0", "2020-01-01", ["brief"])
    _ = post_upgrade("2.0", "3.0", "brief")
    add_stand_in("direct", expiry: "2030-01-01", to: "3.0")
    support_lot_7("2030-12-31")
    expect_forecast(
      4_300,
      [lost("lot-8", 300, "2029-01-01", 730), lost("lot-7", 4_000, "2030-01-01", 365)],
      [keep("brief", "2030-12-31", 4_300)],
    )
  })
}
