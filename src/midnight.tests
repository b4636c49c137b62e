import server/scenarios { move_clock, set_disk_fault, wait }
import ./scenes { engineer, only_lot_7, put_batch, retire, support_lot_7, wait_until, with_lot_7 }

with scenarios

// `old` is planned for the scene's second day, and lot-7's support ends on this date.
fn with_plan(supported_through: Str, scene: fn()) {
  with_lot_7(() => {
    support_lot_7("2027-03-01")
    expect retire("old", "2027-03-02").status() == 200
    support_lot_7(supported_through)
    scene()
  })
}

fn has_lapsed() -> Bool { engineer().get("/retirements").int_at("lapsed.size") == 1 }

test "whichever question comes first on a plan's day, its answer has the verdict" {
  with_plan("2035-12-31", () => {
    path = each(
      "/credentials",
      "/batches/lot-7/path",
      "/batches/lot-7/forecast",
      "/forecast",
      "/stranded",
      "/credentials/old/impact",
      "/retirements",
      "/endpoints",
    )

    move_clock(24h)
    first = engineer().get(path)
    expect has_lapsed()
    expect first.status() == 200 and first.body == engineer().get(path).body
  })
}

test "a revocation that comes first on a plan's day reports what the lapse had saved" {
  with_plan("2035-12-31", () => {
    move_clock(24h)
    expect scenes.revoke("old").json_at("cut_off") == only_lot_7("2027-03-02")
    expect not has_lapsed()
  })
}

test "a change that comes first on a plan's day is made once, though it has to wait" {
  with_plan("2035-12-31", () => {
    move_clock(24h)
    ann = engineer().with_header("idempotency-key", "k")
    for _ in 0..2 {
      expect ann.delete("/credentials/old/retirement").status() == 204
    }

    expect engineer().delete("/credentials/old/retirement").status() == 404
  })
}

test "requests that all come first on a plan's day get the same verdict" {
  with_plan("2035-12-31", () => {
    move_clock(24h)
    _ = simulate(only: [], () => tasks.map_index(4, i => match i {
      0 => support_lot_7("2027-03-01")
      1 => { expect scenes.revoke("new").int_at("cut_off.units") == 4_000 }
      else => { expect has_lapsed() }
    }))
  })
}

test "a record that's still being saved at midnight counts, and one that's behind it doesn't" {
  with_plan("2027-03-01", () => {
    wait_until("2027-03-01T23:59:58Z")
    set_disk_fault(:slow(4s))
    _ = tasks.map_index(3, i => {
      if i == 0 { return support_lot_7("2035-12-31") }
      wait(3s)
      if i == 1 { support_lot_7("2027-03-01") } else { expect has_lapsed() }
    })
  })
}

test "whatever fails as a plan's day begins, it gets the right verdict" {
  is_safe = each(false, true)
  (through, corrected) = if is_safe {
    ("2027-03-01", "2035-12-31")
  } else {
    ("2035-12-31", "2027-03-01")
  }

  with_plan(through, () => {
    move_clock(24h)
    _ = simulate(() => put_batch("lot-7", "1.0", 4_000, corrected))
    expect has_lapsed() == not is_safe
    expect engineer().get("/stranded").int_at("units") == if is_safe { 4_000 } else { 0 }
  })
}

test "if the disk takes no verdict, requests say so, and go through once it does" {
  with_plan("2035-12-31", () => {
    set_disk_fault(:full)
    move_clock(24h)
    expect engineer().get("/stranded").status() == 507 and scenes.revoke("new").status() == 507
    set_disk_fault(:ok)
    wait(2s)
    expect scenes.revoke("new").status() == 201 and has_lapsed()
  })
}

test "setting the clock back undoes no retirement, though nobody asked on its day" {
  with_plan("2027-03-01", () => {
    wait(24h)
    move_clock(-24h)
    support_lot_7("2035-12-31")
    expect engineer().delete("/credentials/old/retirement").status() == 409
    expect retire("old", "2036-01-01").text_at("error") == "already_withdrawn"

    move_clock(24h)
    expect engineer().get("/stranded").int_at("units") == 4_000 and not has_lapsed()
  })
}
