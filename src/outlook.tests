import server/scenarios
import ./scenes { engineer, expect_created, post_credential, put_firmware, with_cameras, with_pair }

with scenarios

test "a batch's path names each step's credential and endpoint" {
  with_cameras(() => {
    reply = engineer().get("/batches/first/path")
    expect reply.text_at("on") == "2027-03-01" and reply.json_at("under_support") == "true"
    expect reply.int_at("path.steps.size") == 2
    expect reply.json_at("path.steps.0")
      == `{"from":"1.0","to":"2.0","credential":"old","endpoint":"old.example.com"}`
    expect reply.json_at("path.steps.1")
      == `{"from":"2.0","to":"3.0","credential":"mid","endpoint":"mid.example.com"}`
    expect reply.json_at("path.ends_at")
      == `{"firmware":"3.0","credential":"new","endpoint":"new.example.com"}`
  })
}

test "a path can be asked for on any date" {
  with_cameras(() => {
    ann = engineer()
    expect ann.get("/batches/first/path?on=2019-06-01").text_at("path.ends_at.firmware") == "1.0"
    expect ann.get("/batches/first/path?on=2021-06-01").text_at("path.ends_at.firmware") == "2.0"
    expect ann.get("/batches/first/path?on=2028-12-31").json_at("under_support") == "true"
    expect ann.get("/batches/first/path?on=2029-01-01").json_at("under_support") == "false"
    expect ann.get("/batches/first/path?on=2034-12-31").int_at("path.steps.size") == 2
    for date in ["0000-01-01", "2035-01-01", "9999-12-31"] {
      expect ann.get("/batches/first/path?on={date}").json_at("path") == "null"
    }

    expect ann.get("/batches/first/path?on=soon").status() == 400
    expect ann.get("/batches/fourth/path").status() == 404
  })
}

test "a path ends under the first credential by name that's valid" {
  with_pair(() => {
    expect_created([post_credential("zeta"), post_credential("alpha", expiry: "2030-01-01")])
    expect put_firmware("2.0", "2025-01-01", ["zeta", "new", "alpha"]).status() == 200
    for (on, name) in [("2029-12-31", "alpha"), ("2030-01-01", "new")] {
      expect engineer().get("/batches/lot-7/path?on={on}").text_at("path.ends_at.credential")
        == name
    }
  })
}

test "stranded units are counted, with those under support apart" {
  with_cameras(() => {
    ann = engineer()
    expect ann.get("/stranded").int_at("units") == 0
    expect ann.get("/stranded?on=2040-01-01").int_at("units") == 4_300

    _ = ann.delete("/upgrades/2.0/3.0/mid")
    stranded = ann.get("/stranded?on=2030-12-31")
    expect stranded.int_at("units") == 4_300 and stranded.int_at("supported_units") == 300
    expect stranded.json_at("batches.1")
      == `{"batch":"second","units":300,"on":"2030-12-31","under_support":true}`
  })
}
