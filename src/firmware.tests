import server/scenarios
import ./scenes { engineer, post_credential, put_firmware, with_server }

with scenarios

test "firmware is recorded, corrected and removed" {
  with_server(() => {
    for name in ["old", "new"] { _ = post_credential(name) }
    expect put_firmware("1.0", "2018-01-01", ["old"]).status() == 201
    expect put_firmware("1.0", "2018-01-01", ["old", "new", "old"]).status() == 200
    expect engineer("bo").get("/firmware").json_at("firmware.0.trusts") == `["new","old"]`
    expect engineer().delete("/firmware/1.0").status() == 204
    expect engineer().delete("/firmware/1.0").status() == 404
  })
}

test "firmware only trusts credentials that exist, which then can't be removed" {
  with_server(() => {
    for name in ["old", "typo"] { _ = post_credential(name) }
    unknown = put_firmware("1.0", "2018-01-01", ["old", "new"])
    expect unknown.status() == 422 and unknown.text_at("field") == "trusts[1]"

    _ = put_firmware("1.0", "2018-01-01", ["old"])
    expect engineer().delete("/credentials/old").text_at("error") == "in_use"
    expect engineer().delete("/credentials/typo").status() == 204
    expect engineer().delete("/credentials/typo").status() == 404
    expect engineer().get("/credentials").int_at("credentials.size") == 1
  })
}

test "a product has one release a day, apart from bridges, and a version stays with its product" {
  with_server(() => {
    _ = put_firmware("1.0", "2018-01-01", [])
    expect put_firmware("1.1", "2018-01-01", []).text_at("error") == "release_day_taken"
    expect put_firmware("1.1", "2018-01-01", [], is_bridge: true).status() == 201
    expect put_firmware("lock-1", "2018-01-01", [], "lock").status() == 201
    expect put_firmware("1.0", "2019-01-01", [], "lock").text_at("error") == "name_taken"
  })
}
