import server/scenarios
import ./scenes { engineer, post_credential, post_upgrade, put_firmware, with_cameras }

with scenarios

test "an upgrade joins two recorded versions of one product" {
  with_cameras(() => {
    expect post_upgrade("0.9", "2.0", "old").text_at("field") == "from"
    expect post_upgrade("1.0", "9.0", "old").text_at("field") == "to"
    expect post_upgrade("1.0", "2.0", "next").text_at("field") == "credential"
    expect post_upgrade("1.0", "1.0", "old").status() == 400
    _ = put_firmware("lock-1", "2020-01-01", ["new"], "lock")
    expect post_upgrade("1.0", "lock-1", "old").text_at("error") == "other_product"

    expect post_upgrade("1.0", "2.0", "old").status() == 200
    expect engineer().get("/upgrades").int_at("upgrades.size") == 2
  })
}

test "what an upgrade mentions can't be removed until it's withdrawn" {
  with_cameras(() => {
    _ = post_credential("next")
    for name in ["a", "b"] { _ = put_firmware(name, "2026-01-01", [], is_bridge: true) }
    _ = post_upgrade("a", "b", "next")
    mentioned = ["/firmware/a", "/firmware/b", "/credentials/next"]
    for path in mentioned { expect engineer().delete(path).text_at("error") == "in_use" }

    expect engineer().delete("/upgrades/a/b/next").status() == 204
    expect engineer().delete("/upgrades/a/b/next").status() == 404
    for path in mentioned { expect engineer().delete(path).status() == 204 }
  })
}
