// Tests that find every route by themselves, including any that's added later.
import server/access_test { Customer }
import server/request_search
import server/scenarios { anonymous }
import ./scenes { engineer, post_credential, post_upgrade, put_batch, put_firmware, with_server }

// Takes a small fleet through each route that writes. All of the engineers share the records.
fn set_up(name: Str) -> Customer {
  (first, second, key, spare) = ("{name}-1", "{name}-2", "{name}-key", "{name}-spare")
  for credential in [key, spare, "{name}-lost", "{name}-typo"] { _ = post_credential(credential) }
  _ = put_firmware(first, "2018-01-01", [key], name)
  _ = put_firmware(second, "2020-01-01", [key], name)
  _ = put_firmware("{name}-3", "2021-01-01", [], name, is_bridge: true)
  _ = post_upgrade(first, second, key)
  _ = put_batch(name, first, 2, "2027-03-05")
  _ = scenes.retire(spare, "2030-01-01")
  _ = scenes.revoke("{name}-lost")
  Customer { people: [engineer("ann"), engineer("bo")] }
}

test "only an engineer gets to the records" with scenarios {
  set_time_limit(5m)
  access_test.run(with_server, set_up, [:shared("/*")])
}

test "no sequence of requests breaks a rule" (seed: request_search.Seed) with scenarios {
  request_search.run(with_server, seed, set_up)
}
