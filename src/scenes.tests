// Helpers for the tests that run the real server on a simulated network, disk and clock. Each scene
// starts on 2027-03-01.
import json
import server/scenarios { Reply, TestClient, as_user }
import ./main

pub fn with_server(scene: fn()) {
  tokens = "TOKENS=ann:ann-token-0123456789,bo:bo-token-0123456789"
  scenarios.run(main.main, settings: [tokens], scene)
}

pub fn engineer(name: Str = "ann") -> TestClient {
  as_user(name).with_header("authorization", "Bearer {name}-token-0123456789")
}

// Its endpoint is named after it, as in old.example.com.
pub fn post_credential(name: Str, from: Str = "2015-01-01", expiry: Str = "2045-01-01") -> Reply {
  body = json.object()
    .put("name", name)
    .put("endpoint", "{name}.example.com")
    .put("valid_from", from)
    .put("expires_on", expiry)

  engineer().post("/credentials", body.finish())
}

pub fn put_firmware(
  name: Str,
  released_on: Str,
  trusts: List<Text>,
  product: Str = "cam",
  is_bridge: Bool = false,
) -> Reply {
  body = json.object()
    .put("product", product)
    .put("released_on", released_on)
    .put("is_bridge", is_bridge)
    .put("trusts", trusts)

  engineer().put("/firmware/{name}", body.finish())
}
