import server/scenarios
import ./scenes { engineer, post_endpoint, retire_endpoint, with_server }

test "the ways to write one place share a spelling" {
  host = each("a.example", "a.example.", "https://a.example", "a.example:443", "a.example.:0443")
  expect plain(host + each("", "/", "//", "/.", "/fw", "/fw/", "//fw", "/old/../fw")) == "a.example"
  expect plain("http://a.example.:80/") == "http://a.example"
}

const places: List<Text> = [
  "http://a.example",
  "http://a.example:443",
  "mqtts://a.example:8883",
  "a.example:80",
  "10.0.0.1:8443",
  "update_eu",
  "a::::",
  "a..",
  "a.example:99999",
  "https://",
]

fn any_text(picks: [u8]) -> Text {
  parts: List<Text> = ["a", "0", "443", "https", "://", ":", "/", ".", "..", "-", "_"]
  picks.map(pick => parts[pick % parts.size]).join("")
}

test "another scheme or port is another place, and what isn't an address is left alone" {
  for place in places { expect plain(place) == place }
}

test "no path makes another place" (picks: List<u8>) {
  for place in places { expect plain("{place}/{any_text(picks)}") == place }
}

// A credential can't be edited, so one odd endpoint mustn't stop the advice for good.
test "any text that an endpoint can hold has a spelling" (picks: List<u8>) {
  expect not plain("a" + any_text(picks)).is_empty()
}

// An endpoint is retired by the spelling that's listed, which has to lead back to it.
test "the shared spelling is one of the ways to write its place" (picks: List<u8>) {
  listed = plain(each("a", "https://", "http://") + any_text(picks))
  expect plain(listed) == listed
}

fn expect_refused(endpoint: Str) {
  for reply in [post_endpoint("new", endpoint), retire_endpoint(endpoint, "2036-01-01")] {
    expect reply.status() == 400 and reply.text_at("field") == "endpoint"
  }
}

test "a mistyped endpoint can't be recorded or retired" with scenarios {
  with_server(() => {
    for endpoint in [
      "https:/old.example.com/fw",
      "https:/other.example.com",
      "https//old.example.com",
      "https:old.example.com",
      "https:///old.example.com",
      "htps://old.example.com",
      "old..example.com",
      "old.example.com:",
      "old.example.com:0",
      "old.example.com:65536",
    ] {
      expect_refused(endpoint)
    }
  })
}

test "an unusual endpoint is recorded, and retired as it's written or listed" with scenarios {
  (written, listed) =
    each(("update_eu", "update_eu"), ("https://_ota.example.com/fw", "_ota.example.com"))

  with_server(() => {
    expect post_endpoint("odd", written).status() == 201
    expect engineer().get("/endpoints").text_at("endpoints.0.endpoint") == listed
    for spelling in [written, listed] {
      expect retire_endpoint(spelling, "2036-01-01").json_at("credentials") == `["odd"]`
    }
  })
}
