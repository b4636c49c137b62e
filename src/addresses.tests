test "the ways to write one place share a spelling" {
  host = each("a.example", "a.example.", "https://a.example", "a.example:443", "a.example.:0443")
  expect plain(host + each("", "/", "//", "/.")) == "a.example"
  expect plain(host + each("/fw", "/fw/", "//fw", "/old/../fw")) == "a.example/fw"
  expect plain("http://a.example.:80/") == "http://a.example"
}

test "another scheme, port or path is another place, and what isn't an address is left alone" {
  endpoint = each(
    "http://a.example",
    "http://a.example:443",
    "mqtts://a.example:8883",
    "a.example:80",
    "a.example/fw/v2",
    "10.0.0.1:8443",
    "update_eu",
    "a::::",
    "a..",
    "a.example:99999",
    "https://",
  )

  expect plain(endpoint) == endpoint
}

// A credential can't be edited, so one odd endpoint mustn't stop the advice for good.
test "any text that an endpoint can hold has a spelling" (picks: List<u8>) {
  parts: List<Text> = ["a", "0", "443", "https", "://", ":", "/", ".", "..", "-", "_"]
  expect not plain("a" + picks.map(pick => parts[pick % parts.size]).join("")).is_empty()
}
