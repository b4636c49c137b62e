import json
import random
import server/rules
import server/saved_state
import server/scenarios
import ./main
import ./records
import ./state { database }
import ./scenes { engineer, post_credential, retire, retire_endpoint, with_server }

test "the ways to write one place share a spelling" {
  host = each("a.example", "a.example.", "https://a.example", "a.example:443", "a.example.:0443")
  expect listed_spelling(host + each("", "/", "//", "/.", "/fw", "/fw/", "//fw", "/old/../fw"))
    == "a.example"
  expect listed_spelling("http://a.example.:80/") == "a.example:80"
  expect listed_spelling("http://a.example:443") == "a.example"
  expect listed_spelling("mqtts://a.example:8883") == "a.example:8883"
}

const places: List<Text> = [
  "a.example:8883",
  "a.example:80",
  "10.0.0.1:8443",
  "update_eu",
  "a::::",
  "a..",
  "a.example:99999",
  "https://",
]

fn any_text(picks: [u8]) -> Text {
  parts: List<Text> = ["a", "0", "443", "https", "://", ":", "/", ".", "..", "-", "_"]
  picks.map(pick => parts[pick % parts.size]).join("")
}

test "another port is another place, and what isn't an address is left alone" {
  for place in places { expect listed_spelling(place) == place }
}

test "no path makes another place" (picks: List<u8>) {
  for place in places { expect listed_spelling("{place}/{any_text(picks)}") == place }
}

// A credential can't be edited, so one odd endpoint mustn't stop the advice for good.
test "any text that an endpoint can hold has a spelling" (picks: List<u8>) {
  expect not listed_spelling("a" + any_text(picks)).is_empty()
}

// An endpoint is retired by the spelling that's listed, which has to lead back to it.
test "the shared spelling is one of the ways to write its place" (picks: List<u8>) {
  listed = listed_spelling(each("a", "https://", "http://") + any_text(picks))
  expect listed_spelling(listed) == listed
}

test "a malformed endpoint that's on record is listed as it always was" {
  for (written, listed) in [
    ("https:/old.example.com/fw", "https"),
    ("https:old.example.com", "https:old.example.com"),
    ("https:///old.example.com", "https://"),
    ("htps://old.example.com./fw", "htps://old.example.com"),
    ("https://old..example.com:443", "old..example.com"),
    ("old.example.com:", "old.example.com"),
    ("old.example.com:0", "old.example.com:0"),
  ] {
    expect records.Endpoint.of(written) is not none and listed_spelling(written) == listed
  }
}

test "one that was listed under a well-formed spelling stays with that place" {
  expect listed_spelling("http://a.example:") == listed_spelling("http://a.example")
  expect listed_spelling("mqtts://a.example:/fw") == listed_spelling("mqtts://a.example")
}

const malformed: List<(Text, records.Endpoint)> = [
  ("a", "a.example:"),
  ("b", "http://a.example:"),
  ("c", "https:/c.example/fw"),
]

// Saves those as an earlier release could have.
fn save_malformed() {
  with saved_state.Store = database.open() {
    database.change(
      rules.no_caller(),
      (state, _) => for (name, endpoint) in malformed {
        state.credentials.put(name, records.Credential {
          endpoint,
          valid_from: 0,
          expires_on: 30_000,
        })
      },
    )

    database.close()
  }
}

fn serve_malformed() -> u8 {
  save_malformed() catch e { panic("couldn't save them: {e}") }
  main.main()
}

test "a malformed endpoint that's on record is retired as it's listed, or by its credentials"
    with scenarios {
  scenarios.run(serve_malformed, settings: [scenes.tokens], () => {
    expect scenes.advice() == ["a.example null", "a.example:80 null", "https null"]
    expect retire_endpoint("a.example", "2036-01-01").json_at("credentials") == `["a"]`
    expect retire_endpoint("http://a.example", "2036-01-01").json_at("credentials") == `["b"]`
    expect retire_endpoint("https:/c.example/fw", "2036-01-01").status() == 400
    expect retire("c", "2036-01-01").status() == 200
    for i, (_, endpoint) in malformed {
      expect engineer().get("/credentials").text_at("credentials.{i}.endpoint") == endpoint
    }
  })
}

fn expect_refused(endpoint: Str) {
  for reply in [
    post_credential("new", endpoint: endpoint),
    retire_endpoint(endpoint, "2036-01-01"),
  ] {
    expect reply.status() == 400 and reply.text_at("field") == "endpoint"
  }
}

test "a mistyped endpoint can't be recorded or retired" with scenarios {
  with_server(() => {
    for endpoint in [
      "https:/old.example.com/fw",
      "https:/other.example.com",
      "https//old.example.com",
      "https:old.example.com",
      "https:///old.example.com",
      "htps://old.example.com",
      "old..example.com",
      "old.example.com:",
      "old.example.com:0",
      "old.example.com:65536",
    ] {
      expect_refused(endpoint)
    }
  })
}

test "an unusual endpoint is recorded, and retired as it's written or listed" with scenarios {
  (written, listed) = each(
    ("update_eu", "update_eu"),
    ("https://_ota.example.com/fw", "_ota.example.com"),
    ("amqps://old.example.com:5671", "old.example.com:5671"),
  )

  with_server(() => {
    expect post_credential("odd", endpoint: written).status() == 201
    expect engineer().get("/endpoints").text_at("endpoints.0.endpoint") == listed
    for spelling in [written, listed] {
      expect retire_endpoint(spelling, "2036-01-01").json_at("credentials") == `["odd"]`
    }
  })
}

const usual_ports = Map.of_pairs([
  ("https", 443),
  ("wss", 443),
  ("http", 80),
  ("ws", 80),
  ("mqtt", 1883),
  ("mqtts", 8883),
  ("coap", 5683),
  ("coaps", 5684),
])

// The host and the port, if these parts are each what README.md says.
fn place_of_parts(scheme: Str, host: Str, port: Str, path: Str) -> (Text, Int)? {
  (scheme_name, name) = (scheme.trim_suffix("://"), host.strip_suffix(".") else host)
  if scheme != "" and (scheme_name == "" or scheme != "{scheme_name}://") { return none }
  if [scheme_name, name].any(it => it.has(':') or it.has('/')) { return none }
  if ".{name}.".contains("..") or usual_ports.has(name) { return none }
  if path != "" and not path.starts_with("/") { return none }
  if port == "" {
    return (name, if scheme == "" { 443 } else { try usual_ports.get(scheme_name) })
  }

  number = try (try port.strip_prefix(":")).to_int()
  if 1 <= number <= 65_535 { (name, number) } else { none }
}

// A slow model, which tries every way to cut a text into four parts.
fn place_of(text: Str) -> (Text, Int)? {
  for i in 0..=text.size {
    if i > 0 and not text[..i].ends_with("://") { continue }
    for j in i..=text.size {
      for k in j..=text.size {
        if place_of_parts(text[..i], text[i..j], text[j..k], text[k..]) is some(it) { return it }
      }
    }
  }

  none
}

// About half have a slip or two.
fn random_endpoint(edit rng: random.Rng) -> Text {
  schemes = (usual_ports.keys() + ["amqps"]).map(scheme => "{scheme}://")
  parts: List<List<Text>> = [
    schemes + ["", "", ""],
    ["a.example", "a.example", "10.0.0.1", "010.0.0.1", "0x7f.1", "a_-", "ws", "mqtt"],
    ["", "", "."],
    ["", "", "", "", ":443", ":80", ":080", ":1883", ":8883", ":5683", ":5684", ":1", ":65535"],
    ["", "", "/", "/fw", "/a://b:1"],
  ]

  var text = parts.map(it => rng.choice(it) else panic("there's always one")).join("")
  while rng.below(2) == 0 and text.size > 1 {
    at = 1 + rng.below(text.size - 1)
    text = text[..at] + ["", ".", ":", "/", "6", "-"][rng.below(6)] + text[at + rng.below(2)..]
  }

  text
}

test "just the well-formed endpoints can be recorded and retired" (seed: u32) with scenarios {
  set_time_limit(2m)
  with_server(() => {
    var rng = random.new(seed)
    for i in 0..40 {
      endpoint = random_endpoint(edit rng)
      if place_of(endpoint) is none {
        expect_refused(endpoint)
      } else {
        expect post_credential("c{i}", endpoint: endpoint).status() == 201
        expect retire_endpoint(endpoint, "2036-01-01").contains("\"c{i}\"")
      }
    }
  })
}

test "spellings are listed and retired together just if they have one host and port" (seed: u32)
    with scenarios {
  set_time_limit(2m)
  with_server(() => {
    var rng = random.new(seed), there = Map<Text, List<Text>>()
    for i in 10..90 {
      endpoint = random_endpoint(edit rng)
      (host, port) = place_of(endpoint) else continue
      listed: Text = if port == 443 { host } else { "{host}:{port}" }
      there.get_or_insert(listed, []).push("c{i}")
      expect post_credential("c{i}", endpoint: endpoint).status() == 201

      reply = retire_endpoint(endpoint, "2036-01-01")
      expect reply.text_at("endpoint") == listed
      expect reply.json_at("credentials") == json.encode(there[listed])
    }

    advice = engineer().get("/endpoints")
    expect advice.int_at("endpoints.size") == there.size
    for i, listed in there.keys().sorted() {
      expect advice.text_at("endpoints.{i}.endpoint") == listed
      expect advice.int_at("endpoints.{i}.credentials.size") == there[listed].size
    }
  })
}
