import server/scenarios
import ./scenes {
  add_lot_7, add_stand_in, advice, engineer, expect_created, post_credential, put_batch,
  put_firmware, retire, retire_endpoint, with_cameras, with_lot_7, with_server,
}

with scenarios

test "an endpoint stays open until the last batch that needs it is out of support" {
  with_cameras(() => {
    _ = post_credential("unused")
    expect advice() == ["mid 2030-12-31", "new 2035-12-31", "old 2028-12-31", "unused null"]
    expect engineer().get("/endpoints").text_at("endpoints.0.credentials.0.needed_by") == "second"
  })
}

test "of two endpoints that stand in for each other the older closes, unless the other is due to" {
  with_cameras(() => {
    add_stand_in(from: "2016-01-01")
    expect advice()[2..] == ["old null", "spare 2028-12-31"]
    expect retire("spare", "2028-01-01").status() == 200
    expect advice()[2..] == ["old 2028-12-31", "spare null"]
  })
}

test "a plan doesn't hide a later need, and a revoked credential keeps nothing open" {
  with_cameras(() => {
    _ = retire("old", "2029-01-01")
    _ = put_batch("found", "1.0", 5, "2029-06-30")
    expect advice()[2] == "old 2029-06-30"
    _ = scenes.revoke("old")
    expect advice()[2] == "old null"
  })
}

test "an endpoint with two credentials stays open while either is needed" {
  with_cameras(() => {
    add_stand_in("old-2", "2035-01-01", endpoint: "old.example.com")
    _ = put_batch("first", "1.0", 4_000, "2036-12-31")
    expect advice() == ["mid 2036-12-31", "new 2036-12-31", "old 2036-12-31"]
    expect engineer().get("/endpoints").text_at("endpoints.2.credentials.0.needed_through")
      == "2034-12-31"
  })
}

test "a stand-in stays open for a credential that's advised to go, even if its endpoint stays" {
  with_cameras(() => {
    add_stand_in(from: "2016-01-01")
    _ = post_credential("renewal", endpoint: "old.example.com")
    _ = put_firmware("3.0", "2025-01-01", ["renewal"])
    expect advice()[2..] == ["old 2035-12-31", "spare 2028-12-31"]
    expect engineer().get("/endpoints").json_at("endpoints.2.credentials.0.needed_through")
      == "null"

    // The other way round is safe too, and planning it changes the advice.
    expect retire("spare", "2027-03-02").status() == 200
    expect advice()[2..] == ["old 2035-12-31", "spare null"]
  })
}

test "a host that's needed isn't advised to close under another spelling" {
  with_cameras(() => {
    expired = post_credential("older", "2005-01-01", "2015-01-01", "https://old.example.com/")
    expect expired.status() == 201
    expect advice() == ["mid 2030-12-31", "new 2035-12-31", "old 2028-12-31"]
  })
}

test "the paths on a host are one endpoint, and another port is another" {
  with_lot_7(() => {
    spellings = [
      ("p1", "old.example.com/fw"),
      ("p2", "https://old.example.com/v2/"),
      ("p3", "old.example.com:8443/fw"),
    ]

    for (name, spelling) in spellings {
      expect post_credential(name, endpoint: spelling).status() == 201
    }

    expect advice()
      == ["mid 2035-12-31", "new 2035-12-31", "old 2035-12-31", "old.example.com:8443 null"]

    (reply, listed) = (engineer().get("/endpoints"), engineer().get("/credentials"))
    expect reply.int_at("endpoints.2.credentials.size") == 3
    for i, name in ["old", "p1", "p2"] {
      expect reply.text_at("endpoints.2.credentials.{i}.name") == name
    }

    for i, (_, spelling) in spellings {
      expect listed.text_at("credentials.{3 + i}.endpoint") == spelling
    }
  })
}

test "a scheme's usual port is the same endpoint as that port written out" {
  with_server(() => {
    expect_created([
      post_credential("old", endpoint: "mqtts://old.example.com"),
      post_credential("spare", endpoint: "mqtts://old.example.com:8883"),
      post_credential("web", endpoint: "old.example.com"),
      put_firmware("1.0", "2018-01-01", ["old"]),
    ])

    add_lot_7()
    expect advice() == ["old null", "old.example.com:8883 2035-12-31"]
    expect listed_credentials() == [["web"], ["old", "spare"]]

    expect retire_endpoint("mqtts://old.example.com:8883", "2027-03-01").status() == 409
    expect retire_endpoint("mqtts://old.example.com", "2036-01-01").body
      == `{"endpoint":"old.example.com:8883","on":"2036-01-01","credentials":["old","spare"]}`
    expect engineer().get("/retirements").int_at("retirements.size") == 2
  })
}

fn listed_credentials() -> List<List<Text>> {
  reply = engineer().get("/endpoints")
  List.filled_by(reply.int_at("endpoints.size"), i => {
    rows = "endpoints.{i}.credentials"
    List.filled_by(reply.int_at("{rows}.size"), j => reply.text_at("{rows}.{j}.name"))
  })
}

test "an endpoint is listed by its host and port, and shown elsewhere as it's written" {
  spellings = [
    "wss://a.example",
    "wss://a.example:443",
    "a.example",
    "http://a.example",
    "a.example:80",
    "10.0.0.1",
    "10.0.0.1.",
    "192.168.001.010",
    "https://192.168.001.010",
    "192.168.001.010:443",
  ]

  with_server(() => {
    for i, spelling in spellings {
      expect post_credential("c{i}", endpoint: spelling).status() == 201
      expect engineer().get("/credentials").text_at("credentials.{i}.endpoint") == spelling
    }

    expect advice()
      == ["10.0.0.1 null", "192.168.001.010 null", "a.example null", "a.example:80 null"]
    expect listed_credentials()
      == [["c5", "c6"], ["c7", "c8", "c9"], ["c0", "c1", "c2"], ["c3", "c4"]]
  })
}
