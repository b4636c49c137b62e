// Draws the records of a small random fleet.
import random
import ./worlds { Key, Link, Lot, Release, World, days, key_ids, numbers }

pub fn pick(edit rng: random.Rng, ids: [Int]) -> Int {
  rng.choice(ids) else panic("there's always one")
}

// All of the digits but one, so that a record's name doesn't give away its position.
pub fn first_ids(edit rng: random.Rng, count: Int) -> List<Int> {
  unused = rng.below(count)
  numbers(0, count).filter(id => id != unused)
}

// One of the ways to write this endpoint.
pub fn random_spelling(edit rng: random.Rng, endpoint: Int) -> Text {
  scheme = ["", "", "https://", "wss://", "mqtts://", "amqps://"][rng.below(6)]
  needs_port = scheme == "mqtts://" or scheme == "amqps://"
  var spelling = "{scheme}e{endpoint}.example.com"
  for part in [".", ":443", "/", "/fw", "/v2/", "/a://b"] {
    if (part == ":443" and needs_port) or rng.below(3) == 0 { spelling.add(part) }
  }

  spelling
}

pub fn random_key(edit rng: random.Rng, endpoints: Int = key_ids) -> Key {
  endpoint = rng.below(endpoints)
  Key {
    endpoint,
    spelling: random_spelling(edit rng, endpoint),
    from: rng.below(8) - 5,
    expires: days - rng.below(10),
  }
}

pub fn random_release(world: World, edit rng: random.Rng, on: Int) -> Release {
  var trusts = List<Int>()
  for key, _ in world.keys {
    if rng.below(5) < 3 { trusts.push(key) }
  }

  product = if rng.below(6) == 0 { 1 } else { 0 }
  Release { product, on, is_bridge: rng.below(5) == 0, trusts }
}

pub fn random_link(world: World, edit rng: random.Rng) -> Link {
  releases = world.releases.keys()
  (from, to) = (pick(edit rng, releases), pick(edit rng, releases))
  Link { from, to, key: pick(edit rng, world.keys.keys()) }
}

pub fn random_lot(world: World, edit rng: random.Rng, id: Int) -> Lot {
  Lot {
    release: pick(edit rng, world.releases.keys()),
    units: 10.pow(id),
    through: rng.below(12) - 2,
  }
}
