// A slow and plain version of the spec, which tries every day in turn and calls none of the
// server's code. The server's replies are compared with it, in small random fleets.
import random
import time
import server/scenarios { Reply, wait }
import ./scenes { engineer, post_credential, post_upgrade, put_batch, put_firmware, with_server }

// Days count from the one that a scene starts on. Every credential has expired by the last.
const days = 14

// `ends` is the day that it's retired or revoked.
data Key { from: Int, expires: Int, ends: Int = days }
data Release { product: Int, on: Int, is_bridge: Bool, trusts: List<Int> }
data Link { from: Int, to: Int, key: Int }
data Lot { release: Int, units: Int, through: Int }
data World { keys: List<Key>, releases: List<Release>, links: List<Link>, lots: List<Lot> }

fn numbers(from: Int, to: Int) -> List<Int> { List.filled_by(to - from, i => from + i) }

fn World.works(self, release: Int, key: Int, day: Int) -> Bool {
  Key { from, expires, ends } = @keys[key]
  from <= day and day < expires and day < ends and @releases[release].trusts.has(key)
}

fn World.allows(self, link: Link, day: Int) -> Bool {
  @links.has(link) and @works(link.from, link.key, day) and @releases[link.to].on <= day
}

fn World.reachable(self, start: Int, day: Int) -> List<Int> {
  var found: List<Int> = [start]
  for _ in @releases {
    for link in @links {
      if found.has(link.from) and @allows(link, day) { found.push_unique(link.to) }
    }
  }

  found
}

fn World.current(self, product: Int, day: Int) -> Int? {
  out = numbers(0, @releases.size).filter(r => {
    @releases[r].product == product and @releases[r].on <= day and not @releases[r].is_bridge
  })

  out.sorted_by(r => @releases[r].on).last()
}

fn World.has_path(self, lot: Lot, day: Int) -> Bool {
  current = @current(@releases[lot.release].product, day) else return false
  @reachable(lot.release, day).has(current)
    and @releases[current].trusts.any(key => @works(current, key, day))
}

fn World.ending(self, key: Int, on: Int) -> World {
  var changed = copy self
  changed.keys[key].ends = on
  changed
}

fn World.is_stranded_in(self, after: World, lot: Lot, day: Int) -> Bool {
  @has_path(lot, day) and not after.has_path(lot, day)
}

fn World.is_at_risk(self, key: Int, lot: Lot, day: Int) -> Bool {
  not @has_path(lot, day) and @reachable(lot.release, day).any(release => @works(release, key, day))
}

fn World.may_retire(self, key: Int, on: Int) -> Bool {
  after = @ending(key, on)
  @lots.all(lot => numbers(on, days).all(day => {
    day > lot.through or not (@is_stranded_in(after, lot, day) or @is_at_risk(key, lot, day))
  }))
}

// The JSON that lists each lot with the first of these days on which it's hit.
fn World.tally(self, from: Int, to: Int, is_hit: fn(Lot, Int) -> Bool) -> Text {
  var rows = List<Text>(), units = 0, supported = 0
  for i, lot in @lots {
    day = numbers(from, to).first_where(it => is_hit(lot, it)) else continue
    units += lot.units
    if day <= lot.through { supported += lot.units }
    rows.push(
      "\{\"batch\":\"b{i}\",\"units\":{lot.units},\"on\":\"{date(day)}\",\"under_support\":{day <= lot.through}}"
    )
  }

  "\{\"units\":{units},\"supported_units\":{supported},\"batches\":[{rows.join(",")}]}"
}

fn date(day: Int) -> Text {
  (time.Date.of(2027, 3, 1)?.plus_days(day) else panic("it's a date")).text()
}

fn number_at(reply: Reply, path: Str) -> Int {
  reply.text_at(path)[1..].to_int() else panic("it's a name")
}

fn random_world(edit rng: random.Rng) -> World {
  var world = World { keys: [], releases: [], links: [], lots: [] }
  for _ in 0..4 {
    world.keys.push(Key { from: rng.below(8) - 5, expires: days - rng.below(10) })
  }

  var release_days = numbers(-6, 5)
  rng.shuffle(edit release_days)
  for r in 0..5 {
    var trusts = List<Int>()
    for key in 0..4 {
      if rng.below(5) < 3 { trusts.push(key) }
    }

    product = if rng.below(6) == 0 { 1 } else { 0 }
    world.releases.push(Release {
      product,
      on: release_days[r],
      is_bridge: rng.below(5) == 0,
      trusts,
    })
  }

  for _ in 0..10 + rng.below(30) {
    link = Link { from: rng.below(5), to: rng.below(5), key: rng.below(4) }
    is_one_product = world.releases[link.from].product == world.releases[link.to].product
    if link.from != link.to and is_one_product { world.links.push_unique(link) }
  }

  for i in 0..4 {
    world.lots.push(Lot { release: rng.below(5), units: 10.pow(i), through: rng.below(12) - 2 })
  }

  world
}

fn World.record(self) {
  for k, key in @keys {
    expect post_credential("k{k}", date(key.from), date(key.expires)).status() == 201
  }

  for r, it in @releases {
    trusts = it.trusts.map(key => "k{key}")
    expect put_firmware("r{r}", date(it.on), trusts, "p{it.product}", it.is_bridge).status() == 201
  }

  for it in @links {
    expect post_upgrade("r{it.from}", "r{it.to}", "k{it.key}").status() == 201
  }

  for i, it in @lots {
    expect put_batch("b{i}", "r{it.release}", it.units, date(it.through)).status() == 201
  }
}

fn World.check_paths(self, day: Int) {
  stranded = @tally(day, day + 1, (lot, _) => not @has_path(lot, day))
  expect engineer().get("/stranded?on={date(day)}").body == stranded

  for i, lot in @lots {
    reply = engineer().get("/batches/b{i}/path?on={date(day)}")
    expect (reply.json_at("path") != "null") == @has_path(lot, day)
    if not @has_path(lot, day) { continue }

    var installed = lot.release
    for s in 0..reply.int_at("path.steps.size") {
      (to, key) =
        (number_at(reply, "path.steps.{s}.to"), number_at(reply, "path.steps.{s}.credential"))
      expect @allows(Link { from: installed, to, key }, day)
      installed = to
    }

    expect @current(@releases[lot.release].product, day) == installed
    expect @works(installed, number_at(reply, "path.ends_at.credential"), day)
  }
}

fn World.retire(edit self, key: Int, on: Int, today: Int) {
  reply = scenes.retire("k{key}", date(on))
  if @keys[key].ends <= today {
    expect reply.text_at("error") == "already_withdrawn"
    return
  }

  (before, after) = (@ending(key, days), @ending(key, on))
  is_allowed = before.may_retire(key, on)
  expect reply.status() == if is_allowed { 200 } else { 409 }

  prefix = if is_allowed { "" } else { "impact." }
  stranded = @tally(on, days, (lot, day) => before.is_stranded_in(after, lot, day))
  expect reply.json_at("{prefix}stranded") == stranded
  expect reply.json_at("{prefix}at_risk")
    == @tally(on, days, (lot, day) => before.is_at_risk(key, lot, day))
  earliest = numbers(today, days + 1).first_where(day => before.may_retire(key, day))
  expect reply.text_at("{prefix}earliest_allowed") == date(earliest else panic("all keys expire"))
  if is_allowed { self = after }
}

fn World.revoke(edit self, key: Int, today: Int) {
  reply = scenes.revoke("k{key}")
  expect reply.status() == 201
  after = @ending(key, min(today, @keys[key].ends))
  expect reply.json_at("cut_off")
    == @tally(today, today + 1, (lot, day) => @is_stranded_in(after, lot, day))
  expect reply.json_at("cut_off_later") == @tally(today, days, (lot, day) => {
    @is_stranded_in(after, lot, day) and not @is_stranded_in(after, lot, today)
  })

  self = after
}

// Each key has an endpoint of its own. Closing them all as advised has to be safe, and none could
// close a day sooner.
fn World.check_endpoints(self, today: Int) {
  reply = engineer().get("/endpoints")
  var closed = copy self
  for k, key in @keys {
    through = reply.json_at("endpoints.{k}.keep_open_through")
    last = numbers(today, days).first_where(day => through == "\"{date(day)}\"")
    expect (last is none) == (through == "null")
    expect last is none or key.ends > today
    closed.keys[k].ends = (last else today - 1) + 1
  }

  for lot in @lots {
    for day in today..=lot.through { expect not @is_stranded_in(closed, lot, day) }
  }

  for k, key in closed.keys {
    expect key.ends == today or not closed.may_retire(k, key.ends - 1)
  }
}

test "the server agrees with a model that tries every day" (seed: u32) with scenarios {
  with_server(() => {
    var rng = random.new(seed), today = 0, revoked = List<Int>()
    var world = random_world(edit rng)
    world.record()
    world.check_paths(-1 - rng.below(5))

    for _ in 0..6 {
      key = rng.below(4)
      match rng.below(5) {
        0 => {
          wait(24h)
          today += 1
        }
        1 if not revoked.has(key) => {
          world.revoke(key, today)
          revoked.push(key)
        }
        else => world.retire(key, today + rng.below(8), today)
      }

      world.check_paths(today + rng.below(8))
      world.check_endpoints(today)
    }
  })
}
