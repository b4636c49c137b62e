// A slow and plain version of the spec, which tries every day in turn and calls none of the
// server's code. The server's replies are compared with it, in small random fleets.
import json
import random
import time
import server/scenarios { Reply, kill, power_loss, start, wait }
import ./scenes { engineer, post_credential, post_upgrade, put_batch, put_firmware, with_server }

// Days count from the one that a scene starts on. Every credential has expired by the last.
const days = 14

// Records are named by a letter and a digit, as in k0. Some digits are left for later changes.
const key_ids = 5
const release_ids = 6
const lot_ids = 5

const no_end = 99

// `ends` is the day that it's retired or revoked.
data Key {
  endpoint: Int,
  spelling: Text,
  from: Int,
  expires: Int,
  ends: Int = no_end,
  is_revoked: Bool = false,
  missed: List<Int> = [],  // The days that went by before a late renewal.
}

data Release { product: Int, on: Int, is_bridge: Bool, trusts: List<Int> }
data Link { from: Int, to: Int, key: Int }
data Lot { release: Int, units: Int, through: Int }

data World {
  keys: Map<Int, Key> = Map(),
  releases: Map<Int, Release> = Map(),
  links: List<Link> = [],
  lots: Map<Int, Lot> = Map(),
  lapsed: Map<Int, Int> = Map(),  // The day of each key's plan that lapsed.
}

fn numbers(from: Int, to: Int) -> List<Int> { List.filled_by(max(to - from, 0), i => from + i) }

fn World.works(self, release: Int, key: Int, day: Int) -> Bool {
  Key { from, expires, ends, missed, .. } = @keys[key]
  is_valid = from <= day and day < expires and day < ends and not missed.has(day)
  is_valid and @releases[release].trusts.has(key)
}

fn World.allows(self, link: Link, day: Int) -> Bool {
  @links.has(link) and @works(link.from, link.key, day) and @releases[link.to].on <= day
}

fn World.reachable(self, shipped: Int, day: Int, max_steps: Int = release_ids) -> List<Int> {
  var found: List<Int> = [shipped]
  for _ in 0..max_steps {
    for link in @links.filter(it => found.has(it.from) and @allows(it, day)) {
      found.push_unique(link.to)
    }
  }

  found
}

fn World.current(self, product: Int, day: Int) -> Int? {
  out = @releases.keys().filter(r => {
    @releases[r].product == product and @releases[r].on <= day and not @releases[r].is_bridge
  })

  out.sorted_by(r => @releases[r].on).last()
}

fn World.has_path(self, lot: Lot, day: Int) -> Bool {
  current = @current(@releases[lot.release].product, day) else return false
  @reachable(lot.release, day).has(current)
    and @releases[current].trusts.any(key => @works(current, key, day))
}

fn World.ending(self, key: Int, on: Int) -> World {
  var changed = copy self
  changed.keys[key].ends = on
  changed
}

fn World.is_stranded_in(self, after: World, lot: Lot, day: Int) -> Bool {
  @has_path(lot, day) and not after.has_path(lot, day)
}

fn World.keeps_paths_in(self, after: World, today: Int) -> Bool {
  @lots.all((_, lot) => {
    numbers(today, lot.through + 1).all(day => not @is_stranded_in(after, lot, day))
  })
}

fn World.might_need(self, key: Int, lot: Lot, day: Int) -> Bool {
  shipped = @releases[lot.release]
  could_use = @reachable(lot.release, day).any(release => @works(release, key, day))
  can_connect = shipped.trusts.any(other => @works(lot.release, other, day))
  is_ahead = @releases.any((id, release) => {
    release.product == shipped.product and release.on >= shipped.on and @works(id, key, day)
  })

  could_use or (can_connect and is_ahead)
}

// Every key that isn't retired or revoked is renewed as far as can be. The plans stay.
fn World.renewed(self, today: Int) -> World {
  var renewed = copy self
  for id, key in @keys {
    if today < key.ends { renewed.keys[id].expires = no_end }
  }

  renewed
}

// `after` is the world once the key has ended.
fn World.is_at_risk(self, after: World, key: Int, lot: Lot, day: Int, today: Int) -> Bool {
  if @has_path(lot, day) { return false }
  if @without_plans(today).might_need(key, lot, day) { return true }
  if lot.through < day { return false }

  renewed = @renewed(today)
  if renewed.has_path(lot, day) {
    not after.renewed(today).has_path(lot, day)
  } else {
    renewed.without_plans(today).might_need(key, lot, day)
  }
}

// From this day on, every key has expired and every lot is out of support.
fn World.horizon(self) -> Int {
  max(days, (@lots.map((_, lot) => lot.through).max() else 0) + 1)
}

fn World.may_retire(self, key: Int, on: Int, today: Int) -> Bool {
  after = @ending(key, on)
  @lots.all((_, lot) => numbers(on, lot.through + 1).all(day => {
    not (@is_stranded_in(after, lot, day) or @is_at_risk(after, key, lot, day, today))
  }))
}

fn World.earliest_allowed(self, key: Int, today: Int) -> Int {
  unplanned = @ending(key, no_end)
  numbers(today, @horizon() + 1).first_where(day => unplanned.may_retire(key, day, today))
    else panic("all support ends")
}

fn World.planned_keys(self, today: Int) -> List<Int> {
  @keys.keys().sorted().filter(key => today < @keys[key].ends < no_end)
}

fn World.is_plan_safe(self, key: Int, today: Int) -> Bool {
  @ending(key, no_end).may_retire(key, @keys[key].ends, today)
}

fn World.without_plans(self, today: Int) -> World {
  var unplanned = copy self
  for key in @planned_keys(today) { unplanned.keys[key].ends = no_end }
  unplanned
}

// The JSON that lists each lot with the first of these days on which it's hit.
fn World.tally(self, from: Int, to: Int, is_hit: fn(Lot, Int) -> Bool) -> Text {
  var rows = List<Text>(), units = 0, supported = 0
  for i in @lots.keys().sorted() {
    lot = @lots[i]
    day = numbers(from, to).first_where(it => is_hit(lot, it)) else continue
    units += lot.units
    if day <= lot.through { supported += lot.units }
    rows.push(
      "\{\"batch\":\"b{i}\",\"units\":{lot.units},\"on\":\"{date(day)}\",\"under_support\":{day <= lot.through}}"
    )
  }

  "\{\"units\":{units},\"supported_units\":{supported},\"batches\":[{rows.join(",")}]}"
}

fn date(day: Int) -> Text {
  (time.Date.of(2027, 3, 1)?.plus_days(day) else panic("it's a date")).text()
}

fn number_at(reply: Reply, path: Str) -> Int {
  reply.text_at(path)[1..].to_int() else panic("it's a name")
}

fn pick(edit rng: random.Rng, ids: [Int]) -> Int {
  rng.choice(ids) else panic("there's always one")
}

// All of the digits but one, so that a record's name doesn't give away its position.
fn first_ids(edit rng: random.Rng, count: Int) -> List<Int> {
  unused = rng.below(count)
  numbers(0, count).filter(id => id != unused)
}

// One of the ways to write this endpoint.
fn random_spelling(edit rng: random.Rng, endpoint: Int) -> Text {
  scheme = ["", "", "https://", "wss://", "mqtts://", "amqps://"][rng.below(6)]
  needs_port = scheme == "mqtts://" or scheme == "amqps://"
  var spelling = "{scheme}e{endpoint}.example.com"
  for part in [".", ":443", "/", "/fw", "/v2/", "/a://b"] {
    if (part == ":443" and needs_port) or rng.below(3) == 0 { spelling.add(part) }
  }

  spelling
}

fn random_key(edit rng: random.Rng, endpoints: Int = key_ids) -> Key {
  endpoint = rng.below(endpoints)
  Key {
    endpoint,
    spelling: random_spelling(edit rng, endpoint),
    from: rng.below(8) - 5,
    expires: days - rng.below(10),
  }
}

fn World.random_release(self, edit rng: random.Rng, on: Int) -> Release {
  var trusts = List<Int>()
  for key, _ in @keys {
    if rng.below(5) < 3 { trusts.push(key) }
  }

  product = if rng.below(6) == 0 { 1 } else { 0 }
  Release { product, on, is_bridge: rng.below(5) == 0, trusts }
}

fn World.random_link(self, edit rng: random.Rng) -> Link {
  releases = @releases.keys()
  (from, to) = (pick(edit rng, releases), pick(edit rng, releases))
  Link { from, to, key: pick(edit rng, @keys.keys()) }
}

fn World.random_lot(self, edit rng: random.Rng, id: Int) -> Lot {
  Lot { release: pick(edit rng, @releases.keys()), units: 10.pow(id), through: rng.below(12) - 2 }
}

// Each of these sends a request, checks its status, and makes the same change to the model.

fn World.add_key(edit self, id: Int, key: Key) {
  (from, expiry) = (date(key.from), date(key.expires))
  status = post_credential("k{id}", from, expiry, key.spelling).status()
  expect status == if @keys.has(id) { 409 } else { 201 }
  if status == 201 { @keys[id] = key }
}

fn World.put_release(edit self, id: Int, release: Release) {
  Release { product, on, is_bridge, trusts } = release
  is_refused = @releases.any((other_id, other) => if other_id == id {
    other.product != product
  } else {
    other.product == product and other.on == on and not other.is_bridge and not is_bridge
  })

  reply = put_firmware("r{id}", date(on), trusts.map(key => "k{key}"), "p{product}", is_bridge)
  expect reply.status() == if is_refused { 409 } else if @releases.has(id) { 200 } else { 201 }
  if not is_refused { @releases[id] = release }
}

fn World.add_link(edit self, link: Link) {
  status = post_upgrade("r{link.from}", "r{link.to}", "k{link.key}").status()
  if link.from == link.to {
    expect status == 400
  } else if @releases[link.from].product != @releases[link.to].product {
    expect status == 422
  } else {
    expect status == if @links.has(link) { 200 } else { 201 }
    @links.push_unique(link)
  }
}

fn World.put_lot(edit self, id: Int, lot: Lot) {
  reply = put_batch("b{id}", "r{lot.release}", lot.units, date(lot.through))
  if @lots.get(id) is some(was)
      and @releases[was.release].product != @releases[lot.release].product {
    expect reply.status() == 409 and reply.text_at("error") == "name_taken"
    return
  }

  expect reply.status() == if @lots.has(id) { 200 } else { 201 }
  @lots[id] = lot
}

fn World.remove_links(edit self, is_removed: fn(Link) -> Bool) {
  for it in @links.filter(is_removed) {
    expect engineer().delete("/upgrades/r{it.from}/r{it.to}/k{it.key}").status() == 204
  }

  @links.retain(link => not is_removed(link))
}

fn World.remove_lot(edit self, id: Int) {
  expect engineer().delete("/batches/b{id}").status() == if @lots.has(id) { 204 } else { 404 }
  _ = @lots.swap_remove(id)
}

fn World.remove_release(edit self, id: Int) {
  @remove_links(link => link.from == id or link.to == id)
  is_shipped = @lots.any((_, lot) => lot.release == id)
  expect engineer().delete("/firmware/r{id}").status() == if is_shipped { 409 } else { 204 }
  if not is_shipped { _ = @releases.swap_remove(id) }
}

fn World.remove_key(edit self, id: Int, today: Int) {
  @remove_links(link => link.key == id)
  for r, release in copy @releases {
    @put_release(r, Release { ..release, trusts: release.trusts.filter(key => key != id) })
  }

  has_ended = @keys[id].ends <= today
  expect engineer().delete("/credentials/k{id}").status() == if has_ended { 409 } else { 204 }
  if not has_ended { _ = @keys.swap_remove(id) }
  _ = @lapsed.swap_remove(id)
}

fn World.cancel_plan(edit self, key: Int) {
  expect engineer().delete("/credentials/k{key}/retirement").status() == 204
  @keys[key].ends = no_end
  _ = @lapsed.swap_remove(key)
}

fn record_random_world(edit rng: random.Rng, endpoints: Int = key_ids) -> World {
  var world = World {}
  for id in first_ids(edit rng, key_ids) { world.add_key(id, random_key(edit rng, endpoints)) }

  var release_days = numbers(-6, 5)
  rng.shuffle(edit release_days)
  for id in first_ids(edit rng, release_ids) {
    world.put_release(id, world.random_release(edit rng, release_days[id]))
  }

  for _ in 0..10 + rng.below(30) { world.add_link(world.random_link(edit rng)) }
  for id in first_ids(edit rng, lot_ids) { world.put_lot(id, world.random_lot(edit rng, id)) }
  world
}

// Adds, corrects or removes a record, which may make a plan unsafe, or safe again.
fn World.change_records(edit self, edit rng: random.Rng, today: Int) {
  match rng.below(10) {
    0 => @add_key(rng.below(key_ids), random_key(edit rng))
    1 | 2 => {
      on = rng.below(11) - 6
      @put_release(rng.below(release_ids), @random_release(edit rng, on))
    }
    3 => for _ in 0..3 { @add_link(@random_link(edit rng)) }
    4 => {
      from = pick(edit rng, @releases.keys())
      @remove_links(link => link.from == from)
    }
    5 => @remove_lot(rng.below(lot_ids))
    6 if @releases.size > 1 => @remove_release(pick(edit rng, @releases.keys()))
    7 if @keys.size > 1 => @remove_key(pick(edit rng, @keys.keys()), today)
    else => {
      id = rng.below(lot_ids)
      @put_lot(id, Lot { ..@random_lot(edit rng, id), through: today + rng.below(10) })
    }
  }
}

fn World.check_paths(self, day: Int) {
  stranded = @tally(day, day + 1, (lot, _) => not @has_path(lot, day))
  expect engineer().get("/stranded?on={date(day)}").body == stranded

  for i, lot in @lots {
    reply = engineer().get("/batches/b{i}/path?on={date(day)}")
    expect (reply.json_at("path") != "null") == @has_path(lot, day)
    if not @has_path(lot, day) { continue }

    var installed = lot.release
    steps = reply.int_at("path.steps.size")
    for s in 0..steps {
      (to, key) =
        (number_at(reply, "path.steps.{s}.to"), number_at(reply, "path.steps.{s}.credential"))
      expect @allows(Link { from: installed, to, key }, day)
      installed = to
    }

    expect @current(@releases[lot.release].product, day) == installed
    expect steps == 0 or not @reachable(lot.release, day, steps - 1).has(installed)
    expect @works(installed, number_at(reply, "path.ends_at.credential"), day)
  }
}

// The harm: a retirement strands a supported lot, or costs it a day that the rescue could have won
// back, whichever of the pending plans are canceled.
fn World.check_harmless(self, key: Int, on: Int, today: Int) {
  expect @keeps_paths_in(@ending(key, on), today)
  expect @at_best(today).keeps_paths_in(@at_best(today).ending(key, on), today)
  for other in @planned_keys(today) { @ending(other, no_end).check_harmless(key, on, today) }
}

fn World.retire(edit self, key: Int, on: Int, today: Int) {
  reply = scenes.retire("k{key}", date(on))
  if @keys[key].ends <= today {
    expect reply.text_at("error") == "already_withdrawn"
    return
  }

  (before, after) = (@ending(key, no_end), @ending(key, on))
  if reply.status() == 200 { before.check_harmless(key, on, today) }
  is_allowed = before.may_retire(key, on, today)
  expect reply.status() == if is_allowed { 200 } else { 409 }

  prefix = if is_allowed { "" } else { "impact." }
  stranded = @tally(on, days, (lot, day) => before.is_stranded_in(after, lot, day))
  expect reply.json_at("{prefix}stranded") == stranded
  expect reply.json_at("{prefix}at_risk")
    == @tally(on, @horizon(), (lot, day) => before.is_at_risk(after, key, lot, day, today))
  expect reply.text_at("{prefix}earliest_allowed") == date(@earliest_allowed(key, today))
  if is_allowed {
    self = after
    _ = @lapsed.swap_remove(key)
  }
}

// All of these keys end on that day, in place of any plans.
fn World.ending_all(self, keys: [Int], on: Int) -> World {
  var changed = copy self
  for key in keys { changed.keys[key].ends = on }
  changed
}

// Checks the refusal of a call that would have retired these keys on that day.
fn World.check_refusal(self, reply: Reply, keys: [Int], on: Int, today: Int) {
  expect reply.status() == 409 and reply.text_at("error") == "still_needed"
  if keys.first_where(k => not @ending(k, no_end).may_retire(k, on, today)) is some(first) {
    expect reply.body == scenes.retire("k{first}", date(on)).body
    return
  }

  // They're only needed between them.
  (before, after) = (@ending_all(keys, no_end), @ending_all(keys, on))
  (unplanned, renewed) = (@without_plans(today), after.renewed(today))
  key = keys.first_where(k => @lots.any((_, lot) => numbers(on, lot.through + 1).any(day => {
    (not after.has_path(lot, day) and unplanned.might_need(k, lot, day))
      or (not renewed.has_path(lot, day) and unplanned.renewed(today).might_need(k, lot, day))
  }))) else panic("one of them is needed")

  expect number_at(reply, "impact.credential") == key
  expect reply.json_at("impact.stranded")
    == @tally(on, days, (lot, day) => before.is_stranded_in(after, lot, day))
  expect reply.json_at("impact.at_risk")
    == @tally(on, @horizon(), (lot, day) => before.is_at_risk(after, key, lot, day, today))
}

// It's accepted just if planning each by hand would be.
fn World.retire_endpoint(edit self, endpoint: Int, spelling: Str, on: Int, today: Int) {
  host = "e{endpoint}.example.com"
  reply = scenes.retire_endpoint(spelling, date(on))
  there = @keys.keys().sorted().filter(key => @keys[key].endpoint == endpoint)
  keys = there.filter(key => today < @keys[key].ends)
  if keys.is_empty() {
    expect reply.text_at("error")
      == if there.is_empty() { "not_found" } else { "already_withdrawn" }
    return
  }

  var by_hand = copy self
  for key in keys {
    if not by_hand.ending(key, no_end).may_retire(key, on, today) {
      return @check_refusal(reply, keys, on, today)
    }

    by_hand.keys[key].ends = on
    _ = by_hand.lapsed.swap_remove(key)
  }

  names = keys.map(key => "k{key}")
  expect reply.body
    == json.object().put("endpoint", host).put("on", date(on)).put("credentials", names).finish()

  // The harm: between them they strand a supported lot or end its rescue, or one shows as unsafe.
  expect @ending_all(keys, no_end).keeps_paths_in(by_hand, today)
  expect @at_best(today).keeps_paths_in(@at_best(today).ending_all(keys, on), today)
  expect on == today or keys.all(key => by_hand.is_plan_safe(key, today))
  self = by_hand
}

// A plan that hasn't taken effect could have been canceled, so the days after it are lost too.
fn World.revoke(edit self, key: Int, today: Int) {
  before = @ending(key, @without_plans(today).keys[key].ends)
  after = @ending(key, min(today, @keys[key].ends))
  impact = engineer().get("/credentials/k{key}/impact")
  reply = scenes.revoke("k{key}")
  expect reply.status() == 201
  expect reply.json_at("at_risk")
    == @tally(today, @horizon(), (lot, day) => before.is_at_risk(after, key, lot, day, today))
  expect reply.json_at("at_risk")
    == if @keys[key].ends <= today { scenes.no_batches } else { impact.json_at("at_risk") }
  expect reply.json_at("cut_off")
    == @tally(today, today + 1, (lot, day) => before.is_stranded_in(after, lot, day))
  expect reply.json_at("cut_off_later") == @tally(today, days, (lot, day) => {
    before.is_stranded_in(after, lot, day) and not before.is_stranded_in(after, lot, today)
  })

  self = after
  @keys[key].is_revoked = true
  _ = @lapsed.swap_remove(key)
}

fn World.renew(edit self, id: Int, expires: Int, today: Int) {
  past = numbers(-5, today).map(day => engineer().get("/stranded?on={date(day)}").body)
  reply = scenes.renew("k{id}", date(expires))
  key = @keys[id]
  if key.ends <= today {
    expect reply.text_at("error") == "already_withdrawn"
  } else if expires < key.expires or expires <= today {
    expect reply.text_at("error") == "not_later"
  } else {
    @keys[id] = Key { ..key, expires, missed: key.missed + numbers(key.expires, today) }
    var missed = List<Int>()
    for i in 0..reply.int_at("outages.size") {
      (from, through) = (reply.text_at("outages.{i}.from"), reply.text_at("outages.{i}.through"))
      expect from <= through
      missed += numbers(0, days).filter(day => from <= date(day) <= through)
    }

    expect reply.text_at("expires_on") == date(expires) and missed == @keys[id].missed
  }

  // The harm: it rewrites the past.
  expect past == numbers(-5, today).map(day => engineer().get("/stranded?on={date(day)}").body)
}

// Tomorrow's plans are all judged on the last moment of today.
fn World.end_day(edit self, today: Int) {
  last_moment = copy self
  for key in last_moment.planned_keys(today) {
    if @keys[key].ends != today + 1 { continue }
    if last_moment.is_plan_safe(key, today) {
      last_moment.ending(key, no_end).check_harmless(key, today + 1, today)
    } else {
      @keys[key].ends = no_end
      @lapsed[key] = today + 1
    }
  }
}

// The server may be down meanwhile, and the first that it hears afterward may be a new record.
fn World.pass_days(edit self, edit rng: random.Rng, today: Int, count: Int) {
  is_stopped = rng.below(3) == 0
  if is_stopped { kill() }
  wait(24h * count)
  if is_stopped { start([]) }

  for day in today..today + count { @end_day(day) }
  if rng.below(2) == 0 { @change_records(edit rng, today + count) }
}

// A pending plan is safe just if it would be accepted today. If they all are, then together they
// strand no lot that's under support.
fn World.check_plans(self, today: Int) {
  var rows = List<Text>()
  for key in @planned_keys(today) {
    on = @keys[key].ends
    is_safe = @is_plan_safe(key, today)
    expect engineer().get("/credentials/k{key}/impact?on={date(on)}").json_at("is_allowed")
      == "{is_safe}"

    row = json.object()
      .put("credential", "k{key}")
      .put("on", date(on))
      .put("is_safe", is_safe)
      .put("earliest_allowed", date(@earliest_allowed(key, today)))
    rows.push(row.finish())
  }

  lapsed = @lapsed.keys().sorted().map(key => {
    json.object().put("credential", "k{key}").put("on", date(@lapsed[key])).finish()
  })

  reply = engineer().get("/retirements")
  expect reply.json_at("retirements") == "[{rows.join(",")}]"
  expect reply.json_at("lapsed") == "[{lapsed.join(",")}]"
  if @planned_keys(today).all(key => @is_plan_safe(key, today)) {
    expect @without_plans(today).keeps_paths_in(self, today)
  }
}

// The day after the date at this path, or today if it's null.
fn closing_day(reply: Reply, path: Str, today: Int) -> Int {
  through = reply.json_at(path)
  last = numbers(today, no_end).first_where(day => through == "\"{date(day)}\"")
  expect (last is none) == (through == "null")
  (last else today - 1) + 1
}

// Returns the advice as the day that each key can go, and the day that each endpoint can close.
fn World.read_advice(self, today: Int) -> (Map<Int, Int>, Map<Int, Int>) {
  reply = engineer().get("/endpoints")
  var key_ends = Map<Int, Int>(), closings = Map<Int, Int>()
  endpoints = numbers(0, key_ids).filter(e => @keys.any((_, key) => key.endpoint == e))
  expect reply.int_at("endpoints.size") == endpoints.size

  for i, e in endpoints {
    expect reply.text_at("endpoints.{i}.endpoint") == "e{e}.example.com"
    closings[e] = closing_day(reply, "endpoints.{i}.keep_open_through", today)
    keys = @keys.keys().sorted().filter(k => @keys[k].endpoint == e)
    expect reply.int_at("endpoints.{i}.credentials.size") == keys.size

    for j, k in keys {
      row = "endpoints.{i}.credentials.{j}"
      expect number_at(reply, "{row}.name") == k
      key_ends[k] = closing_day(reply, "{row}.needed_through", today)
      if key_ends[k] == today { continue }
      expect @keys[k].ends > today
      expect @lots[number_at(reply, "{row}.needed_by")].through >= key_ends[k] - 1
    }

    expect closings[e] == keys.map(k => key_ends[k]).max()
  }

  (key_ends, closings)
}

// Each key also ends on the day that's given for it, unless it ends sooner anyway.
fn World.ending_by(self, day_for: fn(Int) -> Int) -> World {
  var ended = copy self
  for k, key in @keys { ended.keys[k].ends = min(key.ends, day_for(k)) }
  ended
}

fn World.check_endpoints(self, today: Int) {
  (key_ends, closings) = @read_advice(today)
  unplanned = @without_plans(today)

  // In place of the plans, the advice is safe to follow, and no key could go a day sooner.
  retired = unplanned.ending_by(k => key_ends[k])
  expect unplanned.keeps_paths_in(retired, today)
  expect unplanned.keeps_paths_in(unplanned.ending_by(k => closings[@keys[k].endpoint]), today)
  for k, end in key_ends {
    expect end == today or not retired.may_retire(k, end - 1, today)
  }

  // The harm: following it costs a lot a day that the rescue could have won back.
  best = @at_best(today)
  expect best.keeps_paths_in(best.ending_by(k => key_ends[k]), today)

  // If the plans are all safe, it asks for none to be moved, and is safe to follow beside them.
  if @planned_keys(today).all(key => @is_plan_safe(key, today)) {
    expect key_ends.all((k, end) => end == today or end <= @keys[k].ends)
    expect unplanned.keeps_paths_in(@ending_by(k => closings[@keys[k].endpoint]), today)
  }
}

fn World.cause(self, lot: Lot, day: Int) -> Text? {
  if @has_path(lot, day) { return none }
  current = @current(@releases[lot.release].product, day) else return "no_release"
  if not @keys.any((key, _) => @works(lot.release, key, day)) { return "cannot_connect" }
  if not @keys.any((key, _) => @works(current, key, day)) { return "current_cannot_connect" }
  "no_chain"
}

fn World.check_gaps(self, today: Int) {
  for i, lot in @lots {
    var rows = List<Text>(), from = today
    for day in today..=lot.through {
      cause = @cause(lot, day)
      if day < lot.through and @cause(lot, day + 1) == cause { continue }
      if cause is some(why) {
        row = json.object().put("from", date(from)).put("through", date(day)).put("cause", why)
        rows.push(row.finish())
      }

      from = day + 1
    }

    expect engineer().get("/batches/b{i}/forecast").json_at("gaps") == "[{rows.join(",")}]"
  }
}

fn World.lost_days(self, lot: Lot, today: Int) -> List<Int> {
  numbers(today, lot.through + 1).filter(day => not @has_path(lot, day))
}

// Each of these keys is kept valid through the day that's given for it.
fn World.keeping(self, through: Map<Int, Int>) -> World {
  var kept = copy self
  for k, last in through {
    kept.keys[k].expires = max(@keys[k].expires, last + 1)
    kept.keys[k].ends = max(@keys[k].ends, last + 1)
  }

  kept
}

// Every key that isn't retired or revoked is kept for good.
fn World.at_best(self, today: Int) -> World {
  @keeping(Map.of(@keys.keys().filter(k => today < @keys[k].ends), k => (k, no_end)))
}

// Starts with every key that can be kept, for good. Then each in turn ends as soon as it can.
fn World.rescue(self, today: Int) -> Map<Int, Int> {
  keys = @keys.keys().filter(k => today < @keys[k].ends).sorted_by(k => (@keys[k].from, k))
  var through = Map.of(keys, k => (k, no_end))
  best = @at_best(today)
  for k in keys {
    through[k] = today - 1
    while not best.keeps_paths_in(@keeping(through), today) { through[k] += 1 }
  }

  through.retain((_, last) => today <= last)
  through
}

fn World.check_forecast(self, today: Int) {
  rescue = @rescue(today)
  rescued = @keeping(rescue)
  var rows = List<(Int, Int, Text)>(), units = 0
  for i, lot in @lots {
    lost = @lost_days(lot, today)
    from = lost.first() else continue
    row = json.object()
      .put("batch", "b{i}")
      .put("units", lot.units)
      .put("from", date(from))
      .put("days", lost.size)
      .put("days_after_rescue", rescued.lost_days(lot, today).size)
    rows.push((from, i, row.finish()))
    units += lot.units
  }

  reply = engineer().get("/forecast")
  expect reply.int_at("units") == units
  expect reply.json_at("batches") == "[{rows.sorted().map(row => row.2).join(",")}]"

  entries = rescue.keys().sorted().map(k => {
    others = @keeping(Map.of(rescue.keys().filter(it => it != k), it => (it, rescue[it])))
    hit = @lots.values().filter(it => others.lost_days(it, today) != rescued.lost_days(it, today))
    json.object()
      .put("credential", "k{k}")
      .put("through", date(rescue[k]))
      .put("renew", @keys[k].expires <= rescue[k])
      .put("replan", @keys[k].ends <= rescue[k])
      .put("units", hit.sum(lot => lot.units))
      .finish()
  })

  expect reply.json_at("rescue") == "[{entries.join(",")}]"
}

test "the server agrees with a model that tries every day" (seed: u32) with scenarios {
  set_time_limit(5m)
  with_server(() => {
    var rng = random.new(seed), today = 0
    var world = record_random_world(edit rng)
    world.check_paths(-1 - rng.below(5))

    for _ in 0..21 {
      key = pick(edit rng, world.keys.keys())
      match rng.below(26) {
        0 | 1 | 16 | 17 => {
          count = min(1 + rng.below(3), days - today)
          world.pass_days(edit rng, today, count)
          today += count
        }
        2 => {
          power_loss()
          start([])
        }
        3 if world.planned_keys(today).has(key) or world.lapsed.has(key) => world.cancel_plan(key)
        4 | 5 if not world.keys[key].is_revoked => world.revoke(key, today)

        // A plan with no day to spare is the likeliest to be upset by a later change.
        6..=8 => world.retire(key, max(world.earliest_allowed(key, today), today + 1), today)
        9..=12 => world.change_records(edit rng, today)
        18 | 19 => for id, lot in copy world.lots {
          world.put_lot(id, Lot { ..lot, through: lot.through + 3 })
        }
        20..=22 => world.renew(key, min(today + rng.below(9), days), today)
        23..=25 => {
          (endpoint, on) = (world.keys[key].endpoint, today + rng.below(8))
          world.retire_endpoint(endpoint, random_spelling(edit rng, endpoint), on, today)
        }
        else => world.retire(key, today + rng.below(8), today)
      }

      world.check_paths(today + rng.below(8))
      world.check_plans(today)
      world.check_endpoints(today)
      world.check_gaps(today)
      world.check_forecast(today)
    }
  })
}

// The harm: an engineer does just what the rescue says, and is left with other days than it
// promised.
test "following the rescue leaves just the days that it said" (seed: u32) with scenarios {
  set_time_limit(5m)
  with_server(() => {
    var rng = random.new(seed)
    var world = record_random_world(edit rng)
    for key in world.keys.keys() { world.retire(key, world.earliest_allowed(key, 0), 0) }
    for id, lot in copy world.lots {
      world.put_lot(id, Lot { ..lot, through: 3 + rng.below(days - 3) })
    }

    today = rng.below(7)
    world.pass_days(edit rng, 0, today)
    world.check_forecast(today)

    before = copy world
    forecast = engineer().get("/forecast")
    for i in 0..forecast.int_at("rescue.size") {
      key = number_at(forecast, "rescue.{i}.credential")
      through = forecast.text_at("rescue.{i}.through")
      last =
        numbers(today, no_end).first_where(day => date(day) == through) else panic("it's a day")
      if forecast.json_at("rescue.{i}.renew") == "true" { world.renew(key, last + 1, today) }
      if forecast.json_at("rescue.{i}.replan") == "true" { world.cancel_plan(key) }
    }

    expect before.keeps_paths_in(world, today)
    for i in 0..forecast.int_at("batches.size") {
      lot = world.lots[number_at(forecast, "batches.{i}.batch")]
      expect world.lost_days(lot, today).size == forecast.int_at("batches.{i}.days_after_rescue")
    }

    world.check_forecast(today)
    expect engineer().get("/forecast").json_at("rescue") == "[]"
  })
}

test "endpoints with many credentials are retired as the model says" (seed: u32) with scenarios {
  set_time_limit(5m)
  with_server(() => {
    var rng = random.new(seed)
    var world = record_random_world(edit rng, endpoints: 2)
    for key in world.keys.keys() {
      if rng.below(3) == 0 { world.retire(key, 1 + rng.below(days), 0) }
    }

    for id, lot in copy world.lots { world.put_lot(id, Lot { ..lot, through: rng.below(days) }) }
    for on in reverse 0..days {
      endpoint = rng.below(3)
      world.retire_endpoint(endpoint, random_spelling(edit rng, endpoint), on, 0)
      world.check_plans(0)
    }
  })
}
