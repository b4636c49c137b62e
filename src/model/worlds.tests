// A slow and plain version of the spec, which tries every day in turn and calls none of the
// server's code.
import time

// Days count from the one that a scene starts on. Every credential has expired by the last.
pub const days = 14

// Records are named by a letter and a digit, as in k0. Some digits are left for later changes.
pub const key_ids = 5
pub const release_ids = 6
pub const lot_ids = 5

pub const no_end = 99

// `ends` is the day that it's retired or revoked.
pub data Key {
  endpoint: Int,
  spelling: Text,
  from: Int,
  expires: Int,
  ends: Int = no_end,
  is_revoked: Bool = false,
  missed: List<Int> = [],  // The days that went by before a late renewal.
}

pub data Release { product: Int, on: Int, is_bridge: Bool, trusts: List<Int> }
pub data Link { from: Int, to: Int, key: Int }
pub data Lot { release: Int, units: Int, through: Int }

pub data World {
  keys: Map<Int, Key> = Map(),
  releases: Map<Int, Release> = Map(),
  links: List<Link> = [],
  lots: Map<Int, Lot> = Map(),
  lapsed: Map<Int, Int> = Map(),  // The day of each key's plan that lapsed.
}

pub fn numbers(from: Int, to: Int) -> List<Int> { List.filled_by(max(to - from, 0), i => from + i) }

pub fn date(day: Int) -> Text {
  (time.Date.of(2027, 3, 1)?.plus_days(day) else panic("it's a date")).text()
}

pub fn World.works(self, release: Int, key: Int, day: Int) -> Bool {
  Key { from, expires, ends, missed, .. } = @keys[key]
  is_valid = from <= day and day < expires and day < ends and not missed.has(day)
  is_valid and @releases[release].trusts.has(key)
}

pub fn World.allows(self, link: Link, day: Int) -> Bool {
  @links.has(link) and @works(link.from, link.key, day) and @releases[link.to].on <= day
}

pub fn World.reachable(self, shipped: Int, day: Int, max_steps: Int = release_ids) -> List<Int> {
  var found: List<Int> = [shipped]
  for _ in 0..max_steps {
    for link in @links.filter(it => found.has(it.from) and @allows(it, day)) {
      found.push_unique(link.to)
    }
  }

  found
}

pub fn World.current(self, product: Int, day: Int) -> Int? {
  out = @releases.keys().filter(r => {
    @releases[r].product == product and @releases[r].on <= day and not @releases[r].is_bridge
  })

  out.sorted_by(r => @releases[r].on).last()
}

pub fn World.has_path(self, lot: Lot, day: Int) -> Bool {
  current = @current(@releases[lot.release].product, day) else return false
  @reachable(lot.release, day).has(current)
    and @releases[current].trusts.any(key => @works(current, key, day))
}

pub fn World.ending(self, key: Int, on: Int) -> World {
  var changed = copy self
  changed.keys[key].ends = on
  changed
}

// All of these keys end on that day, in place of any plans.
pub fn World.ending_all(self, keys: [Int], on: Int) -> World {
  var changed = copy self
  for key in keys { changed.keys[key].ends = on }
  changed
}

// Each key also ends on the day that's given for it, unless it ends sooner anyway.
pub fn World.ending_by(self, day_for: fn(Int) -> Int) -> World {
  var ended = copy self
  for k, key in @keys { ended.keys[k].ends = min(key.ends, day_for(k)) }
  ended
}

pub fn World.is_stranded_in(self, after: World, lot: Lot, day: Int) -> Bool {
  @has_path(lot, day) and not after.has_path(lot, day)
}

pub fn World.keeps_paths_in(self, after: World, today: Int) -> Bool {
  @lots.all((_, lot) => {
    numbers(today, lot.through + 1).all(day => not @is_stranded_in(after, lot, day))
  })
}

pub fn World.might_need(self, key: Int, lot: Lot, day: Int) -> Bool {
  shipped = @releases[lot.release]
  could_use = @reachable(lot.release, day).any(release => @works(release, key, day))
  can_connect = shipped.trusts.any(other => @works(lot.release, other, day))
  is_ahead = @releases.any((id, release) => {
    release.product == shipped.product and release.on >= shipped.on and @works(id, key, day)
  })

  could_use or (can_connect and is_ahead)
}

// Every key that isn't retired or revoked is renewed as far as can be. The plans stay.
pub fn World.renewed(self, today: Int) -> World {
  var renewed = copy self
  for id, key in @keys {
    if today < key.ends { renewed.keys[id].expires = no_end }
  }

  renewed
}

// `after` is the world once the key has ended.
pub fn World.is_at_risk(self, after: World, key: Int, lot: Lot, day: Int, today: Int) -> Bool {
  if @has_path(lot, day) { return false }
  if @without_plans(today).might_need(key, lot, day) { return true }
  if lot.through < day { return false }

  renewed = @renewed(today)
  if renewed.has_path(lot, day) {
    not after.renewed(today).has_path(lot, day)
  } else {
    renewed.without_plans(today).might_need(key, lot, day)
  }
}

// From this day on, every key has expired and every lot is out of support.
pub fn World.horizon(self) -> Int {
  max(days, (@lots.map((_, lot) => lot.through).max() else 0) + 1)
}

pub fn World.may_retire(self, key: Int, on: Int, today: Int) -> Bool {
  after = @ending(key, on)
  @lots.all((_, lot) => numbers(on, lot.through + 1).all(day => {
    not (@is_stranded_in(after, lot, day) or @is_at_risk(after, key, lot, day, today))
  }))
}

pub fn World.earliest_allowed(self, key: Int, today: Int) -> Int {
  unplanned = @ending(key, no_end)
  numbers(today, @horizon() + 1).first_where(day => unplanned.may_retire(key, day, today))
    else panic("all support ends")
}

pub fn World.planned_keys(self, today: Int) -> List<Int> {
  @keys.keys().sorted().filter(key => today < @keys[key].ends < no_end)
}

pub fn World.is_plan_safe(self, key: Int, today: Int) -> Bool {
  @ending(key, no_end).may_retire(key, @keys[key].ends, today)
}

pub fn World.without_plans(self, today: Int) -> World {
  var unplanned = copy self
  for key in @planned_keys(today) { unplanned.keys[key].ends = no_end }
  unplanned
}

pub fn World.cause(self, lot: Lot, day: Int) -> Text? {
  if @has_path(lot, day) { return none }
  current = @current(@releases[lot.release].product, day) else return "no_release"
  if not @keys.any((key, _) => @works(lot.release, key, day)) { return "cannot_connect" }
  if not @keys.any((key, _) => @works(current, key, day)) { return "current_cannot_connect" }
  "no_chain"
}

pub fn World.lost_days(self, lot: Lot, today: Int) -> List<Int> {
  numbers(today, lot.through + 1).filter(day => not @has_path(lot, day))
}

// Each of these keys is kept valid through the day that's given for it.
pub fn World.keeping(self, through: Map<Int, Int>) -> World {
  var kept = copy self
  for k, last in through {
    kept.keys[k].expires = max(@keys[k].expires, last + 1)
    kept.keys[k].ends = max(@keys[k].ends, last + 1)
  }

  kept
}

// Every key that isn't retired or revoked is kept for good.
pub fn World.at_best(self, today: Int) -> World {
  @keeping(Map.of(@keys.keys().filter(k => today < @keys[k].ends), k => (k, no_end)))
}

// Starts with every key that can be kept, for good. Then each in turn ends as soon as it can.
pub fn World.rescue(self, today: Int) -> Map<Int, Int> {
  keys = @keys.keys().filter(k => today < @keys[k].ends).sorted_by(k => (@keys[k].from, k))
  var through = Map.of(keys, k => (k, no_end))
  best = @at_best(today)
  for k in keys {
    through[k] = today - 1
    while not best.keeps_paths_in(@keeping(through), today) { through[k] += 1 }
  }

  through.retain((_, last) => today <= last)
  through
}

// The JSON that lists each lot with the first of these days on which it's hit.
pub fn World.tally(self, from: Int, to: Int, is_hit: fn(Lot, Int) -> Bool) -> Text {
  var rows = List<Text>(), units = 0, supported = 0
  for i in @lots.keys().sorted() {
    lot = @lots[i]
    day = numbers(from, to).first_where(it => is_hit(lot, it)) else continue
    units += lot.units
    if day <= lot.through { supported += lot.units }
    rows.push(
      "\{\"batch\":\"b{i}\",\"units\":{lot.units},\"on\":\"{date(day)}\",\"under_support\":{day <= lot.through}}"
    )
  }

  "\{\"units\":{units},\"supported_units\":{supported},\"batches\":[{rows.join(",")}]}"
}
