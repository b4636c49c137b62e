// Retires, revokes and renews credentials, and lets days pass. Each reply is compared with the
// model, which then gets the same change.
import json
import random
import server/scenarios { Reply, kill, start, wait }
import ../scenes { engineer }
import ./recording { change_records }
import ./questions { number_at }
import ./worlds { Key, World, date, days, no_end, numbers }

// The harm: a retirement strands a supported lot, or costs it a day that the rescue could have won
// back, whichever of the pending plans are canceled.
fn check_harmless(world: World, key: Int, on: Int, today: Int) {
  expect world.keeps_paths_in(world.ending(key, on), today)
  expect world.at_best(today).keeps_paths_in(world.at_best(today).ending(key, on), today)
  for other in world.planned_keys(today) {
    check_harmless(world.ending(other, no_end), key, on, today)
  }
}

pub fn retire(edit world: World, key: Int, on: Int, today: Int) {
  reply = scenes.retire("k{key}", date(on))
  if world.keys[key].ends <= today {
    expect reply.text_at("error") == "already_withdrawn"
    return
  }

  (before, after) = (world.ending(key, no_end), world.ending(key, on))
  if reply.status() == 200 { check_harmless(before, key, on, today) }
  is_allowed = before.may_retire(key, on, today)
  expect reply.status() == if is_allowed { 200 } else { 409 }

  prefix = if is_allowed { "" } else { "impact." }
  stranded = world.tally(on, days, (lot, day) => before.is_stranded_in(after, lot, day))
  expect reply.json_at("{prefix}stranded") == stranded
  expect reply.json_at("{prefix}at_risk") == world.tally(
    on,
    world.horizon(),
    (lot, day) => before.is_at_risk(after, key, lot, day, today),
  )
  expect reply.text_at("{prefix}earliest_allowed") == date(world.earliest_allowed(key, today))
  if is_allowed {
    world = after
    _ = world.lapsed.swap_remove(key)
  }
}

pub fn cancel_plan(edit world: World, key: Int) {
  expect engineer().delete("/credentials/k{key}/retirement").status() == 204
  world.keys[key].ends = no_end
  _ = world.lapsed.swap_remove(key)
}

// Checks the refusal of a call that would have retired these keys on that day.
fn check_refusal(world: World, reply: Reply, keys: [Int], on: Int, today: Int) {
  expect reply.status() == 409 and reply.text_at("error") == "still_needed"
  if keys.first_where(k => not world.ending(k, no_end).may_retire(k, on, today)) is some(first) {
    expect reply.body == scenes.retire("k{first}", date(on)).body
    return
  }

  // They're only needed between them.
  (before, after) = (world.ending_all(keys, no_end), world.ending_all(keys, on))
  (unplanned, renewed) = (world.without_plans(today), after.renewed(today))
  key = keys.first_where(k => world.lots.any((_, lot) => numbers(on, lot.through + 1).any(day => {
    (not after.has_path(lot, day) and unplanned.might_need(k, lot, day))
      or (not renewed.has_path(lot, day) and unplanned.renewed(today).might_need(k, lot, day))
  }))) else panic("one of them is needed")

  expect number_at(reply, "impact.credential") == key
  expect reply.json_at("impact.stranded")
    == world.tally(on, days, (lot, day) => before.is_stranded_in(after, lot, day))
  expect reply.json_at("impact.at_risk") == world.tally(
    on,
    world.horizon(),
    (lot, day) => before.is_at_risk(after, key, lot, day, today),
  )
}

// It's accepted just if planning each by hand would be.
pub fn retire_endpoint(edit world: World, endpoint: Int, spelling: Str, on: Int, today: Int) {
  host = "e{endpoint}.example.com"
  reply = scenes.retire_endpoint(spelling, date(on))
  there = world.keys.keys().sorted().filter(key => world.keys[key].endpoint == endpoint)
  keys = there.filter(key => today < world.keys[key].ends)
  if keys.is_empty() {
    expect reply.text_at("error")
      == if there.is_empty() { "not_found" } else { "already_withdrawn" }
    return
  }

  var by_hand = copy world
  for key in keys {
    if not by_hand.ending(key, no_end).may_retire(key, on, today) {
      return check_refusal(world, reply, keys, on, today)
    }

    by_hand.keys[key].ends = on
    _ = by_hand.lapsed.swap_remove(key)
  }

  names = keys.map(key => "k{key}")
  expect reply.body
    == json.object().put("endpoint", host).put("on", date(on)).put("credentials", names).finish()

  // The harm: between them they strand a supported lot or end its rescue, or one shows as unsafe.
  expect world.ending_all(keys, no_end).keeps_paths_in(by_hand, today)
  expect world.at_best(today).keeps_paths_in(world.at_best(today).ending_all(keys, on), today)
  expect on == today or keys.all(key => by_hand.is_plan_safe(key, today))
  world = by_hand
}

// A plan that hasn't taken effect could have been canceled, so the days after it are lost too.
pub fn revoke(edit world: World, key: Int, today: Int) {
  before = world.ending(key, world.without_plans(today).keys[key].ends)
  after = world.ending(key, min(today, world.keys[key].ends))
  impact = engineer().get("/credentials/k{key}/impact")
  reply = scenes.revoke("k{key}")
  expect reply.status() == 201
  expect reply.json_at("at_risk") == world.tally(
    today,
    world.horizon(),
    (lot, day) => before.is_at_risk(after, key, lot, day, today),
  )
  expect reply.json_at("at_risk")
    == if world.keys[key].ends <= today { scenes.no_batches } else { impact.json_at("at_risk") }
  expect reply.json_at("cut_off")
    == world.tally(today, today + 1, (lot, day) => before.is_stranded_in(after, lot, day))
  expect reply.json_at("cut_off_later") == world.tally(today, days, (lot, day) => {
    before.is_stranded_in(after, lot, day) and not before.is_stranded_in(after, lot, today)
  })

  world = after
  world.keys[key].is_revoked = true
  _ = world.lapsed.swap_remove(key)
}

pub fn renew(edit world: World, id: Int, expires: Int, today: Int) {
  past = numbers(-5, today).map(day => engineer().get("/stranded?on={date(day)}").body)
  reply = scenes.renew("k{id}", date(expires))
  key = world.keys[id]
  if key.ends <= today {
    expect reply.text_at("error") == "already_withdrawn"
  } else if expires < key.expires or expires <= today {
    expect reply.text_at("error") == "not_later"
  } else {
    world.keys[id] = Key { ..key, expires, missed: key.missed + numbers(key.expires, today) }
    var missed = List<Int>()
    for i in 0..reply.int_at("outages.size") {
      (from, through) = (reply.text_at("outages.{i}.from"), reply.text_at("outages.{i}.through"))
      expect from <= through
      missed += numbers(0, days).filter(day => from <= date(day) <= through)
    }

    expect reply.text_at("expires_on") == date(expires) and missed == world.keys[id].missed
  }

  // The harm: it rewrites the past.
  expect past == numbers(-5, today).map(day => engineer().get("/stranded?on={date(day)}").body)
}

// Tomorrow's plans are all judged on the last moment of today.
fn end_day(edit world: World, today: Int) {
  last_moment = copy world
  for key in last_moment.planned_keys(today) {
    if world.keys[key].ends != today + 1 { continue }
    if last_moment.is_plan_safe(key, today) {
      check_harmless(last_moment.ending(key, no_end), key, today + 1, today)
    } else {
      world.keys[key].ends = no_end
      world.lapsed[key] = today + 1
    }
  }
}

// The server may be down meanwhile, and the first that it hears afterward may be a new record.
pub fn pass_days(edit world: World, edit rng: random.Rng, today: Int, count: Int) {
  is_stopped = rng.below(3) == 0
  if is_stopped { kill() }
  wait(24h * count)
  if is_stopped { start([]) }

  for day in today..today + count { end_day(edit world, day) }
  if rng.below(2) == 0 { change_records(edit world, edit rng, today + count) }
}
