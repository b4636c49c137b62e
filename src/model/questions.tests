// Asks the server each of its questions, and compares the answers with the model's.
import json
import server/scenarios { Reply }
import ../scenes { engineer }
import ./worlds { Link, World, date, key_ids, no_end, numbers }

// The number in the name that's at this path.
pub fn number_at(reply: Reply, path: Str) -> Int {
  reply.text_at(path)[1..].to_int() else panic("it's a name")
}

pub fn check_paths(world: World, day: Int) {
  stranded = world.tally(day, day + 1, (lot, _) => not world.has_path(lot, day))
  expect engineer().get("/stranded?on={date(day)}").body == stranded

  for i, lot in world.lots {
    reply = engineer().get("/batches/b{i}/path?on={date(day)}")
    expect (reply.json_at("path") != "null") == world.has_path(lot, day)
    if not world.has_path(lot, day) { continue }

    var installed = lot.release
    steps = reply.int_at("path.steps.size")
    for s in 0..steps {
      (to, key) =
        (number_at(reply, "path.steps.{s}.to"), number_at(reply, "path.steps.{s}.credential"))
      expect world.allows(Link { from: installed, to, key }, day)
      installed = to
    }

    expect world.current(world.releases[lot.release].product, day) == installed
    expect steps == 0 or not world.reachable(lot.release, day, steps - 1).has(installed)
    expect world.works(installed, number_at(reply, "path.ends_at.credential"), day)
  }
}

// A pending plan is safe just if it would be accepted today. If they all are, then together they
// strand no lot that's under support.
pub fn check_plans(world: World, today: Int) {
  var rows = List<Text>()
  for key in world.planned_keys(today) {
    on = world.keys[key].ends
    is_safe = world.is_plan_safe(key, today)
    expect engineer().get("/credentials/k{key}/impact?on={date(on)}").json_at("is_allowed")
      == "{is_safe}"

    row = json.object()
      .put("credential", "k{key}")
      .put("on", date(on))
      .put("is_safe", is_safe)
      .put("earliest_allowed", date(world.earliest_allowed(key, today)))
    rows.push(row.finish())
  }

  lapsed = world.lapsed.keys().sorted().map(key => {
    json.object().put("credential", "k{key}").put("on", date(world.lapsed[key])).finish()
  })

  reply = engineer().get("/retirements")
  expect reply.json_at("retirements") == "[{rows.join(",")}]"
  expect reply.json_at("lapsed") == "[{lapsed.join(",")}]"
  if world.planned_keys(today).all(key => world.is_plan_safe(key, today)) {
    expect world.without_plans(today).keeps_paths_in(world, today)
  }
}

// The day after the date at this path, or today if it's null.
fn closing_day(reply: Reply, path: Str, today: Int) -> Int {
  through = reply.json_at(path)
  last = numbers(today, no_end).first_where(day => through == "\"{date(day)}\"")
  expect (last is none) == (through == "null")
  (last else today - 1) + 1
}

// Returns the advice as the day that each key can go, and the day that each endpoint can close.
fn read_advice(world: World, today: Int) -> (Map<Int, Int>, Map<Int, Int>) {
  reply = engineer().get("/endpoints")
  var key_ends = Map<Int, Int>(), closings = Map<Int, Int>()
  endpoints = numbers(0, key_ids).filter(e => world.keys.any((_, key) => key.endpoint == e))
  expect reply.int_at("endpoints.size") == endpoints.size

  for i, e in endpoints {
    expect reply.text_at("endpoints.{i}.endpoint") == "e{e}.example.com"
    closings[e] = closing_day(reply, "endpoints.{i}.keep_open_through", today)
    keys = world.keys.keys().sorted().filter(k => world.keys[k].endpoint == e)
    expect reply.int_at("endpoints.{i}.credentials.size") == keys.size

    for j, k in keys {
      row = "endpoints.{i}.credentials.{j}"
      expect number_at(reply, "{row}.name") == k
      key_ends[k] = closing_day(reply, "{row}.needed_through", today)
      if key_ends[k] == today { continue }
      expect world.keys[k].ends > today
      expect world.lots[number_at(reply, "{row}.needed_by")].through >= key_ends[k] - 1
    }

    expect closings[e] == keys.map(k => key_ends[k]).max()
  }

  (key_ends, closings)
}

pub fn check_endpoints(world: World, today: Int) {
  (key_ends, closings) = read_advice(world, today)
  unplanned = world.without_plans(today)

  // In place of the plans, the advice is safe to follow, and no key could go a day sooner.
  retired = unplanned.ending_by(k => key_ends[k])
  expect unplanned.keeps_paths_in(retired, today)
  expect unplanned.keeps_paths_in(unplanned.ending_by(k => closings[world.keys[k].endpoint]), today)
  for k, end in key_ends {
    expect end == today or not retired.may_retire(k, end - 1, today)
  }

  // The harm: following it costs a lot a day that the rescue could have won back.
  best = world.at_best(today)
  expect best.keeps_paths_in(best.ending_by(k => key_ends[k]), today)

  // If the plans are all safe, it asks for none to be moved, and is safe to follow beside them.
  if world.planned_keys(today).all(key => world.is_plan_safe(key, today)) {
    expect key_ends.all((k, end) => end == today or end <= world.keys[k].ends)
    expect unplanned.keeps_paths_in(world.ending_by(k => closings[world.keys[k].endpoint]), today)
  }
}

pub fn check_gaps(world: World, today: Int) {
  for i, lot in world.lots {
    var rows = List<Text>(), from = today
    for day in today..=lot.through {
      cause = world.cause(lot, day)
      if day < lot.through and world.cause(lot, day + 1) == cause { continue }
      if cause is some(why) {
        row = json.object().put("from", date(from)).put("through", date(day)).put("cause", why)
        rows.push(row.finish())
      }

      from = day + 1
    }

    expect engineer().get("/batches/b{i}/forecast").json_at("gaps") == "[{rows.join(",")}]"
  }
}

pub fn check_forecast(world: World, today: Int) {
  rescue = world.rescue(today)
  rescued = world.keeping(rescue)
  var rows = List<(Int, Int, Text)>(), units = 0
  for i, lot in world.lots {
    lost = world.lost_days(lot, today)
    from = lost.first() else continue
    row = json.object()
      .put("batch", "b{i}")
      .put("units", lot.units)
      .put("from", date(from))
      .put("days", lost.size)
      .put("days_after_rescue", rescued.lost_days(lot, today).size)
    rows.push((from, i, row.finish()))
    units += lot.units
  }

  reply = engineer().get("/forecast")
  expect reply.int_at("units") == units
  expect reply.json_at("batches") == "[{rows.sorted().map(row => row.2).join(",")}]"

  entries = rescue.keys().sorted().map(k => {
    others = world.keeping(Map.of(rescue.keys().filter(it => it != k), it => (it, rescue[it])))
    hit = world.lots.values()
      .filter(it => others.lost_days(it, today) != rescued.lost_days(it, today))
    json.object()
      .put("credential", "k{k}")
      .put("through", date(rescue[k]))
      .put("renew", world.keys[k].expires <= rescue[k])
      .put("replan", world.keys[k].ends <= rescue[k])
      .put("units", hit.sum(lot => lot.units))
      .finish()
  })

  expect reply.json_at("rescue") == "[{entries.join(",")}]"
}
