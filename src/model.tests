// Compares the server with the plain model in model/worlds.tests, in small random fleets.
import random
import server/scenarios { power_loss, start }
import ./scenes { engineer, with_server }
import ./model/changes { cancel_plan, pass_days, renew, retire, retire_endpoint, revoke }
import ./model/drawing { pick, random_spelling }
import ./model/questions {
  check_endpoints, check_forecast, check_gaps, check_paths, check_plans, number_at,
}
import ./model/recording { change_records, put_lot, record_random_world }
import ./model/worlds { Lot, date, days, no_end, numbers }

test "the server agrees with a model that tries every day" (seed: u32) with scenarios {
  set_time_limit(5m)
  with_server(() => {
    var rng = random.new(seed), today = 0
    var world = record_random_world(edit rng)
    check_paths(world, -1 - rng.below(5))

    for _ in 0..21 {
      key = pick(edit rng, world.keys.keys())
      match rng.below(26) {
        0 | 1 | 16 | 17 => {
          count = min(1 + rng.below(3), days - today)
          pass_days(edit world, edit rng, today, count)
          today += count
        }
        2 => {
          power_loss()
          start([])
        }
        3 if world.planned_keys(today).has(key) or world.lapsed.has(key) =>
          cancel_plan(edit world, key)
        4 | 5 if not world.keys[key].is_revoked => revoke(edit world, key, today)

        // A plan with no day to spare is the likeliest to be upset by a later change.
        6..=8 => retire(edit world, key, max(world.earliest_allowed(key, today), today + 1), today)
        9..=12 => change_records(edit world, edit rng, today)
        18 | 19 => for id, lot in copy world.lots {
          put_lot(edit world, id, Lot { ..lot, through: lot.through + 3 })
        }
        20..=22 => renew(edit world, key, min(today + rng.below(9), days), today)
        23..=25 => {
          (endpoint, on) = (world.keys[key].endpoint, today + rng.below(8))
          retire_endpoint(edit world, endpoint, random_spelling(edit rng, endpoint), on, today)
        }
        else => retire(edit world, key, today + rng.below(8), today)
      }

      check_paths(world, today + rng.below(8))
      check_plans(world, today)
      check_endpoints(world, today)
      check_gaps(world, today)
      check_forecast(world, today)
    }
  })
}

// The harm: an engineer does just what the rescue says, and is left with other days than it
// promised.
test "following the rescue leaves just the days that it said" (seed: u32) with scenarios {
  set_time_limit(5m)
  with_server(() => {
    var rng = random.new(seed)
    var world = record_random_world(edit rng)
    for key in world.keys.keys() { retire(edit world, key, world.earliest_allowed(key, 0), 0) }
    for id, lot in copy world.lots {
      put_lot(edit world, id, Lot { ..lot, through: 3 + rng.below(days - 3) })
    }

    today = rng.below(7)
    pass_days(edit world, edit rng, 0, today)
    check_forecast(world, today)

    before = copy world
    forecast = engineer().get("/forecast")
    for i in 0..forecast.int_at("rescue.size") {
      key = number_at(forecast, "rescue.{i}.credential")
      through = forecast.text_at("rescue.{i}.through")
      last =
        numbers(today, no_end).first_where(day => date(day) == through) else panic("it's a day")
      if forecast.json_at("rescue.{i}.renew") == "true" { renew(edit world, key, last + 1, today) }
      if forecast.json_at("rescue.{i}.replan") == "true" { cancel_plan(edit world, key) }
    }

    expect before.keeps_paths_in(world, today)
    for i in 0..forecast.int_at("batches.size") {
      lot = world.lots[number_at(forecast, "batches.{i}.batch")]
      expect world.lost_days(lot, today).size == forecast.int_at("batches.{i}.days_after_rescue")
    }

    check_forecast(world, today)
    expect engineer().get("/forecast").json_at("rescue") == "[]"
  })
}

test "endpoints with many credentials are retired as the model says" (seed: u32) with scenarios {
  set_time_limit(5m)
  with_server(() => {
    var rng = random.new(seed)
    var world = record_random_world(edit rng, endpoints: 2)
    for key in world.keys.keys() {
      if rng.below(3) == 0 { retire(edit world, key, 1 + rng.below(days), 0) }
    }

    for id, lot in copy world.lots {
      put_lot(edit world, id, Lot { ..lot, through: rng.below(days) })
    }

    for on in reverse 0..days {
      endpoint = rng.below(3)
      retire_endpoint(edit world, endpoint, random_spelling(edit rng, endpoint), on, 0)
      check_plans(world, 0)
    }
  })
}
