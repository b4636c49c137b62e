import random
import ./records { Batch, Firmware }
import ./state { State }

const today = 5

// Five credentials and versions, some with plans, and all of them over by day 20.
fn random_fleet(edit rng: random.Rng) -> Fleet {
  var state = State {}
  names: List<records.Name> = ["a", "b", "c", "d", "e"]
  for name in names {
    state.credentials.put(name, Credential {
      endpoint: "example.com",
      valid_from: rng.below(8),
      expires_on: 20 - rng.below(12),
      retired_on: if rng.below(3) == 0 { some(6 + rng.below(10)) } else { none },
    })
  }

  for i, name in names {
    state.firmware.put(name, Firmware {
      product: "cam",
      released_on: 2 * i,
      is_bridge: rng.below(4) == 0,
      trusts: names.filter(_ => rng.below(3) == 0),
    })
  }

  for _ in 0..40 {
    state.upgrades.put((names[rng.below(5)], names[rng.below(5)], names[rng.below(5)]), ())
  }

  for name in names[..2] {
    batch = Batch { firmware: names[rng.below(5)], units: 1, supported_through: rng.below(20) }
    state.batches.put(name, batch)
  }

  fleet.load(state, today)
}

test "it agrees with judging each plan with the others in place" (seed: u32) {
  var rng = random.new(seed)
  for _ in 0..20 {
    var planned = random_fleet(edit rng)
    group = List.filled_by(5, at => Size(at)).filter(_ => rng.below(2) == 0)
    on = today + rng.below(6)
    needed = first_needed(planned, group, on, today)

    for at in group { planned.credentials[at].retired_on = on }
    refused = group.first_where(at => not planning.judge(planned, at, on, today).is_allowed)

    // Once one has been retired today, no batch can get to those behind it, so they pass.
    if on == today {
      expect (needed is none) == (refused is none)
    } else {
      expect needed == refused
    }
  }
}
