// What a path and a withdrawal are in terms of the stored rows, which go by name. These definitions
// are only for claims. They use nothing that loads or searches a fleet, so they can't share a slip
// in that.
part proofs/on_record

import ./paths { is_valid }
import ./records { Day }
import ./state { State }

pub spec fn is_withdrawn(state: State, name: Str, today: Day) -> Bool {
  state.took_effect.row(name) is not none
    or state.credentials.row(name)?.revoked_on is not none
    or (state.credentials.row(name)?.retired_on is some(on) and on <= today)
}

pub data Step { from: Text, to: Text, credential: Text }

pub spec fn can_connect(state: State, day: Day, firmware: Str, credential: Str) -> Bool {
  state.firmware.row(firmware) is some(installed)
    and installed.trusts.any(it => it == credential)
    and state.credentials.row(credential) is some(trusted)
    and is_valid(trusted, day)
}

pub spec fn can_take(state: State, day: Day, step: Step) -> Bool {
  Step { from, to, credential } = step
  state.upgrades.row((from, to, credential)) is not none
    and can_connect(state, day, from, credential)
    and state.firmware.row(to) is some(target)
    and target.released_on <= day
}

pub spec fn is_current(state: State, day: Day, firmware: Str) -> Bool {
  version = state.firmware.row(firmware) else return false
  not version.is_bridge and version.released_on <= day and every name: Text {
    if state.firmware.row(name) is some(other) and other.product == version.product {
      other.is_bridge or other.released_on <= version.released_on or day < other.released_on
    }
  }
}

// The firmware that a device runs once it has taken the first `count` steps.
pub spec fn installed(shipped: Text, steps: [Step], count: Int) -> Text {
  if 0 < count <= steps.size { steps[count - 1].to } else { shipped }
}

pub spec fn is_path(state: State, day: Day, shipped: Text, steps: [Step]) -> Bool {
  last = installed(shipped, steps, steps.size)
  (every i, step in steps {
    step.from == installed(shipped, steps, i) and can_take(state, day, step)
  })
    and is_current(state, day, last)
    and any credential: Text { can_connect(state, day, last, credential) }
}

// This lets a claim speak of chains of any length.
spec data NamedChain { steps: List<Step> }

pub spec fn has_path(state: State, day: Day, shipped: Text) -> Bool {
  opaque
  any chain: NamedChain { is_path(state, day, shipped, chain.steps) }
}

pub spec fn is_shortest_path(state: State, day: Day, shipped: Text, steps: [Step]) -> Bool {
  is_path(state, day, shipped, steps) and every other: NamedChain {
    if is_path(state, day, shipped, other.steps) { steps.size <= other.steps.size }
  }
}

// Every batch that had a path on a day of its support still has one.
pub spec fn keeps_paths(before: State, after: State) -> Bool {
  every (_, batch) in before.batches.entries() {
    every day: Day {
      if day <= batch.supported_through and has_path(before, day, batch.firmware) {
        has_path(after, day, batch.firmware)
      }
    }
  }
}

// Before today, just the same chains are paths in both.
pub spec fn has_same_past(before: State, after: State, today: Day) -> Bool {
  every day: Day, shipped: Text, chain: NamedChain {
    if day < today {
      is_path(before, day, shipped, chain.steps) == is_path(after, day, shipped, chain.steps)
    }
  }
}

// The harm: a path is said to end at current firmware, but that's another product's.
pub proof fn path_stays_in_its_product(state: State, day: Day, shipped: Text, steps: [Step]) {
  require state.keeps_products_apart(), is_path(state, day, shipped, steps)
  claim every count in 0..=steps.size {
    state.firmware.row(installed(shipped, steps, count))?.product
      == state.firmware.row(shipped)?.product
  }
}
