// Why a fleet has just the paths that the stored rows have.
part of on_record

import ../catalog { Upgrade }
import ../fleet { Fleet }
import ../paths { Chain, Search }
import ../records { Credential }

proof fn ends_agree(fleet: Fleet, state: State, day: Day, version: Size, firmware: Text) {
  require fleet.mirrors(state), fleet.version_names.is_at(firmware, version)
  claim fleet.search(day).is_end(version)
    == (is_current(state, day, firmware)
      and any credential: Text { can_connect(state, day, firmware, credential) })
}

spec fn is_named(fleet: Fleet, step: Upgrade, key: Step) -> Bool {
  fleet.is_upgrade(step, (key.from, key.to, key.credential))
}

proof fn steps_agree(fleet: Fleet, state: State, day: Day, step: Upgrade, key: Step) {
  require fleet.mirrors(state), is_named(fleet, step, key)
  claim fleet.search(day).can_take(step) == can_take(state, day, key)
}

pub spec fn are_named(fleet: Fleet, steps: [Upgrade], keys: [Step]) -> Bool {
  steps.size == keys.size and every i, step in steps { is_named(fleet, step, keys[i]) }
}

proof fn chains_agree(
  fleet: Fleet,
  state: State,
  day: Day,
  start: Size,
  shipped: Text,
  steps: [Upgrade],
  keys: [Step],
) {
  require fleet.mirrors(state),
    fleet.version_names.is_at(shipped, start),
    are_named(fleet, steps, keys)
  claim fleet.search(day).is_path(start, steps) == is_path(state, day, shipped, keys)

  prove every i in 0..=steps.size {
    fleet.version_names.is_at(installed(shipped, keys, i), paths.installed(start, steps, i))
  }

  prove every i, step in steps {
    fleet.search(day).can_take(step) == can_take(state, day, keys[i])
  } by {
    steps_agree(fleet, state, day, step, keys[i])
  }

  prove every i, step in steps {
    (step.from == paths.installed(start, steps, i)) == (keys[i].from == installed(shipped, keys, i))
  }

  ends_agree(
    fleet,
    state,
    day,
    paths.installed(start, steps, steps.size),
    installed(shipped, keys, keys.size),
  )
}

spec fn key_of(fleet: Fleet, step: Upgrade) -> Step {
  (versions, credentials) = (fleet.version_names.names, fleet.credential_names.names)
  Step {
    from: versions.get(step.from) else "",
    to: versions.get(step.to) else "",
    credential: credentials.get(step.credential) else "",
  }
}

spec fn step_of(fleet: Fleet, key: Step) -> Upgrade {
  (versions, credentials) = (fleet.version_names.names, fleet.credential_names.names)
  Upgrade {
    from: versions.find(key.from) else 0,
    to: versions.find(key.to) else 0,
    credential: credentials.find(key.credential) else 0,
  }
}

proof fn path_is_on_record(
  fleet: Fleet,
  state: State,
  day: Day,
  start: Size,
  shipped: Text,
  chain: Chain,
) {
  require fleet.mirrors(state), fleet.version_names.is_at(shipped, start)
  require fleet.search(day).is_path(start, chain.steps)
  claim has_path(state, day, shipped)

  keys = chain.steps.map(step => key_of(fleet, step))
  chains_agree(fleet, state, day, start, shipped, chain.steps, keys)
}

proof fn path_is_in_fleet(
  fleet: Fleet,
  state: State,
  day: Day,
  start: Size,
  shipped: Text,
  chain: NamedChain,
) {
  require fleet.mirrors(state), fleet.version_names.is_at(shipped, start)
  require is_path(state, day, shipped, chain.steps)
  claim fleet.search(day).has_path(start)
  claim every count: Int {
    if fleet.search(day).needs_at_least(start, count) { count <= chain.steps.size }
  }

  steps = chain.steps.map(key => step_of(fleet, key))

  chains_agree(fleet, state, day, start, shipped, steps, chain.steps)

  // The same chain, by position, is the path that the fleet has.
  paths.chain_is_path(fleet.search(day), start, Chain { steps })
}

pub proof fn paths_agree(fleet: Fleet, state: State) {
  require fleet.mirrors(state)
  claim every start, shipped in fleet.version_names.names {
    every day: Day {
      fleet.search(day).has_path(start) == has_path(state, day, shipped)
    }
  } by {
    prove every chain: Chain {
      if fleet.search(day).is_path(start, chain.steps) { has_path(state, day, shipped) }
    } by {
      path_is_on_record(fleet, state, day, start, shipped, chain)
    }

    prove every chain: NamedChain {
      if is_path(state, day, shipped, chain.steps) { fleet.search(day).has_path(start) }
    } by {
      path_is_in_fleet(fleet, state, day, start, shipped, chain)
    }
  }
}

pub proof fn stays_shortest(
  fleet: Fleet,
  state: State,
  day: Day,
  start: Size,
  shipped: Text,
  steps: [Upgrade],
  keys: [Step],
) {
  require fleet.mirrors(state),
    fleet.version_names.is_at(shipped, start),
    are_named(fleet, steps, keys)
  require fleet.search(day).is_path(start, steps),
    fleet.search(day).needs_at_least(start, steps.size)
  claim is_shortest_path(state, day, shipped, keys)

  chains_agree(fleet, state, day, start, shipped, steps, keys)
  prove every other: NamedChain {
    if is_path(state, day, shipped, other.steps) { keys.size <= other.steps.size }
  } by {
    path_is_in_fleet(fleet, state, day, start, shipped, other)
  }
}

// What's proved of a change to a fleet's credentials holds of the same change to the stored rows.
pub proof fn paths_are_kept(
  fleet: Fleet,
  before: State,
  credentials: List<Credential>,
  after: State,
) {
  require fleet.mirrors(before), Fleet { ..fleet, credentials }.mirrors(after)
  require fleet.keeps_paths(credentials)
  claim keeps_paths(before, after)

  paths_agree(fleet, before)
  paths_agree(Fleet { ..fleet, credentials }, after)
}
