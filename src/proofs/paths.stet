// Why the search finds a path from just the versions that have one.
part of paths

// The queue holds just the versions that have a move.
spec fn is_queue_of(moves: [Move], queue: [Size]) -> Bool {
  (every version in queue { version < moves.size and moves[version] is not :stranded })
    and (every version in 0..moves.size {
      if moves[version] is not :stranded { queue.has(version) }
    })
}

spec fn is_found_so_far(
  catalog: Catalog,
  credentials: [Credential],
  day: Int,
  moves: [Move],
) -> Bool {
  moves.size == catalog.versions.size
    and (every v in 0..moves.size { is_sound(catalog, credentials, day, moves, v) })
    and (every v in 0..moves.size {
      if moves[v] is not :stranded { has_path(catalog, credentials, day, v) }
    })
    and (every v in 0..moves.size {
      if is_end(catalog, credentials, day, v) { moves[v] is not :stranded }
    })
}

// Every version that's one step from `to` has a move.
spec fn is_searched(
  catalog: Catalog,
  credentials: [Credential],
  day: Int,
  moves: [Move],
  to: Int,
) -> Bool {
  every step in catalog.upgrades {
    if step.to == to and can_take(catalog, credentials, day, step) {
      step.from < moves.size and moves[step.from] is not :stranded
    }
  }
}

proof fn chain_is_path(
  catalog: Catalog,
  credentials: [Credential],
  day: Int,
  start: Int,
  chain: Chain,
) {
  require is_chain(catalog, credentials, day, start, chain.steps)
  require is_end(catalog, credentials, day, installed(start, chain.steps, chain.steps.size))
  claim has_path(catalog, credentials, day, start)
}

proof fn every_end_has_path(catalog: Catalog, credentials: [Credential], day: Int) {
  claim every v in 0..catalog.versions.size {
    if is_end(catalog, credentials, day, v) { has_path(catalog, credentials, day, v) }
  } by {
    chain_is_path(catalog, credentials, day, v, Chain { steps: [] })
  }
}

proof fn step_extends_path(catalog: Catalog, credentials: [Credential], day: Int, step: Upgrade) {
  require can_take(catalog, credentials, day, step), has_path(catalog, credentials, day, step.to)
  claim has_path(catalog, credentials, day, step.from)

  prove every chain: Chain {
    if is_chain(catalog, credentials, day, step.to, chain.steps)
        and is_end(catalog, credentials, day, installed(step.to, chain.steps, chain.steps.size)) {
      has_path(catalog, credentials, day, step.from)
    }
  } by {
    chain_is_path(catalog, credentials, day, step.from, Chain { steps: [step] + chain.steps })
  }
}

spec fn is_closed(catalog: Catalog, credentials: [Credential], day: Int, moves: [Move]) -> Bool {
  moves.size == catalog.versions.size
    and (every v in 0..moves.size {
      if is_end(catalog, credentials, day, v) { moves[v] is not :stranded }
    })
    and (every v in 0..moves.size {
      if moves[v] is not :stranded { is_searched(catalog, credentials, day, moves, v) }
    })
}

// Walks a path back from its end, and finds a move at each version on the way.
proof fn path_is_found(
  catalog: Catalog,
  credentials: [Credential],
  day: Int,
  moves: [Move],
  start: Int,
  steps: [Upgrade],
  count: Int,
) {
  require is_closed(catalog, credentials, day, moves),
    0 <= start < moves.size,
    0 <= count <= steps.size
  require is_chain(catalog, credentials, day, start, steps)
  require is_end(catalog, credentials, day, installed(start, steps, steps.size))
  claim installed(start, steps, count) < moves.size
    and moves[installed(start, steps, count)] is not :stranded
  decreases steps.size - count

  if count < steps.size {
    path_is_found(catalog, credentials, day, moves, start, steps, count + 1)
    prove can_take(catalog, credentials, day, steps[count])
    prove is_searched(catalog, credentials, day, moves, steps[count].to)
  }
}

proof fn nothing_is_missed(catalog: Catalog, credentials: [Credential], day: Int, moves: [Move]) {
  require is_closed(catalog, credentials, day, moves)
  claim every v in 0..moves.size {
    if has_path(catalog, credentials, day, v) { moves[v] is not :stranded }
  } by {
    prove every chain: Chain {
      if is_chain(catalog, credentials, day, v, chain.steps)
          and is_end(catalog, credentials, day, installed(v, chain.steps, chain.steps.size)) {
        moves[v] is not :stranded
      }
    } by {
      path_is_found(catalog, credentials, day, moves, v, chain.steps, 0)
    }
  }
}
