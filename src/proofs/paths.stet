// Why the search finds a shortest path, from just the versions that have one.
part of paths

// How many steps a device takes if it follows the moves.
spec fn distance(move: Move) -> Int {
  if move is :take_step(_, steps_left) { steps_left } else { 0 }
}

// The version's move can be made, and leads to one that has a move too.
spec fn Search.is_sound(self, moves: [Move], version: Int) -> Bool {
  0 <= version < moves.size and match moves[version] {
    :stranded => true
    :take_step(step, _) => step.from == version
      and not @is_end(version)
      and @can_take(step)
      and step.to < moves.size
      and moves[step.to] is not :stranded
      and 0 < distance(moves[version]) == distance(moves[step.to]) + 1
    :connect(credential) => @is_end(version) and @can_connect(version, credential)
  }
}

// The queue holds just the versions that have a move.
spec fn is_queue_of(moves: [Move], queue: [Size]) -> Bool {
  (every version in queue { version < moves.size and moves[version] is not :stranded })
    and (every version in 0..moves.size {
      if moves[version] is not :stranded { queue.has(version) }
    })
}

// The queue is in order of distance, and none is more than a step further off than its head.
spec fn is_nearest_first(moves: [Move], queue: [Size], head: Size) -> Bool {
  (every i, version in queue { version < moves.size and distance(moves[version]) <= i })
    and (every j in 0..queue.size {
      every i in 0..j { distance(moves[queue[i]]) <= distance(moves[queue[j]]) }
    })
    and (every j in 0..queue.size {
      if head < queue.size {
        distance(moves[queue[j]]) <= distance(moves[queue[head]]) + 1
      }
    })
}

spec fn Search.is_found_so_far(self, moves: [Move]) -> Bool {
  moves.size == @catalog.versions.size
    and (every v in 0..moves.size { @is_sound(moves, v) })
    and (every v in 0..moves.size {
      if moves[v] is not :stranded { @has_path(v) }
    })
    and (every v in 0..moves.size {
      if @is_end(v) { moves[v] is not :stranded }
    })
}

// The version that the step starts from has a move, which is at least as good as that step.
spec fn is_tried(moves: [Move], step: Upgrade) -> Bool {
  step.from < moves.size
    and step.to < moves.size
    and moves[step.from] is not :stranded
    and distance(moves[step.from]) <= distance(moves[step.to]) + 1
}

spec fn Search.is_searched(self, moves: [Move], to: Int) -> Bool {
  every step in @catalog.upgrades {
    if step.to == to and @can_take(step) { is_tried(moves, step) }
  }
}

spec fn Search.is_finished(self, moves: [Move]) -> Bool {
  moves.size == @catalog.versions.size
    and (every v in 0..moves.size {
      if @is_end(v) { moves[v] is :connect(_) }
    })
    and (every v in 0..moves.size {
      if moves[v] is not :stranded { @is_searched(moves, v) }
    })
}

pub proof fn chain_is_path(search: Search, start: Int, chain: Chain) {
  require search.is_path(start, chain.steps)
  claim search.has_path(start)
}

proof fn every_end_has_path(search: Search) {
  claim every v in 0..search.catalog.versions.size {
    if search.is_end(v) { search.has_path(v) }
  } by {
    chain_is_path(search, v, Chain { steps: [] })
  }
}

proof fn step_extends_path(search: Search, step: Upgrade) {
  require search.can_take(step), search.has_path(step.to)
  claim search.has_path(step.from)

  prove every chain: Chain {
    if search.is_path(step.to, chain.steps) { search.has_path(step.from) }
  } by {
    chain_is_path(search, step.from, Chain { steps: [step] + chain.steps })
  }
}

// Walks a path back from its end, and finds a move at each version on the way.
proof fn path_is_found(search: Search, moves: [Move], start: Int, steps: [Upgrade], count: Int) {
  require search.is_finished(moves), search.is_path(start, steps)
  require 0 <= start < moves.size, 0 <= count <= steps.size
  claim installed(start, steps, count) < moves.size
    and moves[installed(start, steps, count)] is not :stranded
    and distance(moves[installed(start, steps, count)]) <= steps.size - count
  decreases steps.size - count

  if count < steps.size { path_is_found(search, moves, start, steps, count + 1) }
}

proof fn nothing_is_missed(search: Search, moves: [Move]) {
  require search.is_finished(moves)
  claim every v in 0..moves.size {
    if search.has_path(v) { moves[v] is not :stranded }
  } by {
    prove every chain: Chain {
      if search.is_path(v, chain.steps) { moves[v] is not :stranded }
    } by {
      path_is_found(search, moves, v, chain.steps, 0)
    }
  }

  claim every v in 0..moves.size { search.needs_at_least(v, distance(moves[v])) } by {
    prove every chain: Chain {
      if search.is_path(v, chain.steps) { distance(moves[v]) <= chain.steps.size }
    }
  }
}

// No path is lost if the same firmware is out, and every credential that was valid still is.
pub proof fn paths_carry_over(one: Search, other: Search) {
  require identical(one.catalog, other.catalog), one.goal == other.goal
  require one.credentials.size == other.credentials.size
  require every at, credential in one.credentials {
    if is_valid(credential, one.day) { is_valid(other.credentials[at], other.day) }
  }

  require every version in one.catalog.versions {
    (version.released_on <= one.day) == (version.released_on <= other.day)
  }

  claim every start: Size {
    if one.has_path(start) { other.has_path(start) }
  }
}

pub spec fn stay_valid(one: [Credential], other: [Credential], day: Int) -> Bool {
  one.size == other.size and every at, credential in one {
    if is_valid(credential, day) { is_valid(other[at], day) }
  }
}

pub spec fn are_alike(one: [Credential], other: [Credential], day: Int) -> Bool {
  stay_valid(one, other, day) and stay_valid(other, one, day)
}

pub proof fn same_paths(one: Search, others: [Credential]) {
  require are_alike(one.credentials, others, one.day)
  claim every start: Size {
    one.has_path(start) == Search { ..one, credentials: others }.has_path(start)
  }

  // Neither has a path that the other lacks.
  paths_carry_over(one, Search { ..one, credentials: others })
  paths_carry_over(Search { ..one, credentials: others }, one)
}

// No path is lost on any day when every credential that was valid still is.
pub proof fn paths_need_only_validity(catalog: Catalog, one: [Credential], other: [Credential]) {
  claim every day: Day {
    if stay_valid(one, other, day) {
      every start: Size {
        if Search { catalog, credentials: one, day }.has_path(start) {
          Search { catalog, credentials: other, day }.has_path(start)
        }
      }
    }
  }
}

// A device that might need a credential still might if more are valid.
pub proof fn needs_carry_over(one: Search, others: [Credential], start: Size, credential: Size) {
  require stay_valid(one.credentials, others, one.day)
  claim if one.might_need(start, credential) {
    Search { ..one, credentials: others }.might_need(start, credential)
  }
}

// `fewer` leaves valid each credential that a device could get to use from `start`.
pub spec fn Search.only_uses(self, fewer: [Credential], start: Size) -> Bool {
  fewer.size == @credentials.size and every at, credential in fewer {
    if Search { ..self, goal: :using(at) }.has_path(start) { is_valid(credential, @day) }
  }
}

proof fn connects_without(
  search: Search,
  fewer: [Credential],
  start: Size,
  steps: [Upgrade],
  at: Size,
) {
  require search.only_uses(fewer, start), search.is_chain(start, steps)
  require search.can_connect(installed(start, steps, steps.size), at)
  claim is_valid(fewer[at], search.day)
}

// A device could get to use each credential on its path, so it needs no others.
pub proof fn unused_credentials_can_go(search: Search, fewer: [Credential], start: Size) {
  require search.only_uses(fewer, start), search.has_path(start)
  claim Search { ..search, credentials: fewer }.has_path(start)

  narrower = Search { ..search, credentials: fewer }
  prove every chain: Chain {
    if search.is_path(start, chain.steps) { narrower.has_path(start) }
  } by {
    prove every i, step in chain.steps { narrower.can_take(step) } by {
      connects_without(search, fewer, start, chain.steps[..i], step.credential)
    }
  }
}
