// Finds the chain of upgrades that takes a device to current firmware on a given day.
part proofs/paths

import ./catalog { Catalog, Upgrade, is_latest_release }
import ./records { Credential }

// What a path is. These definitions are only for claims, and the search doesn't call them.

pub spec fn is_valid(credential: Credential, day: Int) -> Bool {
  credential.valid_from <= day and day < credential.expires_on
}

// A device can connect under a credential that's valid that day, and that its firmware trusts.
pub spec fn can_connect(
  catalog: Catalog,
  credentials: [Credential],
  day: Int,
  version: Int,
  credential: Size,
) -> Bool {
  0 <= version < catalog.versions.size
    and catalog.versions[version].trusts.has(credential)
    and credential < credentials.size
    and is_valid(credentials[credential], day)
}

pub spec fn can_take(catalog: Catalog, credentials: [Credential], day: Int, step: Upgrade) -> Bool {
  catalog.upgrades.has(step)
    and can_connect(catalog, credentials, day, step.from, step.credential)
    and step.to < catalog.versions.size
    and catalog.versions[step.to].released_on <= day
}

// A path ends at current firmware that can still connect.
pub spec fn is_end(catalog: Catalog, credentials: [Credential], day: Int, version: Int) -> Bool {
  0 <= version < catalog.versions.size
    and is_latest_release(catalog.versions, catalog.versions[version], day)
    and any credential in 0..credentials.size {
      can_connect(catalog, credentials, day, version, credential)
    }
}

// The version that a device runs once it has taken the first `count` steps.
pub spec fn installed(start: Int, steps: [Upgrade], count: Int) -> Int {
  if 0 < count <= steps.size { steps[count - 1].to } else { start }
}

pub spec fn is_chain(
  catalog: Catalog,
  credentials: [Credential],
  day: Int,
  start: Int,
  steps: [Upgrade],
) -> Bool {
  every i, step in steps {
    step.from == installed(start, steps, i) and can_take(catalog, credentials, day, step)
  }
}

pub spec data Chain { steps: List<Upgrade> }

pub spec fn has_path(catalog: Catalog, credentials: [Credential], day: Int, start: Int) -> Bool {
  opaque
  any chain: Chain {
    is_chain(catalog, credentials, day, start, chain.steps)
      and is_end(catalog, credentials, day, installed(start, chain.steps, chain.steps.size))
  }
}

// What a device does next. At the end of its path, it connects under the credential that's given.
pub type Move = stranded | take_step(Upgrade) | connect(Size)

spec fn is_sound(
  catalog: Catalog,
  credentials: [Credential],
  day: Int,
  moves: [Move],
  version: Int,
) -> Bool {
  0 <= version < moves.size and match moves[version] {
    :stranded => true
    :take_step(step) => step.from == version
      and can_take(catalog, credentials, day, step)
      and step.to < moves.size
      and moves[step.to] is not :stranded
    :connect(credential) => is_end(catalog, credentials, day, version)
      and can_connect(catalog, credentials, day, version, credential)
  }
}

fn connects(
  catalog: Catalog,
  credentials: [Credential],
  day: Int,
  version: Size,
  credential: Size,
) -> Bool {
  require version < catalog.versions.size
  claim result == can_connect(catalog, credentials, day, version, credential)

  credentials.get(credential) is some(it)
    and it.is_valid_on(day)
    and catalog.versions[version].trusts.has(credential)
}

fn final_move(catalog: Catalog, credentials: [Credential], day: Int, version: Size) -> Move {
  require version < catalog.versions.size
  claim (result is not :stranded) == is_end(catalog, credentials, day, version)
  claim result is not :take_step(_)
  claim if result is :connect(credential) {
    can_connect(catalog, credentials, day, version, credential)
  }

  if not catalog.is_current(version, day) { return :stranded }
  for credential in 0..credentials.size {
    invariant every earlier in 0..credential {
      not can_connect(catalog, credentials, day, version, earlier)
    }

    if connects(catalog, credentials, day, version, credential) { return :connect(credential) }
  }

  :stranded
}

// Returns each version's next move. It searches backward from current firmware, breadth first, so
// following the moves gives a shortest path.
pub fn next_moves(catalog: Catalog, credentials: [Credential], day: Int) -> List<Move> {
  claim result.size == catalog.versions.size
  claim every version in 0..result.size { is_sound(catalog, credentials, day, result, version) }
  claim every version in 0..result.size {
    (result[version] is not :stranded) == has_path(catalog, credentials, day, version)
  }

  var moves = List<Move>(), queue = List<Size>()
  for version in 0..catalog.versions.size {
    invariant moves.size == version
    invariant every v in 0..version {
      (moves[v] is not :stranded) == is_end(catalog, credentials, day, v)
    }

    invariant every v in 0..version { is_sound(catalog, credentials, day, moves, v) }
    invariant is_queue_of(moves, queue)

    move = final_move(catalog, credentials, day, version)
    moves.push(move)
    if move is not :stranded { queue.push(version) }
  }

  proof every_end_has_path(catalog, credentials, day)
  var head: Size = 0
  while head < queue.size {
    invariant head <= queue.size and is_queue_of(moves, queue)
    invariant is_found_so_far(catalog, credentials, day, moves)
    invariant every i in 0..head { is_searched(catalog, credentials, day, moves, queue[i]) }

    to = queue[head]
    for done, step in catalog.incoming[to] {
      invariant head < queue.size and queue[head] == to and is_queue_of(moves, queue)
      invariant is_found_so_far(catalog, credentials, day, moves)
      invariant every i in 0..head { is_searched(catalog, credentials, day, moves, queue[i]) }
      invariant every i in 0..done {
        if can_take(catalog, credentials, day, catalog.incoming[to][i]) {
          moves[catalog.incoming[to][i].from] is not :stranded
        }
      }

      if moves[step.from] is not :stranded or day < catalog.versions[to].released_on { continue }
      if not connects(catalog, credentials, day, step.from, step.credential) { continue }
      proof step_extends_path(catalog, credentials, day, step)
      moves[step.from] = :take_step(step)
      queue.push(step.from)
    }

    head += 1
  }

  proof nothing_is_missed(catalog, credentials, day, moves)
  moves
}

pub data Path { steps: List<Upgrade>, connects_with: Size }

pub fn find_path(catalog: Catalog, credentials: [Credential], day: Int, start: Size) -> Path? {
  require start < catalog.versions.size
  claim (result is not none) == has_path(catalog, credentials, day, start)
  claim if result is some(path) {
    last = installed(start, path.steps, path.steps.size)
    is_chain(catalog, credentials, day, start, path.steps)
      and is_end(catalog, credentials, day, last)
      and can_connect(catalog, credentials, day, last, path.connects_with)
  }

  moves = next_moves(catalog, credentials, day)
  var steps = List<Upgrade>(), version = start
  loop {
    invariant version < moves.size and version == installed(start, steps, steps.size)
    invariant is_chain(catalog, credentials, day, start, steps)
    invariant (moves[version] is :stranded) == (moves[start] is :stranded)

    prove is_sound(catalog, credentials, day, moves, version)
    match moves[version] {
      :stranded => return none
      :connect(credential) => return Path { steps, connects_with: credential }
      :take_step(step) => {
        steps.push(step)
        version = step.to
      }
    }
  }
}
