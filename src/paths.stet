// Finds the chain of upgrades that takes a device to current firmware on a given day.
part proofs/paths

import ./catalog { Catalog, Upgrade, is_latest_release, is_trusted_ahead }
import ./records { Credential, Day }

// Where a device is trying to get to: current firmware that can still connect, or any firmware that
// can connect under the credential at this position, or under one of these.
pub type Goal = current | using(Size) | using_any([Size])

pub data Search {
  catalog: read Catalog,
  credentials: [Credential],
  day: Day,
  goal: Goal = :current,
}

// What a path is. These definitions are only for claims, and the search doesn't call them.

pub spec fn is_valid(credential: Credential, day: Int) -> Bool {
  credential.valid_from <= day
    and day < credential.expires_on
    and not (credential.retired_on is some(retired) and retired <= day)
    and not (credential.revoked_on is some(revoked) and revoked <= day)
    and every outage in credential.outages { day < outage.from or outage.through < day }
}

// A device can connect under a credential that's valid that day, and that its firmware trusts.
pub spec fn Search.can_connect(self, version: Int, credential: Size) -> Bool {
  0 <= version < @catalog.versions.size
    and @catalog.versions[version].trusts.has(credential)
    and credential < @credentials.size
    and is_valid(@credentials[credential], @day)
}

pub spec fn Search.can_take(self, step: Upgrade) -> Bool {
  @catalog.upgrades.has(step)
    and @can_connect(step.from, step.credential)
    and step.to < @catalog.versions.size
    and @catalog.versions[step.to].released_on <= @day
}

pub spec fn Search.is_end(self, version: Int) -> Bool {
  0 <= version < @catalog.versions.size and match @goal {
    :current => is_latest_release(@catalog.versions, @catalog.versions[version], @day)
      and any credential in 0..@credentials.size { @can_connect(version, credential) }
    :using(credential) => @can_connect(version, credential)
    :using_any(group) => any credential in group { @can_connect(version, credential) }
  }
}

// The version that a device runs once it has taken the first `count` steps.
pub spec fn installed(start: Int, steps: [Upgrade], count: Int) -> Int {
  if 0 < count <= steps.size { steps[count - 1].to } else { start }
}

pub spec fn Search.is_chain(self, start: Int, steps: [Upgrade]) -> Bool {
  every i, step in steps { step.from == installed(start, steps, i) and @can_take(step) }
}

pub spec fn Search.is_path(self, start: Int, steps: [Upgrade]) -> Bool {
  @is_chain(start, steps) and @is_end(installed(start, steps, steps.size))
}

// This lets a claim speak of chains of any length.
pub spec data Chain { steps: List<Upgrade> }

pub spec fn Search.has_path(self, start: Int) -> Bool {
  opaque
  any chain: Chain { @is_path(start, chain.steps) }
}

pub spec fn Search.needs_at_least(self, start: Int, count: Int) -> Bool {
  every chain: Chain {
    if @is_path(start, chain.steps) { count <= chain.steps.size }
  }
}

// A rescue might depend on the credential. Either the device could get to use it, or it can still
// connect, and so could be given an upgrade to firmware that trusts it.
pub spec fn Search.might_need(self, start: Size, credential: Size) -> Bool {
  Search { ..self, goal: :using(credential) }.has_path(start)
    or (start < @catalog.versions.size
      and credential < @credentials.size
      and is_valid(@credentials[credential], @day)
      and (any other in 0..@credentials.size { @can_connect(start, other) })
      and is_trusted_ahead(@catalog.versions, @catalog.versions[start], credential))
}

// What a device does next. At the end of its path, it connects under the credential that's given.
pub type Move = stranded | take_step(step: Upgrade, steps_left: ProofOnly<Int>) | connect(Size)

// `valid` says which of the credentials are valid that day, so that a search only asks each once.
spec fn Search.is_told_by(self, valid: [Bool]) -> Bool {
  valid.size == @credentials.size
    and every at, credential in @credentials { valid[at] == is_valid(credential, @day) }
}

fn Search.validity(self) -> List<Bool> {
  claim @is_told_by(result)

  @credentials.map(credential => credential.is_valid_on(@day))
}

fn Search.connects(self, valid: [Bool], version: Size, credential: Size) -> Bool {
  proved require @is_told_by(valid)
  claim result == @can_connect(version, credential)

  valid[credential] and @catalog.versions[version].trusts.has(credential)
}

pub fn Search.is_online(self, version: Size) -> Bool {
  claim result == any credential in 0..@credentials.size { @can_connect(version, credential) }

  @catalog.versions[version].trusts.any(credential => @credentials[credential].is_valid_on(@day))
}

fn Search.final_move(self, valid: [Bool], version: Size) -> Move {
  proved require @is_told_by(valid)
  claim (result is not :stranded) == @is_end(version)
  claim result is not :take_step(_, _)
  claim if result is :connect(credential) { @can_connect(version, credential) }

  match @goal {
    :current => if @catalog.is_current(version, @day) {
      for credential in @catalog.versions[version].trusts {
        if valid[credential] { return :connect(credential) }
      }
    }
    :using(credential) => if @connects(valid, version, credential) { return :connect(credential) }
    :using_any(group) => for credential in group {
      if @connects(valid, version, credential) { return :connect(credential) }
    }
  }

  :stranded
}

// Returns each version's next move. It searches backward from the goal, breadth first, so following
// the moves gives a shortest path.
pub fn Search.next_moves(self) -> List<Move> {
  claim result.size == @catalog.versions.size
  claim every version in 0..result.size { @is_sound(result, version) }
  claim every version in 0..result.size { (result[version] is not :stranded) == @has_path(version) }
  claim every version in 0..result.size { @needs_at_least(version, distance(result[version])) }
  claim terminates

  valid = @validity()
  var moves = List<Move>(), queue = List<Size>()
  for version in 0..@catalog.versions.size {
    invariant moves.size == version
    invariant every v in 0..version { (moves[v] is not :stranded) == @is_end(v) }
    invariant every v in 0..version { moves[v] is not :take_step(_, _) }

    move = @final_move(valid, version)
    moves.push(move)
    if move is not :stranded { queue.push(version) }
  }

  proof every_end_has_path(self)
  var head: Size = 0
  while head < queue.size {
    // Each version in the queue has a path, and those before `head` have had their upgrades tried.
    invariant head <= queue.size and is_queue_of(moves, queue) and @is_found_so_far(moves)

    // Once that's all of them, no path can have been missed.
    invariant every i in 0..head { @is_searched(moves, queue[i]) }
    invariant is_nearest_first(moves, queue, head)
    decreases moves.count(move => move is :stranded) + queue.size - head

    spec work = moves.count(move => move is :stranded) + queue.size
    to = queue[head]
    incoming = @catalog.incoming[to]
    for done, step in incoming {
      invariant head < queue.size and queue[head] == to
      invariant is_queue_of(moves, queue) and @is_found_so_far(moves)
      invariant every i in 0..head { @is_searched(moves, queue[i]) }
      invariant is_nearest_first(moves, queue, head)
      invariant every i in 0..done {
        if @can_take(incoming[i]) { is_tried(moves, incoming[i]) }
      }

      invariant moves.count(move => move is :stranded) + queue.size == work

      if moves[step.from] is not :stranded or @day < @catalog.versions[to].released_on { continue }
      if not @connects(valid, step.from, step.credential) { continue }
      proof step_extends_path(self, step)
      moves[step.from] = :take_step(step, proof_only(distance(moves[to]) + 1))
      queue.push(step.from)
    }

    head += 1
  }

  proof nothing_is_missed(self, moves)
  moves
}

pub data Path { steps: List<Upgrade>, connects_with: Size }

pub fn Search.find_path(self, start: Size) -> Path? {
  require start < @catalog.versions.size
  claim (result is not none) == @has_path(start)
  claim if result is some(path) {
    @is_path(start, path.steps)
      and @can_connect(installed(start, path.steps, path.steps.size), path.connects_with)
  }

  claim if result is some(path) { @needs_at_least(start, path.steps.size) }
  claim terminates

  moves = @next_moves()
  var steps = List<Upgrade>(), version = start
  loop {
    invariant version < moves.size and version == installed(start, steps, steps.size)
    invariant steps.size + distance(moves[version]) == distance(moves[start])
    decreases distance(moves[version])

    match moves[version] {
      :stranded => return none
      :connect(credential) => return Path { steps, connects_with: credential }
      :take_step(step, _) => {
        steps.push(step)
        version = step.to
      }
    }
  }
}
