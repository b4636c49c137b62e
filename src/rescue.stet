// Works out which credentials have to stay valid for longer, and until when, to win back every lost
// day that can be won back.
part proofs/rescue

import ./days
import ./fleet { Fleet }
import ./paths { Move, Search, is_valid }
import ./planning
import ./records { Credential, Day, last_day }

// The day through which each credential has to be kept valid, or none if it can stay as it is, and
// the credentials as they'd then be from today on.
pub data Rescue { through: List<Day?>, credentials: List<Credential> }

// What any renewals and canceled plans could make of the credentials.
pub spec data Remedy { credentials: List<Credential> }

pub spec fn Remedy.is_possible(self, fleet: Fleet) -> Bool {
  @credentials.size == fleet.credentials.size == fleet.is_withdrawn.size
    and every at, was in fleet.credentials {
      now = @credentials[at]
      if fleet.is_withdrawn[at] {
        now == was
      } else {
        now.valid_from == was.valid_from
          and now.revoked_on == was.revoked_on
          and every outage in was.outages { now.outages.has(outage) }
      }
    }
}

// So a retirement that keeps the paths of `planning.at_best` keeps those of any remedy.
pub proof fn no_remedy_beats_best(fleet: Fleet, remedy: Remedy, today: Day) {
  require remedy.is_possible(fleet)
  require every at, it in fleet.credentials {
    fleet.is_withdrawn[at] or not it.is_retired_or_revoked_on(today)
  }

  claim fleet.keeps_paths_of(remedy.credentials, planning.at_best(fleet, today))

  paths.paths_need_only_validity(fleet.catalog, remedy.credentials, planning.at_best(fleet, today))
}

// On that day, each supported batch that would have a path with `best` has one with `credentials`.
pub spec fn is_enough(
  fleet: Fleet,
  best: [Credential],
  credentials: [Credential],
  day: Day,
) -> Bool {
  could = Search { catalog: fleet.catalog, credentials: best, day }
  every batch in fleet.batches {
    if day <= batch.supported_through and could.has_path(batch.version) {
      Search { ..could, credentials }.has_path(batch.version)
    }
  }
}

spec fn unending(credential: Credential) -> Credential {
  Credential { ..credential, expires_on: last_day, retired_on: none }
}

// Each credential is valid when it is now, and through its day, and on no others.
pub spec fn Rescue.is_followed(self, credentials: [Credential]) -> Bool {
  @through.size == @credentials.size == credentials.size and every at, credential in credentials {
    every day: Day {
      is_valid(@credentials[at], day)
        == (is_valid(credential, day)
          or (is_kept(@through, at, day) and is_valid(unending(credential), day)))
    }
  }
}

spec fn is_kept(through: [Day?], at: Int, day: Int) -> Bool {
  through.get(at) is some(some(last)) and day <= last
}

pub fn find(fleet: Fleet, today: Day) -> Rescue {
  require fleet.is_withdrawn.size == fleet.credentials.size
  claim result.is_followed(fleet.credentials)
  claim every at, through in result.through {
    if through is some(day) { today <= day and not fleet.is_withdrawn[at] }
  }

  // The harm: it costs a batch a path, or leaves a day that could have been won back.
  claim fleet.keeps_paths(result.credentials)
  claim every remedy: Remedy, day: Day {
    if today <= day and remedy.is_possible(fleet) {
      is_enough(fleet, remedy.credentials, result.credentials, day)
    }
  }

  // If one credential isn't kept on its last day, some batch loses that day.
  claim every at, through in result.through {
    if through is some(day) {
      not is_enough(
        fleet,
        result.credentials,
        result.credentials.with_item_at(at, fleet.credentials[at]),
        day,
      )
    }
  }

  claim terminates

  // This is the most that could be done.
  best = List.filled_by(fleet.credentials.size, at => if fleet.is_withdrawn[at] {
    fleet.credentials[at]
  } else {
    Credential { ..fleet.credentials[at], expires_on: last_day, retired_on: none }
  })

  through = last_days(fleet, best, today)
  rescue = Rescue { credentials: follow(fleet.credentials, through), through }
  proof rescue_is_best(fleet, best, rescue, today)
  rescue
}

// Going back from the last day, a credential is listed on the first day that it's needed, and can
// then be counted on. That takes two searches a day, and more only on a day that lists one.
fn last_days(fleet: Fleet, best: [Credential], today: Day) -> List<Day?> {
  proved require extends(best, fleet.credentials)
  claim result.size == best.size and are_needed(fleet, best, result)
  claim every through in result {
    if through is some(day) { today <= day }
  }

  claim every day: Day {
    if today <= day {
      is_enough(fleet, best, kept_on(fleet, best, result, day), day)
    }
  }

  ends = ends_of_support(fleet)
  deciding = deciding_days(fleet, best, ends, today)
  var through: List<Day?> = List.filled(best.size, none), kept = copy fleet.credentials
  for left, day in reverse deciding {
    // The later days are won, and listing a credential through this one changes nothing on them.
    invariant every i in left..deciding.size {
      is_enough(fleet, best, kept_on(fleet, best, through, deciding[i]), deciding[i])
    }

    invariant every it in through {
      if it is some(last) { left < deciding.size and deciding[left] <= last }
    }

    wanted = served_versions(Search { catalog: fleet.catalog, credentials: best, day }, ends)
    prove kept == kept_on(fleet, best, through, day)
    if serves_all(fleet, kept, day, wanted) { continue }

    spec before = through
    kept = list_needed(fleet, best, day, wanted, edit through)
    prove every i in left + 1..deciding.size {
      kept_on(fleet, best, through, deciding[i]) == kept_on(fleet, best, before, deciding[i])
    }
  }

  prove every day: Day {
    if today <= day {
      is_enough(fleet, best, kept_on(fleet, best, through, day), day)
    }
  } by {
    prove every last in deciding {
      if decides(fleet, best, last, day) {
        is_enough(fleet, best, kept_on(fleet, best, through, day), day)
      }
    } by {
      enough_earlier(fleet, best, through, day, last)
    }
  }

  through
}

// Tries the day without each credential that isn't listed yet, oldest first, and lists those that
// it can't do without. Returns the credentials, with the listed ones as they are in `best`.
fn list_needed(
  fleet: Fleet,
  best: [Credential],
  day: Day,
  wanted: [Size],
  edit through: List<Day?>,
) -> List<Credential> {
  proved require extends(best, fleet.credentials) and through.size == best.size
  proved require are_served(fleet, best, day, wanted) and are_needed(fleet, best, through)
  proved require every it in through {
    if it is some(last) { day < last }
  }

  claim through.size == best.size
    and every at, was in old through { through[at] == was or (was is none and through[at] == day) }

  claim result == kept_on(fleet, best, through, day) and is_enough(fleet, best, result, day)
  claim are_needed(fleet, best, through)

  positions = List.filled_by(best.size, at => Size(at))
  oldest_first = positions.sorted_by(at => (best[at].valid_from, at))  // Positions go by name.

  var kept = copy best
  for done, at in oldest_first {
    invariant through.size == kept.size == best.size
      and every i, was in old through { through[i] == was or (was is none and through[i] == day) }

    invariant every i, other in oldest_first {
      kept[other]
        == if i < done and through[other] is none { fleet.credentials[other] } else { best[other] }
    }

    // What's kept only shrinks, so a credential that was needed when it was tried still is.
    invariant is_enough(fleet, best, kept, day)
    invariant every i, it in through {
      if it == day {
        not is_enough(fleet, best, kept.with_item_at(i, fleet.credentials[i]), day)
      }
    }

    if through[at] is not none { continue }
    spec before = kept
    kept[at] = fleet.credentials[at]
    prove every i, it in through {
      if it == day {
        not is_enough(fleet, best, kept.with_item_at(i, fleet.credentials[i]), day)
      }
    } by {
      more_is_enough(
        fleet,
        best,
        kept.with_item_at(i, fleet.credentials[i]),
        before.with_item_at(i, fleet.credentials[i]),
        day,
      )
    }

    if serves_all(fleet, kept, day, wanted) { continue }
    kept[at] = best[at]
    through[at] = day
    prove kept == before
  }

  prove kept == kept_on(fleet, best, through, day)
  prove every i, it in through {
    if it is some(last) {
      kept_on(fleet, best, through.with_item_at(i, none), last)
        == if last == day {
          kept.with_item_at(i, fleet.credentials[i])
        } else {
          kept_on(fleet, best, (old through).with_item_at(i, none), last)
        }
    }
  }

  kept
}

// Returns the last day on which each version has a batch under support.
fn ends_of_support(fleet: Fleet) -> List<Day?> {
  claim are_ends(result, fleet.catalog.versions.size, fleet.batches)

  var ends: List<Day?> = List.filled(fleet.catalog.versions.size, none)
  for batch in fleet.batches {
    through = batch.supported_through
    ends[batch.version] = max(ends[batch.version] else through, through)
  }

  ends
}

// Returns, in order, the last day of each run in which nothing changes for the best credentials and
// no version's support ends. Others only end sooner, so if they're enough on that day, they're
// enough for the whole run.
fn deciding_days(fleet: Fleet, best: [Credential], ends: [Day?], today: Day) -> List<Day> {
  proved require are_ends(ends, fleet.catalog.versions.size, fleet.batches)
  claim every j, day in result {
    today <= day and every i in 0..j { result[i] < day }
  }

  claim every day: Day {
    if today <= day {
      any last in result { decides(fleet, best, last, day) }
    }
  }

  var found = List<Day>(), next: Int = today
  while next <= last_day {
    invariant today <= next and every j, day in found {
      today <= day < next and every i in 0..j { found[i] < day }
    }

    invariant every day: Day {
      if today <= day < next {
        any last in found { decides(fleet, best, last, day) }
      }
    }

    var last = days.holds_through(Search { catalog: fleet.catalog, credentials: best, day: next })
    spec alike = last
    for done, end in ends {
      invariant next <= last <= alike
      invariant every version in 0..done {
        if is_kept(ends, version, next) { is_kept(ends, version, last) }
      }

      if end is some(through) and next <= through < last { last = through }
    }

    found.push(last)
    next = last + 1
  }

  found
}

// The versions that have a supported batch on the search's day, and a path.
fn served_versions(search: Search, ends: [Day?]) -> List<Size> {
  claim every version: Size {
    result.has(version)
      == (version < search.catalog.versions.size
        and is_kept(ends, version, search.day)
        and search.has_path(version))
  }

  var versions = List<Size>()
  for version, move in search.next_moves() {
    is_supported = ends[version] is some(through) and search.day <= through
    if is_supported and move is not :stranded { versions.push(version) }
  }

  versions
}

fn serves_all(fleet: Fleet, credentials: [Credential], day: Day, versions: [Size]) -> Bool {
  claim result == every version in versions {
    Search { catalog: fleet.catalog, credentials, day }.has_path(version)
  }

  moves = Search { catalog: fleet.catalog, credentials, day }.next_moves()
  versions.all(version => moves[version] is not :stranded)
}

fn follow(credentials: [Credential], through: List<Day?>) -> List<Credential> {
  require through.size == credentials.size
  claim Rescue { through, credentials: result }.is_followed(credentials)

  List.filled_by(credentials.size, at => {
    credential = credentials[at]
    end = (through[at] else return credential) + 1
    Credential {
      ..credential,
      expires_on: max(credential.expires_on, end),
      retired_on: credential.retired_on.map(on => max(on, end)),
    }
  })
}

// Returns, for each credential, the units of the batches that would lose a day if it alone weren't
// rescued.
pub fn Rescue.units_at_stake(self, fleet: Fleet, today: Day) -> List<Int> {
  unhit: List<Day?> = List.filled(fleet.catalog.versions.size, none)
  var first_lost = List.filled(fleet.credentials.size, unhit), next: Int = today
  while next <= last_day {
    rescued = Search { catalog: fleet.catalog, credentials: @credentials, day: next }
    (moves, last) = (rescued.next_moves(), days.holds_through(rescued))
    for at, credential in fleet.credentials {
      day = max(next, credential.ends_on())
      if last < day or not @credentials[at].is_valid_on(day) { continue }
      edit lost = first_lost[at]
      if not may_hit_more(moves, at, lost) { continue }

      var others = copy @credentials
      others[at] = credential
      for version, move in Search { ..rescued, credentials: others, day }.next_moves() {
        if move is :stranded and moves[version] is not :stranded and lost[version] is none {
          lost[version] = day
        }
      }
    }

    next = last + 1
  }

  first_lost.map(lost => fleet.batches.sum(batch => {
    is_hit = lost[batch.version] is some(day) and day <= batch.supported_through
    if is_hit { Int(batch.units) } else { 0 }
  }))
}

// This spares most searches. If the versions that haven't lost a day yet only move among
// themselves, and never under this credential, then none of their paths depends on it.
fn may_hit_more(moves: [Move], credential: Size, lost: [Day?]) -> Bool {
  for version, move in moves {
    if lost[version] is not none { continue }
    match move {
      :stranded => {}
      :connect(used) => if used == credential { return true }
      :take_step(step, _) => if step.credential == credential or lost[step.to] is not none {
        return true
      }
    }
  }

  false
}
