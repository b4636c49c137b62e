// Why deciding a rescue on a few days, from the last one back, is right for every day.
part of rescue

import ../fleet { Shipment }

// Each of `best` is the credential as it is, or as it would be if it never ended.
spec fn extends(best: [Credential], credentials: [Credential]) -> Bool {
  best.size == credentials.size
    and every at, it in credentials { best[at] == it or best[at] == unending(it) }
}

spec fn are_ends(ends: [Day?], count: Size, batches: [Shipment]) -> Bool {
  ends.size == count
    and (every batch in batches { is_kept(ends, batch.version, batch.supported_through) })
    and every version, end in ends {
      if end is some(last) {
        any batch in batches { batch.version == version and batch.supported_through == last }
      }
    }
}

spec fn are_served(fleet: Fleet, best: [Credential], day: Day, versions: [Size]) -> Bool {
  could = Search { catalog: fleet.catalog, credentials: best, day }
  (every batch in fleet.batches {
    if day <= batch.supported_through and could.has_path(batch.version) {
      versions.has(batch.version)
    }
  })
    and every version in versions {
      could.has_path(version) and any batch in fleet.batches {
        batch.version == version and day <= batch.supported_through
      }
    }
}

// The day `last` asks for all that `day` does.
spec fn decides(fleet: Fleet, best: [Credential], last: Day, day: Day) -> Bool {
  day <= last and days.is_alike(fleet.catalog, best, day, last) and every batch in fleet.batches {
    if day <= batch.supported_through {
      any other in fleet.batches {
        other.version == batch.version and last <= other.supported_through
      }
    }
  }
}

// The credentials, with those that are kept on that day as they are in `best`.
spec fn kept_on(fleet: Fleet, best: [Credential], through: [Day?], day: Day) -> [Credential] {
  range_list(0, min(best.size, fleet.credentials.size))
    .map(at => if is_kept(through, at, day) { best[at] } else { fleet.credentials[at] })
}

spec fn is_needed(fleet: Fleet, best: [Credential], through: [Day?], at: Size, day: Day) -> Bool {
  at < through.size
    and not is_enough(fleet, best, kept_on(fleet, best, through.with_item_at(at, none), day), day)
}

spec fn are_needed(fleet: Fleet, best: [Credential], through: [Day?]) -> Bool {
  every at, it in through {
    if it is some(day) { is_needed(fleet, best, through, at, day) }
  }
}

proof fn more_is_enough(
  fleet: Fleet,
  best: [Credential],
  fewer: [Credential],
  more: [Credential],
  day: Day,
) {
  require paths.stay_valid(fewer, more, day)
  claim if is_enough(fleet, best, fewer, day) { is_enough(fleet, best, more, day) }

  paths.paths_need_only_validity(fleet.catalog, fewer, more)
}

proof fn enough_earlier(fleet: Fleet, best: [Credential], through: [Day?], day: Day, last: Day) {
  require extends(best, fleet.credentials), decides(fleet, best, last, day)
  require is_enough(fleet, best, kept_on(fleet, best, through, last), last)
  claim is_enough(fleet, best, kept_on(fleet, best, through, day), day)

  could = Search { catalog: fleet.catalog, credentials: best, day }
  paths.paths_carry_over(could, Search { ..could, day: last })
  paths.paths_carry_over(
    Search { ..could, credentials: kept_on(fleet, best, through, last), day: last },
    Search { ..could, credentials: kept_on(fleet, best, through, day) },
  )
}

proof fn rescue_is_best(fleet: Fleet, best: [Credential], rescue: Rescue, today: Day) {
  require best.size == fleet.credentials.size == fleet.is_withdrawn.size
  require every at, it in fleet.credentials {
    best[at] == if fleet.is_withdrawn[at] { it } else { unending(it) }
  }

  require rescue.is_followed(fleet.credentials), are_needed(fleet, best, rescue.through)
  require every at, it in rescue.through {
    if it is some(day) { today <= day and not fleet.is_withdrawn[at] }
  }

  require every day: Day {
    if today <= day {
      is_enough(fleet, best, kept_on(fleet, best, rescue.through, day), day)
    }
  }

  claim every remedy: Remedy, day: Day {
    if today <= day and remedy.is_possible(fleet) {
      is_enough(fleet, remedy.credentials, rescue.credentials, day)
    }
  } by {
    paths.paths_need_only_validity(fleet.catalog, remedy.credentials, best)
    more_is_enough(fleet, best, kept_on(fleet, best, rescue.through, day), rescue.credentials, day)
  }

  claim every at, it in rescue.through {
    if it is some(day) {
      not is_enough(
        fleet,
        rescue.credentials,
        rescue.credentials.with_item_at(at, fleet.credentials[at]),
        day,
      )
    }
  } by {
    if it is some(day) {
      without = rescue.credentials.with_item_at(at, fleet.credentials[at])
      more_is_enough(
        fleet,
        best,
        kept_on(fleet, best, rescue.through, day),
        rescue.credentials,
        day,
      )
      more_is_enough(
        fleet,
        best,
        without,
        kept_on(fleet, best, rescue.through.with_item_at(at, none), day),
        day,
      )
    }
  }
}
