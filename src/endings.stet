// What it does to each batch, on every day to come, if a credential ends early.
part proofs/endings

import ./catalog { Catalog, is_trusted_ahead }
import ./days
import ./fleet { Shipment }
import ./paths { Search }
import ./records { Credential, Day, last_day }

// All of the credentials, before and after the one at this position is retired or revoked.
pub data Ending {
  catalog: read Catalog,
  credential: Size,
  before: [Credential],
  after: [Credential],
  unplanned: [Credential],  // The same as `before`, with every pending plan canceled.
}

// A device is `stranded` if it had a path and now has none. It's `at_risk` if it had none anyway,
// but might need the credential once the plans or the records are mended.
pub type Effect = unharmed | stranded | at_risk

pub spec fn Ending.effect_on(self, day: Day, version: Size) -> Effect {
  before = Search { catalog: @catalog, credentials: @before, day }
  if before.has_path(version) {
    if Search { ..before, credentials: @after }.has_path(version) { :unharmed } else { :stranded }
  } else {
    if Search { ..before, credentials: @unplanned }.might_need(version, @credential) {
      :at_risk
    } else {
      :unharmed
    }
  }
}

// The effect on each version, which is the same on all of these days.
pub data Period { first: Day, last: Day, effects: List<Effect> }

pub spec fn Ending.is_told_by(self, period: Period) -> Bool {
  period.first <= period.last and period.effects.size == @catalog.versions.size and every day: Day {
    if period.first <= day <= period.last {
      every version in 0..period.effects.size {
        period.effects[version] == @effect_on(day, version)
      }
    }
  }
}

fn Ending.period_from(self, first: Day, trusted_ahead: [Bool]) -> Period {
  proved require trusted_ahead.size == @catalog.versions.size
  proved require every at, version in @catalog.versions {
    trusted_ahead[at] == is_trusted_ahead(@catalog.versions, version, @credential)
  }

  claim result.first == first and @is_told_by(result)

  before = Search { catalog: @catalog, credentials: @before, day: first }
  after = Search { ..before, credentials: @after }
  using = Search { ..before, credentials: @unplanned, goal: :using(@credential) }
  (moves_before, moves_after, moves_to_use) =
    (before.next_moves(), after.next_moves(), using.next_moves())

  is_valid = @unplanned[@credential].is_valid_on(first)
  var effects = List<Effect>()
  for version in 0..@catalog.versions.size {
    invariant effects.size == version
    invariant every v in 0..version { effects[v] == @effect_on(first, v) }

    if moves_before[version] is not :stranded {
      effects.push(if moves_after[version] is :stranded { :stranded } else { :unharmed })
    } else {
      might_need = moves_to_use[version] is not :stranded
        or (is_valid and trusted_ahead[version] and using.is_online(version))
      effects.push(if might_need { :at_risk } else { :unharmed })
    }
  }

  last = min(days.holds_through(before), min(days.holds_through(after), days.holds_through(using)))
  Period { first, last, effects }
}

// The periods are right, and cover just the days from `from` on.
pub spec fn Ending.is_timeline(self, periods: [Period], from: Day) -> Bool {
  (every period in periods { from <= period.first and @is_told_by(period) }) and every day: Day {
    if from <= day {
      any period in periods { period.first <= day <= period.last }
    }
  }
}

pub fn Ending.timeline(self, from: Day) -> List<Period> {
  claim @is_timeline(result, from)

  trusted_ahead = @catalog.trusted_ahead(@credential)
  var periods = List<Period>(), next: Int = from
  while next <= last_day {
    period = @period_from(next, trusted_ahead)
    next = period.last + 1
    periods.push(period)
  }

  periods
}

// A batch, and a day on which it has no path.
pub data Loss { batch: Shipment, day: Day }

pub fn Loss.is_under_support(self) -> Bool { @day <= @batch.supported_through }

pub spec fn Ending.ever_has(self, effect: Effect, version: Size, from: Day) -> Bool {
  any day: Day { from <= day and @effect_on(day, version) == effect }
}

// `losses` has just the batches that suffer the effect on some day from `from` on, each once and
// with the first such day.
pub spec fn Ending.lists_exactly(
  self,
  losses: [Loss],
  batches: [Shipment],
  effect: Effect,
  from: Day,
) -> Bool {
  losses.map(loss => loss.batch) == batches.filter(batch => @ever_has(effect, batch.version, from))
    and (every loss in losses {
      batches.has(loss.batch)
        and from <= loss.day
        and @effect_on(loss.day, loss.batch.version) == effect
        and every day: Day {
          if from <= day < loss.day { @effect_on(day, loss.batch.version) != effect }
        }
    })
    and every batch in batches {
      every day: Day {
        if from <= day and @effect_on(day, batch.version) == effect {
          any loss in losses { loss.batch == batch and loss.day <= day }
        }
      }
    }
}

pub data Impact { stranded: List<Loss>, at_risk: List<Loss> }

pub fn Ending.impact(self, batches: [Shipment], from: Day) -> Impact {
  claim @lists_exactly(result.stranded, batches, :stranded, from)
  claim @lists_exactly(result.at_risk, batches, :at_risk, from)

  // The harm: a unit is counted twice, or not at all.
  claim result.stranded.sum(loss => loss.batch.units)
    == batches.filter(batch => @ever_has(:stranded, batch.version, from)).sum(batch => batch.units)

  periods = @timeline(from)
  Impact {
    stranded: @losses(periods, from, batches, :stranded),
    at_risk: @losses(periods, from, batches, :at_risk),
  }
}

fn Ending.losses(
  self,
  periods: [Period],
  from: Day,
  batches: [Shipment],
  effect: Effect,
) -> List<Loss> {
  proved require @is_timeline(periods, from)
  claim @lists_exactly(result, batches, effect, from)

  var losses = List<Loss>()
  for batch in batches {
    if @first_day(periods, from, batch.version, effect) is some(day) {
      losses.push(Loss { batch, day })
    }
  }

  losses
}

fn Ending.first_day(self, periods: [Period], from: Day, version: Size, effect: Effect) -> Day? {
  require version < @catalog.versions.size
  proved require @is_timeline(periods, from)
  claim (result is not none) == @ever_has(effect, version, from)
  claim if result is some(first) { from <= first and @effect_on(first, version) == effect }
  claim every day: Day {
    if from <= day and @effect_on(day, version) == effect { result is some(first) and first <= day }
  }

  var earliest: Day? = none
  for done, period in periods {
    invariant every i in 0..done {
      if periods[i].effects[version] == effect {
        earliest is some(first) and first <= periods[i].first
      }
    }

    if period.effects[version] == effect {
      earliest = min(earliest else period.first, period.first)
    }
  }

  earliest
}

// A batch that needs the credential on this day of its support.
pub data Need { batch: Shipment, through: Day }

// `need` has the last day from `from` on when a supported batch is harmed, if there's such a day.
pub spec fn Ending.is_last_need(self, need: Need?, batches: [Shipment], from: Day) -> Bool {
  (if need is some(last) { @is_real_need(last, batches, from) }) and every batch in batches {
    every day: Day {
      if from <= day <= batch.supported_through
          and @effect_on(day, batch.version) is not :unharmed {
        need is some(last) and day <= last.through
      }
    }
  }
}

spec fn Ending.is_real_need(self, need: Need, batches: [Shipment], from: Day) -> Bool {
  batches.has(need.batch)
    and from <= need.through <= need.batch.supported_through
    and @effect_on(need.through, need.batch.version) is not :unharmed
}

pub fn Ending.last_need(self, batches: [Shipment], from: Day) -> Need? {
  claim @is_last_need(result, batches, from)

  periods = @timeline(from)
  var latest: Need? = none
  for done, batch in batches {
    invariant @is_last_need(latest, batches[..done], from)

    for seen, period in periods {
      invariant if latest is some(last) { @is_real_need(last, batches[..done + 1], from) }
      invariant every i in 0..done {
        every day: Day {
          if from <= day <= batches[i].supported_through
              and @effect_on(day, batches[i].version) is not :unharmed {
            latest is some(last) and day <= last.through
          }
        }
      }

      invariant every i in 0..seen {
        if periods[i].first <= batch.supported_through
            and periods[i].effects[batch.version] is not :unharmed {
          latest is some(last) and min(periods[i].last, batch.supported_through) <= last.through
        }
      }

      through = min(period.last, batch.supported_through)
      if through < period.first or period.effects[batch.version] is :unharmed { continue }
      if latest is some(last) and through <= last.through { continue }
      latest = Need { batch, through }
    }
  }

  latest
}
