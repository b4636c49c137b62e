// What it does to each batch, on every day to come, if a credential ends early.
part proofs/endings

import ./catalog { Catalog, is_trusted_ahead }
import ./days
import ./fleet { Shipment, all_renewed, with_renewals }
import ./paths { Search }
import ./records { Credential, Day, last_day }

// All of the credentials, before and after the one at this position is retired or revoked.
pub data Ending {
  catalog: read Catalog,
  credential: Size,
  before: [Credential],
  after: [Credential],
  unplanned: [Credential],  // The same as `before`, with every pending plan canceled.
  is_withdrawn: [Bool],
}

// A device is `stranded` if it had a path and now has none. It's `at_risk` if it had none anyway,
// but might need the credential once the plans or the records are mended.
pub type Effect = unharmed | stranded | at_risk

// This goes by the expiries as they are.
pub spec fn Ending.unrenewed_effect(self, day: Day, version: Size) -> Effect {
  before = Search { catalog: @catalog, credentials: @before, day }
  if before.has_path(version) {
    if Search { ..before, credentials: @after }.has_path(version) { :unharmed } else { :stranded }
  } else {
    if Search { ..before, credentials: @unplanned }.might_need(version, @credential) {
      :at_risk
    } else {
      :unharmed
    }
  }
}

pub spec fn Ending.renewed(self) -> Ending {
  Ending {
    ..self,
    before: all_renewed(@before, @is_withdrawn),
    after: all_renewed(@after, @is_withdrawn),
    unplanned: all_renewed(@unplanned, @is_withdrawn),
  }
}

// A supported device that has no path is also at risk if it would be harmed after every renewal.
pub spec fn Ending.effect_in_support(self, day: Day, version: Size) -> Effect {
  has_path = Search { catalog: @catalog, credentials: @before, day }.has_path(version)
  if not has_path and @renewed().unrenewed_effect(day, version) is not :unharmed {
    :at_risk
  } else {
    @unrenewed_effect(day, version)
  }
}

pub spec fn Ending.effect_on(self, day: Day, batch: Shipment) -> Effect {
  if day <= batch.supported_through {
    @effect_in_support(day, batch.version)
  } else {
    @unrenewed_effect(day, batch.version)
  }
}

// The effect on each version, under support and after it, which is the same on all of these days.
pub data EffectPeriod {
  first: Day,
  last: Day,
  in_support: List<Effect>,
  after_support: List<Effect>,
}

pub spec fn Ending.is_told_by(self, period: EffectPeriod) -> Bool {
  period.first <= period.last
    and period.in_support.size == period.after_support.size == @catalog.versions.size
    and every day: Day {
      if period.first <= day <= period.last {
        every version in 0..@catalog.versions.size {
          period.in_support[version] == @effect_in_support(day, version)
            and period.after_support[version] == @unrenewed_effect(day, version)
        }
      }
    }
}

fn Ending.unrenewed_effects(self, day: Day, trusted_ahead: [Bool]) -> List<Effect> {
  proved require @is_trusted_ahead_of(trusted_ahead)
  claim result.size == @catalog.versions.size
  claim every version, effect in result { effect == @unrenewed_effect(day, version) }

  before = Search { catalog: @catalog, credentials: @before, day }
  after = Search { ..before, credentials: @after }
  using = Search { ..before, credentials: @unplanned, goal: :using(@credential) }
  (moves_before, moves_after, moves_to_use) =
    (before.next_moves(), after.next_moves(), using.next_moves())

  is_valid = @unplanned[@credential].is_valid_on(day)
  var effects = List<Effect>()
  for version in 0..@catalog.versions.size {
    if moves_before[version] is not :stranded {
      effects.push(if moves_after[version] is :stranded { :stranded } else { :unharmed })
    } else {
      might_need = moves_to_use[version] is not :stranded
        or (is_valid and trusted_ahead[version] and using.is_online(version))
      effects.push(if might_need { :at_risk } else { :unharmed })
    }
  }

  effects
}

// Returns the last day through which the unrenewed effects are sure to stay as on the first.
fn Ending.holds_through(self, first: Day) -> Day {
  claim first <= result
  claim every day: Day, version: Size {
    if first <= day <= result {
      @unrenewed_effect(day, version) == @unrenewed_effect(first, version)
    }
  }

  before = Search { catalog: @catalog, credentials: @before, day: first }
  after = Search { ..before, credentials: @after }
  using = Search { ..before, credentials: @unplanned, goal: :using(@credential) }
  min(days.holds_through(before), min(days.holds_through(after), days.holds_through(using)))
}

fn are_alike(one: [Credential], other: [Credential], day: Day) -> Bool {
  require one.size == other.size
  claim result == paths.are_alike(one, other, day)

  for at, credential in one {
    if credential.is_valid_on(day) != other[at].is_valid_on(day) { return false }
  }

  true
}

fn Ending.period_from(self, first: Day, renewed: Ending, trusted_ahead: [Bool]) -> EffectPeriod {
  proved require identical(renewed, @renewed()) and @is_trusted_ahead_of(trusted_ahead)
  claim result.first == first and @is_told_by(result)

  unrenewed = @unrenewed_effects(first, trusted_ahead)
  var in_support = copy unrenewed
  proof renewal_only_adds_risk(self)
  proof effects_agree(self, renewed, first)

  // Until a credential expires, this spares half of the searches.
  if not (are_alike(@before, renewed.before, first)
      and are_alike(@after, renewed.after, first)
      and are_alike(@unplanned, renewed.unplanned, first)) {
    if_renewed = renewed.unrenewed_effects(first, trusted_ahead)
    in_support =
      List.filled_by(unrenewed.size, version => with_risk(unrenewed[version], if_renewed[version]))
  }

  last = min(@holds_through(first), renewed.holds_through(first))
  EffectPeriod { first, last, in_support, after_support: unrenewed }
}

table with_risk(unrenewed: Effect, if_renewed: Effect) -> Effect {
  :stranded | _         => :stranded
  :unharmed | :unharmed => :unharmed
  _         | _         => :at_risk
}

// The periods are right, and cover just the days from `from` on.
pub spec fn Ending.is_timeline(self, periods: [EffectPeriod], from: Day) -> Bool {
  (every period in periods { from <= period.first and @is_told_by(period) }) and every day: Day {
    if from <= day {
      any period in periods { period.first <= day <= period.last }
    }
  }
}

pub fn Ending.timeline(self, from: Day) -> List<EffectPeriod> {
  claim @is_timeline(result, from)

  trusted_ahead = @catalog.trusted_ahead(@credential)
  before = with_renewals(@before, @is_withdrawn)
  after = with_renewals(@after, @is_withdrawn)
  unplanned = with_renewals(@unplanned, @is_withdrawn)
  renewed = Ending { ..self, before, after, unplanned }

  var periods = List<EffectPeriod>(), next: Int = from
  while next <= last_day {
    period = @period_from(next, renewed, trusted_ahead)
    next = period.last + 1
    periods.push(period)
  }

  periods
}

// A batch, and a day on which it has no path.
pub data Loss { batch: Shipment, day: Day }

pub fn Loss.is_under_support(self) -> Bool { @day <= @batch.supported_through }

pub spec fn Ending.ever_has(self, effect: Effect, batch: Shipment, from: Day) -> Bool {
  any day: Day { from <= day and @effect_on(day, batch) == effect }
}

// `losses` has just the batches that suffer the effect on some day from `from` on, each once and
// with the first such day.
pub spec fn Ending.lists_exactly(
  self,
  losses: [Loss],
  batches: [Shipment],
  effect: Effect,
  from: Day,
) -> Bool {
  losses.map(loss => loss.batch) == batches.filter(batch => @ever_has(effect, batch, from))
    and (every loss in losses {
      batches.has(loss.batch)
        and from <= loss.day
        and @effect_on(loss.day, loss.batch) == effect
        and every day: Day {
          if from <= day < loss.day { @effect_on(day, loss.batch) != effect }
        }
    })
    and every batch in batches {
      every day: Day {
        if from <= day and @effect_on(day, batch) == effect {
          any loss in losses { loss.batch == batch and loss.day <= day }
        }
      }
    }
}

pub data Impact { stranded: List<Loss>, at_risk: List<Loss> }

pub fn Ending.impact(self, batches: [Shipment], from: Day) -> Impact {
  claim @lists_exactly(result.stranded, batches, :stranded, from)
  claim @lists_exactly(result.at_risk, batches, :at_risk, from)

  // The harm: a unit is counted twice, or not at all.
  claim result.stranded.sum(loss => loss.batch.units)
    == batches.filter(batch => @ever_has(:stranded, batch, from)).sum(batch => batch.units)

  periods = @timeline(from)
  Impact {
    stranded: @losses(periods, from, batches, :stranded),
    at_risk: @losses(periods, from, batches, :at_risk),
  }
}

fn Ending.losses(
  self,
  periods: [EffectPeriod],
  from: Day,
  batches: [Shipment],
  effect: Effect,
) -> List<Loss> {
  proved require @is_timeline(periods, from) and effect is not :unharmed
  claim @lists_exactly(result, batches, effect, from)

  var losses = List<Loss>()
  for batch in batches {
    if @first_day(periods, from, batch, effect) is some(day) { losses.push(Loss { batch, day }) }
  }

  losses
}

// No harm begins within a period, since the end of support only takes some away.
fn EffectPeriod.first_effect(self, batch: Shipment) -> Effect {
  if @first <= batch.supported_through {
    @in_support[batch.version]
  } else {
    @after_support[batch.version]
  }
}

fn Ending.first_day(
  self,
  periods: [EffectPeriod],
  from: Day,
  batch: Shipment,
  effect: Effect,
) -> Day? {
  require batch.version < @catalog.versions.size
  proved require @is_timeline(periods, from) and effect is not :unharmed
  claim (result is not none) == @ever_has(effect, batch, from)
  claim if result is some(first) { from <= first and @effect_on(first, batch) == effect }
  claim every day: Day {
    if from <= day and @effect_on(day, batch) == effect { result is some(first) and first <= day }
  }

  var earliest: Day? = none
  for done, period in periods {
    invariant every i in 0..done {
      if @effect_on(periods[i].first, batch) == effect {
        earliest is some(first) and first <= periods[i].first
      }
    }

    if period.first_effect(batch) == effect {
      earliest = min(earliest else period.first, period.first)
    }
  }

  earliest
}

// A batch that needs the credential on this day of its support.
pub data Need { batch: Shipment, through: Day }

// `need` has the last day from `from` on when a supported batch is harmed, if there's such a day.
pub spec fn Ending.is_last_need(self, need: Need?, batches: [Shipment], from: Day) -> Bool {
  (if need is some(last) { @is_real_need(last, batches, from) }) and every batch in batches {
    every day: Day {
      if from <= day <= batch.supported_through and @effect_on(day, batch) is not :unharmed {
        need is some(last) and day <= last.through
      }
    }
  }
}

spec fn Ending.is_real_need(self, need: Need, batches: [Shipment], from: Day) -> Bool {
  batches.has(need.batch)
    and from <= need.through <= need.batch.supported_through
    and @effect_on(need.through, need.batch) is not :unharmed
}

pub fn Ending.last_need(self, batches: [Shipment], from: Day) -> Need? {
  require every batch in batches { batch.version < @catalog.versions.size }
  claim @is_last_need(result, batches, from)

  periods = @timeline(from).filter(period => period.in_support.any(it => it is not :unharmed))

  var latest: Need? = none
  for done, batch in batches {
    invariant @is_last_need(latest, batches[..done], from)

    if latest is some(last) and batch.supported_through <= last.through { continue }
    for seen, period in periods {
      invariant if latest is some(last) { @is_real_need(last, batches[..done + 1], from) }
      invariant every i in 0..done {
        every day: Day {
          if from <= day <= batches[i].supported_through
              and @effect_on(day, batches[i]) is not :unharmed {
            latest is some(last) and day <= last.through
          }
        }
      }

      invariant every i in 0..seen {
        if periods[i].first <= batch.supported_through
            and periods[i].in_support[batch.version] is not :unharmed {
          latest is some(last) and min(periods[i].last, batch.supported_through) <= last.through
        }
      }

      through = min(period.last, batch.supported_through)
      if through < period.first or period.in_support[batch.version] is :unharmed { continue }
      if latest is some(last) and through <= last.through { continue }
      latest = Need { batch, through }
    }
  }

  latest
}
