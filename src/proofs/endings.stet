// Why the effects only depend on which credentials are valid, and what a renewal does to them.
part of endings

import ../paths { stay_valid }

spec fn Ending.is_trusted_ahead_of(self, trusted_ahead: [Bool]) -> Bool {
  trusted_ahead.size == @catalog.versions.size and every at, version in @catalog.versions {
    trusted_ahead[at] == is_trusted_ahead(@catalog.versions, version, @credential)
  }
}

pub spec fn Ending.is_like(self, other: Ending, day: Day) -> Bool {
  identical(@catalog, other.catalog)
    and @credential == other.credential
    and paths.are_alike(@before, other.before, day)
    and paths.are_alike(@after, other.after, day)
    and paths.are_alike(@unplanned, other.unplanned, day)
}

pub proof fn effects_agree(one: Ending, other: Ending, day: Day) {
  claim if one.is_like(other, day) {
    every version: Size {
      one.unrenewed_effect(day, version) == other.unrenewed_effect(day, version)
    }
  }

  if one.is_like(other, day) {
    before = Search { catalog: one.catalog, credentials: one.before, day }
    after = Search { ..before, credentials: one.after }
    using = Search { ..before, credentials: one.unplanned, goal: :using(one.credential) }
    paths.same_paths(before, other.before)
    paths.same_paths(after, other.after)
    paths.same_paths(using, other.unplanned)
  }
}

// A device that keeps its path would keep it after every renewal too.
pub proof fn renewal_only_adds_risk(ending: Ending) {
  claim every day: Day, version: Size {
    ending.effect_in_support(day, version)
      == if ending.unrenewed_effect(day, version) is :unharmed
          and ending.renewed().unrenewed_effect(day, version) is not :unharmed {
            :at_risk
          } else {
            ending.unrenewed_effect(day, version)
          }
  }

  paths.paths_need_only_validity(ending.catalog, ending.before, ending.renewed().before)
  paths.paths_need_only_validity(ending.catalog, ending.after, ending.renewed().after)
}

// Both have the same effects on that day.
pub proof fn all_effects_agree(one: Ending, other: Ending, day: Day) {
  require one.is_like(other, day), one.renewed().is_like(other.renewed(), day)
  claim every batch: Shipment { one.effect_on(day, batch) == other.effect_on(day, batch) }

  effects_agree(one, other, day)
  effects_agree(one.renewed(), other.renewed(), day)
  renewal_only_adds_risk(one)
  renewal_only_adds_risk(other)
}

pub proof fn none_at_risk_once_ended(
  ending: Ending,
  losses: [Loss],
  batches: [Shipment],
  from: Day,
) {
  require ending.lists_exactly(losses, batches, :at_risk, from)
  require ending.unplanned.get(ending.credential)?.retired_on is some(on) and on <= from
  require every day: Day {
    if from <= day {
      stay_valid(ending.renewed().before, ending.renewed().after, day)
    }
  }

  claim losses.is_empty()

  paths.paths_need_only_validity(ending.catalog, ending.renewed().before, ending.renewed().after)
}

pub proof fn same_are_at_risk(
  one: Ending,
  other: Ending,
  losses: [Loss],
  batches: [Shipment],
  from: Day,
) {
  require every day: Day {
    if from <= day {
      one.is_like(other, day) and one.renewed().is_like(other.renewed(), day)
    }
  }

  require one.lists_exactly(losses, batches, :at_risk, from)
  claim other.lists_exactly(losses, batches, :at_risk, from)

  prove every day: Day {
    if from <= day {
      every batch in batches { one.effect_on(day, batch) == other.effect_on(day, batch) }
    }
  } by {
    if from <= day { all_effects_agree(one, other, day) }
  }

  prove every batch in batches {
    one.ever_has(:at_risk, batch, from) == other.ever_has(:at_risk, batch, from)
  }
}
