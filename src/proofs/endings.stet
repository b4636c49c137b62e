// Why the batches at risk only depend on how things stood before the credential ended.
part of endings

pub proof fn none_at_risk_once_ended(
  ending: Ending,
  losses: [Loss],
  batches: [Shipment],
  from: Day,
) {
  require ending.lists_exactly(losses, batches, :at_risk, from)
  require ending.unplanned.get(ending.credential)?.retired_on is some(on) and on <= from
  claim losses.is_empty()
}

pub proof fn same_are_at_risk(
  one: Ending,
  other: Ending,
  losses: [Loss],
  batches: [Shipment],
  from: Day,
) {
  require identical(one.catalog, other.catalog), one.credential == other.credential
  require one.before == other.before, one.unplanned == other.unplanned
  require one.lists_exactly(losses, batches, :at_risk, from)
  claim other.lists_exactly(losses, batches, :at_risk, from)

  prove every batch in batches {
    every day: Day {
      (one.effect_on(day, batch.version) is :at_risk)
        == (other.effect_on(day, batch.version) is :at_risk)
    }
  }

  prove every batch in batches {
    one.ever_has(:at_risk, batch.version, from) == other.ever_has(:at_risk, batch.version, from)
  }
}
