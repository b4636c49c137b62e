// Decides whether a credential may be retired.
import ./endings { Ending, Impact, Need }
import ./fleet { Fleet }
import ./paths
import ./records { Credential, Day }

// Returns the credentials with one's retirement moved to another day, or lifted.
pub fn with_retirement(credentials: [Credential], at: Size, on: Day?) -> List<Credential> {
  claim result == credentials.with_item_at(at, Credential { ..credentials[at], retired_on: on })

  var changed = copy credentials
  changed[at].retired_on = on
  changed
}

pub data Verdict { is_allowed: Bool, impact: Impact }

// Tests a retirement on the day `on`, in place of any that's planned for the same credential.
pub fn judge(fleet: Fleet, at: Size, on: Day) -> Verdict {
  spec ending = Ending {
    catalog: fleet.catalog,
    credential: at,
    before: with_retirement(fleet.credentials, at, none),
    after: with_retirement(fleet.credentials, at, on),
  }

  claim ending.lists_exactly(result.impact.stranded, fleet.batches, :stranded, on)
  claim ending.lists_exactly(result.impact.at_risk, fleet.batches, :at_risk, on)
  claim result.is_allowed == every batch in fleet.batches {
    every day: Day {
      if on <= day <= batch.supported_through { ending.effect_on(day, batch.version) is :unharmed }
    }
  }

  // The harm: no batch loses a path that it has now, on any day of its support.
  claim if result.is_allowed {
    fleet.keeps_paths(with_retirement(fleet.credentials, at, on))
  }

  before = with_retirement(fleet.credentials, at, none)
  after = with_retirement(fleet.credentials, at, on)
  impact =
    Ending { catalog: fleet.catalog, credential: at, before, after }.impact(fleet.batches, on)
  is_refused = impact.stranded.any(loss => loss.is_under_support())
    or impact.at_risk.any(loss => loss.is_under_support())

  proof paths.paths_need_only_validity(fleet.catalog, fleet.credentials, before)
  proof paths.paths_need_only_validity(fleet.catalog, before, after)
  Verdict { is_allowed: not is_refused, impact }
}

// Returns the last day on which a supported batch needs the credential, leaving aside its own plan.
pub fn last_need(fleet: Fleet, at: Size, today: Day) -> Need? {
  spec ending = Ending {
    catalog: fleet.catalog,
    credential: at,
    before: with_retirement(fleet.credentials, at, none),
    after: with_retirement(fleet.credentials, at, today),
  }

  claim ending.is_last_need(result, fleet.batches, today)
  claim fleet.keeps_paths(with_retirement(fleet.credentials, at, first_free_day(result, today)))

  before = with_retirement(fleet.credentials, at, none)
  after = with_retirement(fleet.credentials, at, today)
  need =
    Ending { catalog: fleet.catalog, credential: at, before, after }.last_need(fleet.batches, today)

  spec retired = with_retirement(fleet.credentials, at, first_free_day(need, today))
  proof paths.paths_need_only_validity(fleet.catalog, fleet.credentials, before)
  proof paths.paths_need_only_validity(fleet.catalog, before, retired)
  proof paths.paths_need_only_validity(fleet.catalog, after, retired)
  need
}

pub fn first_free_day(need: Need?, today: Day) -> Day {
  last = need else return today
  Day.of(last.through + 1) else panic("a credential is only needed before the day that it expires")
}
