// The routes that test, plan and cancel retirements.
import error
import json { Json }
import time
import server/http { Request, Response, SignedIn }
import server/verbs { Verbs }
import ./fleet { Fleet }
import ./midnight
import ./on_record
import ./planning { Verdict }
import ./records { Credential, Day, Name, date_of, day_of }
import ./refusals
import ./reports { OnDay, Tally }
import ./state { State }
import ./verdicts

pub fn add_routes(edit router: http.Router<Text>) {
  router.read("GET /credentials/:name/impact", try_out)
  router.with(
    http.Options { cpu: 5s },
    group => group.write("PUT /credentials/:name/retirement", plan),
  )
  router.write("DELETE /credentials/:name/retirement", cancel)
  router.with(reports.for_every_credential, group => group.read("GET /retirements", list_pending))
}

pub data Assessment is Json {
  credential: Text,
  on: time.Date,
  is_allowed: Bool,
  earliest_allowed: time.Date,
  stranded: Tally,
  at_risk: Tally,
}

pub fn Assessment.new(
  fleet: Fleet,
  at: Size,
  on: Day,
  verdict: Verdict,
  earliest_allowed: Day,
) -> Assessment {
  Assessment {
    credential: fleet.credential_names.name_at(at),
    on: date_of(on),
    is_allowed: verdict.is_allowed,
    earliest_allowed: date_of(earliest_allowed),
    stranded: reports.tally(reports.describe(verdict.impact.stranded)),
    at_risk: reports.tally(reports.describe(verdict.impact.at_risk)),
  }
}

pub fn assess(fleet: Fleet, at: Size, on: Day, today: Day) -> Assessment {
  claim succeeds
    == (today <= on
      and fleet.credentials[at].revoked_on is none
      and not (fleet.credentials[at].retired_on is some(retired) and retired <= today))
  claim if succeeds {
    result.is_allowed == planning.may_retire(fleet, at, on, today)
  }

  claim if succeeds {
    planning.is_first_allowed(fleet, at, today, result.earliest_allowed.day_number())
  }

  claim if succeeds and result.is_allowed {
    fleet.keeps_paths(planning.retiring(fleet.credentials, at, on))
  }

  claim if succeeds and planning.judge(fleet, at, on, today) returns verdict {
    reports.describes(result.stranded.batches, verdict.impact.stranded)
      and reports.describes(result.at_risk.batches, verdict.impact.at_risk)
      and result.stranded.adds_up()
      and result.at_risk.adds_up()
  }

  // This isn't `is_withdrawn`. If the clock is set back, a retirement that took effect is listed as
  // pending again, and can be tried out like any other that's listed.
  credential = fleet.credentials[at]
  if credential.revoked_on is not none or credential.is_retired_or_revoked_on(today) {
    fail refusals.already_withdrawn()
  }

  if on < today { fail refusals.past_date() }

  verdict = planning.judge(fleet, at, on, today)
  Assessment(fleet, at, on, verdict, planning.earliest_allowed(fleet, at, today))
}

fn try_out(_: SignedIn<Text>, request: Request, name: Name, asked: OnDay) -> Assessment {
  midnight.read(request, (state, today) => {
    loaded = fleet.load(state, today)
    assess(loaded, loaded.credential_names.find(name), asked.day(today), today)
  })
}

data Plan is Json { on: time.Date }
data Refusal is Json { error: Text, message: Text, impact: Assessment }

pub fn still_needed(take impact: Assessment) -> Response {
  message = "a batch that's under support still needs this credential"
  http.json(409, json.encode(Refusal { error: "still_needed", message, impact }))
}

// The credential has just gained a plan for that day, which is final if that's today, and no lapse.
pub spec fn is_planned(before: State, after: State, name: Text, on: Day, today: Day) -> Bool {
  before.credentials.row(name) is some(was)
    and after.credentials.row(name) == Credential { ..was, retired_on: on }
    and after.took_effect.row(name)
      == (if on == today { some(()) } else { before.took_effect.row(name) })
    and after.lapsed.row(name) is none
}

// Gives each of these credentials a plan for that day. The caller has to have judged them.
pub fn put_plans(edit state: State, names: [Text], on: Day, today: Day) {
  proved require every name in names { state.credentials.row(name) is not none }
  claim identical(state, State {
    ..old state,
    credentials: state.credentials,
    took_effect: state.took_effect,
    lapsed: state.lapsed,
  })

  claim every name: Text {
    if names.has(name) {
      is_planned(old state, state, name, on, today)
    } else {
      verdicts.is_untouched(old state, state, name)
    }
  }

  for name in names {
    _ = state.credentials.update(name, credential => { credential.retired_on = on })
    if on == today { state.took_effect.put(name, ()) }
    state.lapsed.remove(name)
  }
}

// Saves the plan if it's allowed.
fn save_plan(edit state: State, name: Text, on: Day, today: Day) -> Assessment {
  spec was = (old state).credentials.row(name)
  claim succeeds
    == (today <= on and was is not none and not on_record.is_withdrawn(old state, name, today))
  claim identical(state, State {
    ..old state,
    credentials: state.credentials,
    took_effect: state.took_effect,
    lapsed: state.lapsed,
  })

  claim if succeeds and result.is_allowed {
    state.credentials.differs_only_at(old state.credentials, name)
      and was is some(credential)
      and state.credentials.row(name) == Credential { ..credential, retired_on: on }
      and state.took_effect.differs_only_at(old state.took_effect, name)
      and (state.took_effect.row(name) is not none) == (on == today)
      and state.lapsed.differs_only_at(old state.lapsed, name)
      and state.lapsed.row(name) is none
  } else {
    identical(state, old state)
  }

  // The harm, in terms of the stored rows alone.
  claim on_record.keeps_paths(old state, state)

  if state.is_withdrawn(name, today) { fail refusals.already_withdrawn() }
  loaded = fleet.load(state, today)
  at = loaded.credential_names.find(name)
  impact = assess(loaded, at, on, today)
  if not impact.is_allowed { return impact }

  put_plans(edit state, [name], on, today)
  spec retired = planning.retiring(loaded.credentials, at, on)
  proof on_record.paths_are_kept(loaded, old state, retired, state)
  impact
}

// The test and the save are one change, so two plans can't each rely on the other's credential.
fn plan(caller: SignedIn<Text>, request: Request, name: Name, body: Plan) -> Response {
  on = body.on.day_number()
  midnight.write(request, caller, (state, tx) => {
    impact = save_plan(edit state, name, on, day_of(tx.now))
    if impact.is_allowed { http.json_of(200, impact) } else { still_needed(impact) }
  })
}

fn cancel(caller: SignedIn<Text>, request: Request, name: Name) -> Response {
  midnight.write(request, caller, (state, tx) => {
    credential = error.found(state.credentials.get(name))
    if credential.retired_on is none and not state.lapsed.has(name) {
      fail error.not_found("no retirement is planned")
    }

    if state.is_withdrawn(name, day_of(tx.now)) { fail refusals.already_withdrawn() }
    _ = state.credentials.update(name, row => { row.retired_on = none })
    state.lapsed.remove(name)
    http.empty(204)
  })
}

data PendingPlan is Json {
  credential: Text,
  on: time.Date,
  is_safe: Bool,
  earliest_allowed: time.Date,
}

data LapsedPlan is Json { credential: Text, on: time.Date }
data Plans is Json { retirements: List<PendingPlan>, lapsed: List<LapsedPlan> }

// A later record or revocation can make a plan unsafe, so this tests each one again.
fn test_again(fleet: Fleet, at: Size, on: Day, today: Day) -> PendingPlan {
  require today <= on
  claim result.is_about(fleet, at, on, today)
  claim planning.is_first_allowed(fleet, at, today, result.earliest_allowed.day_number())

  // It's the verdict that a new plan for that day would get.
  claim if planning.judge(fleet, at, on, today) returns verdict {
    result.is_safe == verdict.is_allowed
  }

  earliest = planning.earliest_allowed(fleet, at, today)
  PendingPlan {
    credential: fleet.credential_names.name_at(at),
    on: date_of(on),
    is_safe: earliest <= on,
    earliest_allowed: date_of(earliest),
  }
}

spec fn PendingPlan.is_about(self, fleet: Fleet, at: Size, on: Day, today: Day) -> Bool {
  fleet.credential_names.is_at(@credential, at)
    and @on.day_number() == on
    and @is_safe == planning.may_retire(fleet, at, on, today)
}

fn pending_plans(fleet: Fleet, today: Day) -> List<PendingPlan> {
  claim every at, credential in fleet.credentials {
    if credential.pending_plan(today) is some(on) {
      any row in result { row.is_about(fleet, at, on, today) }
    }
  }

  claim every row in result {
    any at, credential in fleet.credentials {
      credential.pending_plan(today) is some(on) and row.is_about(fleet, at, on, today)
    }
  }

  claim result.all(row => row.is_safe) == planning.plans_are_safe(fleet, today)

  // The harm: no plan shows as unsafe, and yet between them they strand a supported batch.
  claim if result.all(row => row.is_safe) {
    fleet.keeps_paths_of(planning.unplanned(fleet.credentials, today), fleet.credentials)
  }

  proof planning.safe_plans_keep_paths(fleet, today)
  var plans = List<PendingPlan>()
  for at, credential in fleet.credentials {
    on = credential.pending_plan(today) else continue
    plans.push(test_again(fleet, at, on, today))
  }

  plans
}

fn list_pending(_: SignedIn<Text>, request: Request) -> Plans {
  midnight.read(request, (state, today) => Plans {
    retirements: pending_plans(fleet.load(state, today), today),
    lapsed: state.lapsed.all()
      .to_list()
      .map(((credential, on)) => LapsedPlan { credential, on: date_of(on) }),
  })
}
