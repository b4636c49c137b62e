// The route that plans the retirement of all of an endpoint's credentials.
import error
import json { Json }
import time
import server/http { Request, Response, SignedIn }
import server/verbs { Verbs }
import ./addresses
import ./fleet { Fleet }
import ./midnight
import ./records { Day, EndpointSpelling, date_of, day_of }
import ./refusals
import ./reports
import ./retirements { Assessment }
import ./state { State }
import ./together

pub fn add_routes(edit router: http.Router<Text>) {
  // The largest fleet takes a few seconds, and a slow machine mustn't stop it.
  router.with(http.Options { cpu: 30s }, group => group.write("POST /endpoints/retirement", plan))
}

// Returns the names of the credentials at this address that aren't retired or revoked, in order.
fn names_to_plan(state: State, address: Str, today: Day) -> List<Text> {
  var names = List<Text>(), is_known = false
  for name in state.credentials.all().keys() {
    if state.credentials.get(name)?.address() != address { continue }
    is_known = true
    if not state.is_withdrawn(name, today) { names.push(name) }
  }

  if not is_known { fail error.not_found("no credential has that endpoint") }
  if names.is_empty() { fail refusals.already_withdrawn() }
  names
}

// Says why the credential at this position can't go with its group. If it can't go alone either,
// that's the answer that its own plan would get.
fn explain(fleet: Fleet, group: [Size], at: Size, on: Day, today: Day) -> Assessment {
  alone = retirements.assess(fleet, at, on, today)
  if not alone.is_allowed { return alone }

  (impact, earliest) = together.impact(fleet, group, at, on, today)
  Assessment {
    ..alone,
    is_allowed: false,
    earliest_allowed: date_of(earliest),
    stranded: reports.tally(reports.describe(impact.stranded)),
    at_risk: reports.tally(reports.describe(impact.at_risk)),
  }
}

fn put_plans(edit state: State, names: [Text], on: Day, today: Day) {
  for name in names {
    _ = state.credentials.update(name, credential => { credential.retired_on = on })
    if on == today { state.took_effect.put(name, ()) }
    state.lapsed.remove(name)
  }
}

type Outcome = planned(List<Text>) | refused(Assessment)

// Saves the plans if they're allowed all together.
fn save_plans(edit state: State, address: Str, on: Day, today: Day) -> Outcome {
  names = names_to_plan(state, address, today)
  if on < today { fail refusals.past_date() }

  loaded = fleet.load(state)
  group = names.map(name => loaded.credential_names.position(name))
  if together.first_needed(loaded, group, on, today) is some(at) {
    return :refused(explain(loaded, group, at, on, today))
  }

  put_plans(edit state, names, on, today)
  :planned(names)
}

data EndpointPlan is Json { endpoint: EndpointSpelling, on: time.Date }
data Planned is Json { endpoint: Text, on: time.Date, credentials: List<Text> }

fn plan(caller: SignedIn<Text>, request: Request, body: EndpointPlan) -> Response {
  (endpoint, on) = (addresses.plain(body.endpoint), body.on)
  midnight.write(request, caller, (state, tx) => {
    match save_plans(edit state, endpoint, on.day_number(), day_of(tx.now)) {
      :planned(credentials) => http.json_of(200, Planned { endpoint, on, credentials })
      :refused(impact) => retirements.still_needed(impact)
    }
  })
}
