// The route that plans the retirement of all of an endpoint's credentials.
import error
import json { Json }
import time
import server/http { Request, Response, SignedIn }
import server/verbs { Verbs }
import ./addresses
import ./fleet { Fleet }
import ./midnight
import ./on_record
import ./planning { Verdict }
import ./records { Day, EndpointSpelling, date_of, day_of }
import ./refusals
import ./reports
import ./retirements { Assessment, is_planned, put_plans }
import ./state { State }
import ./together { Harm }
import ./verdicts

pub fn add_routes(edit router: http.Router<Text>) {
  // The largest fleet takes a few seconds, and a slow machine mustn't stop it. A refusal may have
  // to test every credential.
  router.with(
    http.Options { ..reports.for_every_credential, cpu: 30s },
    group => group.write("POST /endpoints/retirement", plan),
  )
}

// The credential is at this address, and isn't retired or revoked.
spec fn is_to_plan(state: State, name: Text, address: Str, today: Day) -> Bool {
  state.credentials.row(name) is some(credential)
    and credential.address() == address
    and not on_record.is_withdrawn(state, name, today)
}

// Returns the names of those credentials, in order.
fn names_to_plan(state: State, address: Str, today: Day) -> List<Text> {
  claim succeeds == any name: Text { is_to_plan(state, name, address, today) }
  claim if succeeds {
    every name: Text { result.has(name) == is_to_plan(state, name, address, today) }
  }

  var names = List<Text>(), is_known = false
  all_names = state.credentials.all().keys()
  for done, name in all_names {
    invariant is_known or names.is_empty()
    invariant every other: Text {
      names.has(other)
        == (all_names[..done].has(other) and is_to_plan(state, other, address, today))
    }

    if state.credentials.get(name)?.address() != address { continue }
    is_known = true
    if not state.is_withdrawn(name, today) { names.push(name) }
  }

  if not is_known { fail error.not_found("no credential has that endpoint") }
  if names.is_empty() { fail refusals.already_withdrawn() }
  names
}

// The credentials that a call would plan, by name and by their positions in the fleet.
data Proposal { names: List<Text>, fleet: Fleet, group: List<Size> }

// Fails if the call is refused for anything but a batch's need.
fn propose(state: State, address: Str, on: Day, today: Day) -> Proposal {
  names = names_to_plan(state, address, today)
  if on < today { fail refusals.past_date() }

  loaded = fleet.load(state, today)
  Proposal { group: loaded.credential_names.positions_of(names), names, fleet: loaded }
}

// Says why the group can't go, if it can't.
fn explain(fleet: Fleet, group: [Size], on: Day, today: Day) -> Assessment? {
  claim if succeeds {
    (result is none) == together.may_retire(fleet, group, on, today)
  }

  // It's the refusal of the first whose own plan would get one, if there's any such.
  claim every i, first in group {
    if succeeds
        and result is some(refusal)
        and not planning.may_retire(fleet, first, on, today)
        and (every j in 0..i { planning.may_retire(fleet, group[j], on, today) })
        and retirements.assess(fleet, first, on, today) returns own {
      refusal == own
    }
  }

  needed = try together.first_needed(fleet, group, on, today)
  for at in group {
    if on < planning.earliest_allowed(fleet, at, today) {
      return retirements.assess(fleet, at, on, today)
    }
  }

  // They're only needed between them.
  Harm { impact, earliest_allowed } = together.harm(fleet, group, needed, on, today)
  Assessment(fleet, needed, on, Verdict { is_allowed: false, impact }, earliest_allowed)
}

// Saves the plans if they're allowed all together, and then returns the credentials' names.
fn save_plans(edit state: State, address: Str, on: Day, today: Day) -> List<Text>? {
  claim succeeds == (today <= on and any name: Text { is_to_plan(old state, name, address, today) })
  claim identical(state, State {
    ..old state,
    credentials: state.credentials,
    took_effect: state.took_effect,
    lapsed: state.lapsed,
  })

  // It plans and lists all of them and no other, or changes nothing.
  claim if succeeds and result is some(names) {
    every name: Text {
      if is_to_plan(old state, name, address, today) {
        names.has(name) and is_planned(old state, state, name, on, today)
      } else {
        not names.has(name) and verdicts.is_untouched(old state, state, name)
      }
    }
  } else {
    identical(state, old state)
  }

  // It's refused just if a supported batch would need one of them.
  claim if succeeds
      and fleet.load(old state, today) returns stored
      and names_to_plan(old state, address, today) returns names
      and stored.credential_names.positions_of(names) returns group {
    (result is not none) == together.may_retire(stored, group, on, today)
  }

  // The harms, in terms of the stored rows alone: it changes another endpoint's credential, or
  // strands a supported batch.
  claim every name: Text {
    if (old state).credentials.row(name)?.address() != address {
      verdicts.is_untouched(old state, state, name)
    }
  }

  claim on_record.keeps_paths(old state, state)

  Proposal { names, fleet: loaded, group } = propose(state, address, on, today)
  if together.first_needed(loaded, group, on, today) is not none { return none }

  put_plans(edit state, names, on, today)
  spec retired = planning.retiring_all(loaded.credentials, group, on)
  proof on_record.paths_are_kept(loaded, old state, retired, state)
  names
}

data EndpointPlan is Json { endpoint: EndpointSpelling, on: time.Date }
data Planned is Json { endpoint: Text, on: time.Date, credentials: List<Text> }

// Returns none if a batch still needs one of the credentials.
fn try_to_save(caller: SignedIn<Text>, request: Request, address: Text, on: Day) -> Response? {
  reply = midnight.write(request, caller, (state, tx) => {
    if save_plans(edit state, address, on, day_of(tx.now)) is some(credentials) {
      http.json_of(200, Planned { endpoint: address, on: date_of(on), credentials })
    } else {
      tx.rollback()  // This lets the request write again.
      http.empty(409)
    }
  })

  // A change can only give back a response, and that's the only one without a body.
  if reply.bytes()?.size == 0 { none } else { reply }
}

// Returns none if no batch needs any of the credentials.
fn find_refusal(request: Request, address: Text, on: Day) -> Assessment? {
  midnight.read(request, (state, today) => {
    proposal = propose(state, address, on, today)
    explain(proposal.fleet, proposal.group, on, today)
  })
}

// Explaining a refusal can take several times as long as judging the plans. So it's done after the
// change, where no revocation has to wait for it.
fn plan(caller: SignedIn<Text>, request: Request, body: EndpointPlan) -> Response {
  (address, on) = (addresses.listed_spelling(body.endpoint), body.on.day_number())

  // This only goes round again if another change has made the plans safe between the two steps.
  loop {
    if try_to_save(caller, request, address, on) is some(reply) { return reply }
    if find_refusal(request, address, on) is some(impact) {
      return retirements.still_needed(impact)
    }
  }
}
