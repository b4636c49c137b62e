// The route that says which endpoints have to stay open, and for how long.
part proofs/endpoints

import json { Json }
import time
import server/http { Request, SignedIn }
import server/verbs { Verbs }
import ./endings { Need }
import ./fleet { Fleet, all_renewed }
import ./midnight
import ./paths { Search, is_valid }
import ./planning { plans_are_safe, unplanned }
import ./records { Credential, Day, date_of }
import ./reports
import ./schedule

pub fn add_routes(edit router: http.Router<Text>) {
  router.with(reports.for_every_credential, group => group.read("GET /endpoints", list))
}

// `needed_by` is a batch that needs the credential on its last day.
data CredentialNeed {
  name: Text,
  needed_through: time.Date?,
  needed_by: Text?,
  retired_on: time.Date?,
}

CredentialNeed is Json { writes_null = true }

data EndpointView {
  endpoint: Text,
  keep_open_through: time.Date?,
  credentials: List<CredentialNeed>,
}

EndpointView is Json { writes_null = true }

data Endpoints is Json { endpoints: List<EndpointView> }

// Whether the endpoint is still open on a day, for an engineer who closes each as soon as it says.
spec fn Endpoints.is_open(self, endpoint: Str, today: Day, day: Day) -> Bool {
  day < today or every view in @endpoints {
    if view.endpoint == endpoint {
      view.keep_open_through is some(last) and day <= last.day_number()
    }
  }
}

// On that day, a closed endpoint presents none of its credentials, however they spell it.
spec fn Endpoints.followed(self, credentials: [Credential], today: Day, day: Day) -> [Credential] {
  credentials.map(it => if @is_open(it.address(), today, day) {
    it
  } else {
    Credential { ..it, retired_on: day }
  })
}

// Following the advice with these credentials leaves a supported batch each path that it would have
// with no pending plans and nothing closed.
spec fn Endpoints.is_safe_with(self, fleet: Fleet, credentials: [Credential], today: Day) -> Bool {
  every batch in fleet.batches {
    every day: Day {
      open = Search {
        catalog: fleet.catalog,
        credentials: unplanned(fleet.credentials, today),
        day,
      }

      if day <= batch.supported_through and open.has_path(batch.version) {
        Search { ..open, credentials: @followed(credentials, today, day) }.has_path(batch.version)
      }
    }
  }
}

fn endpoint_view(fleet: Fleet, needs: [Need?], endpoint: Str) -> EndpointView {
  require needs.size == fleet.credentials.size
  claim result.endpoint == endpoint
  claim every at, credential in fleet.credentials {
    if credential.address() == endpoint and needs[at] is some(need) {
      result.keep_open_through is some(last) and need.through <= last.day_number()
    }
  }

  var credentials = List<CredentialNeed>(), last_needed: Day? = none
  for at, credential in fleet.credentials {
    invariant every i in 0..at {
      if fleet.credentials[i].address() == endpoint and needs[i] is some(need) {
        last_needed is some(last) and need.through <= last
      }
    }

    if credential.address() != endpoint { continue }
    if needs[at] is some(need) {
      last_needed = max(last_needed else need.through, need.through)
    }

    credentials.push(CredentialNeed {
      name: fleet.credential_names.name_at(at),
      needed_through: needs[at].map(it => date_of(it.through)),
      needed_by: needs[at]?.batch.name,
      retired_on: credential.retired_on.map(date_of),
    })
  }

  EndpointView { endpoint, keep_open_through: last_needed.map(date_of), credentials }
}

fn advise(fleet: Fleet, today: Day) -> Endpoints {
  claim every credential in fleet.credentials {
    result.endpoints.any(view => view.endpoint == credential.address())
  }

  // The harm: closing the endpoints strands a supported batch, whether the pending plans are
  // canceled, or are all safe and still stand.
  claim result.is_safe_with(fleet, unplanned(fleet.credentials, today), today)
  claim if plans_are_safe(fleet, today) { result.is_safe_with(fleet, fleet.credentials, today) }

  // Nor does it cost one a day that a rescue could have won back.
  spec renewed = fleet.renewed()
  claim result.is_safe_with(renewed, planning.at_best(fleet, today), today)
  claim if plans_are_safe(fleet, today) { result.is_safe_with(renewed, renewed.credentials, today) }

  closings = schedule.earliest_closings(fleet, today)
  var names = List<Text>()
  for credential in fleet.credentials { names.push_unique(credential.address()) }
  names.sort()
  prove every credential in fleet.credentials { names.has(credential.address()) }
  advice = Endpoints { endpoints: names.map(name => endpoint_view(fleet, closings.needs, name)) }

  spec are_safe = plans_are_safe(fleet, today)
  spec rescued = all_renewed(closings.credentials, fleet.is_withdrawn)
  proof following_is_safe(advice, fleet, closings.credentials, closings.needs, are_safe, today)
  proof following_is_safe(advice, renewed, rescued, closings.needs, are_safe, today)
  advice
}

fn list(_: SignedIn<Text>, request: Request) -> Endpoints {
  midnight.read(request, (state, today) => advise(fleet.load(state, today), today))
}
