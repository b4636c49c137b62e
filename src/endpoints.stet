// The route that says which endpoints have to stay open, and for how long.
import json { Json }
import time
import server/http { Request, SignedIn }
import server/verbs { Verbs }
import ./fleet { Fleet }
import ./records { Day, date_of, day_of }
import ./reports
import ./schedule
import ./state { database }

pub fn add_routes(edit router: http.Router<Text>) {
  router.with(reports.for_every_credential, group => group.read("GET /endpoints", list))
}

// `needed_by` is a batch that needs the credential on its last day.
data CredentialNeed {
  name: Text,
  needed_through: time.Date?,
  needed_by: Text?,
  retired_on: time.Date?,
}

CredentialNeed is Json { writes_null = true }

data EndpointView {
  endpoint: Text,
  keep_open_through: time.Date?,
  credentials: List<CredentialNeed>,
}

EndpointView is Json { writes_null = true }

data Endpoints is Json { endpoints: List<EndpointView> }

fn advise(fleet: Fleet, today: Day) -> Endpoints {
  var by_endpoint = Map<Text, List<CredentialNeed>>()
  for at, need in schedule.earliest_closings(fleet, today).needs {
    credential = fleet.credentials[at]
    by_endpoint.get_or_insert(credential.endpoint, []).push(CredentialNeed {
      name: fleet.credential_names.name_at(at),
      needed_through: need.map(it => date_of(it.through)),
      needed_by: need?.batch.name,
      retired_on: credential.retired_on.map(date_of),
    })
  }

  endpoints = by_endpoint.map((endpoint, credentials) => {
    keep_open_through = credentials.filter_map(it => it.needed_through).max()
    EndpointView { endpoint, keep_open_through, credentials }
  })

  Endpoints { endpoints: endpoints.sorted_by(it => it.endpoint[..]) }
}

fn list(_: SignedIn<Text>, request: Request) -> Endpoints {
  today = day_of(Clock.now())
  database.read(request, state => advise(fleet.load(state), today))
}
