// The routes that record credentials.
import error
import json { Json }
import time
import server/http { Created, Reply, Request, Response, SignedIn }
import server/verbs { Verbs }
import ./midnight
import ./records { Credential, Name, NewEndpoint, date_of, day_of }
import ./refusals

pub fn add_routes(edit router: http.Router<Text>) {
  router.read("GET /credentials", list)
  router.write("POST /credentials", create)
  router.write("DELETE /credentials/:name", remove)
}

pub data OutageView is Json { from: time.Date, through: time.Date }

pub data CredentialView is Json {
  name: Text,
  endpoint: Text,
  valid_from: time.Date,
  expires_on: time.Date,
  retired_on: time.Date?,
  revoked_on: time.Date?,
  outages: List<OutageView>,
}

pub fn view(name: Str, credential: Credential) -> CredentialView {
  CredentialView {
    name,
    endpoint: credential.endpoint,
    valid_from: date_of(credential.valid_from),
    expires_on: date_of(credential.expires_on),
    retired_on: credential.retired_on.map(date_of),
    revoked_on: credential.revoked_on.map(date_of),
    outages: credential.outages.map(it => OutageView {
      from: date_of(it.from),
      through: date_of(it.through),
    }),
  }
}

data CredentialList is Json { credentials: List<CredentialView> }

fn list(_: SignedIn<Text>, request: Request) -> CredentialList {
  midnight.read(request, (state, _) => {
    rows = state.credentials.all().to_list()
    CredentialList { credentials: rows.map(((name, credential)) => view(name, credential)) }
  })
}

data NewCredential is Json {
  name: Name,
  endpoint: NewEndpoint,
  valid_from: time.Date,
  expires_on: time.Date,
}

// A credential can't be replaced, since an earlier expiry would be a retirement that nobody tested.
fn create(caller: SignedIn<Text>, request: Request, new: NewCredential) -> Response {
  (valid_from, expires_on) = (new.valid_from.day_number(), new.expires_on.day_number())
  if expires_on <= valid_from {
    fail error.with_field(error.bad_request("must be after valid_from"), "expires_on")
  }

  midnight.write(request, caller, (state, _) => {
    if state.credentials.has(new.name) {
      fail error.conflict("another credential has that name", code: "name_taken")
    }

    credential = Credential { endpoint: new.endpoint, valid_from, expires_on }
    state.credentials.insert(new.name, credential)
    Created(view(new.name, credential)).respond()
  })
}

// This is for one that was entered by mistake.
fn remove(caller: SignedIn<Text>, request: Request, name: Name) -> Response {
  midnight.write(request, caller, (state, tx) => {
    if not state.credentials.has(name) { fail error.not_found() }
    if state.is_withdrawn(name, day_of(tx.now)) { fail refusals.already_withdrawn() }
    if state.mentions_credential(name) { fail refusals.in_use() }
    state.credentials.remove(name)
    state.lapsed.remove(name)
    http.empty(204)
  })
}
