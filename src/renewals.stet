// Records that a credential was reissued on the same key, with a later expiry.
import error
import json { Json }
import time
import server/http { Request, Response, SignedIn }
import server/verbs { Verbs }
import ./credentials
import ./midnight
import ./on_record
import ./records { Credential, Day, Name, day_of }
import ./refusals
import ./state { State }

pub fn add_routes(edit router: http.Router<Text>) {
  router.write("POST /credentials/:name/renewal", create)
}

// A renewal is a fact, so it isn't tested against the plans.
fn save_renewal(edit state: State, name: Str, expires_on: Day, today: Day) -> Credential {
  spec was = (old state).credentials.row(name)
  claim succeeds
    == (was is some(credential)
      and not on_record.is_withdrawn(old state, name, today)
      and credential.expires_on <= expires_on
      and today < expires_on)

  claim identical(state, State { ..old state, credentials: state.credentials })
  claim if succeeds {
    state.credentials.differs_only_at(old state.credentials, name)
      and state.credentials.row(name) == result
      and was is some(credential)
      and result == credential.renewed(expires_on, today)
  } else {
    identical(state, old state)
  }

  // The harm, in terms of the stored rows alone.
  claim on_record.has_same_past(old state, state, today)

  credential = error.found(state.credentials.get(name))
  if state.is_withdrawn(name, today) { fail refusals.already_withdrawn() }
  if expires_on < credential.expires_on or expires_on <= today {
    message: error.Sentence = "must be after today, and not before the present expiry"
    fail error.with_field(error.new(422, message, code: "not_later"), "expires_on")
  }

  renewed = credential.renewed(expires_on, today)
  state.credentials.put(name, renewed)
  renewed
}

data Renewal is Json { expires_on: time.Date }

fn create(caller: SignedIn<Text>, request: Request, name: Name, body: Renewal) -> Response {
  midnight.write(request, caller, (state, tx) => {
    renewed = save_renewal(edit state, name, body.expires_on.day_number(), day_of(tx.now))
    http.json_of(200, credentials.view(name, renewed))
  })
}
