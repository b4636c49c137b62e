// Emergency revocations, which always go through.
import error
import json { Json }
import time
import server/http { Request, Response, SignedIn }
import server/rules
import server/verbs { Verbs }
import ./endings { Ending, Loss }
import ./fleet { Fleet }
import ./paths { is_valid }
import ./records { Day, Name, Revocation, day_of }
import ./reports { Tally }
import ./state { database }

pub fn add_routes(edit router: http.Router<Text>) {
  // The largest fleet takes a fraction of a second. A slow machine mustn't stop it either.
  router.with(
    http.Options { cpu: 30s },
    group => group.write("POST /credentials/:name/revocation", create),
  )
  router.read("GET /credentials/:name/revocation", show)
}

// Ends the credential today, and returns the batches that lose a path by it, today or later.
fn revoke(edit fleet: Fleet, at: Size, today: Day) -> List<Loss> {
  claim fleet.credentials == (old fleet.credentials).with_item_at(at, records.Credential {
    ..(old fleet.credentials)[at],
    revoked_on: today,
  })

  claim every day: Day {
    if day >= today { not is_valid(fleet.credentials[at], day) }
  }

  claim Ending {
    catalog: old fleet.catalog,
    credential: at,
    before: old fleet.credentials,
    after: fleet.credentials,
  }.lists_exactly(result, old fleet.batches, :stranded, today)

  // The harm: a batch loses a path, and nobody is told.
  claim every batch in old fleet.batches {
    every day: Day {
      if day >= today and (old fleet).search(day).has_path(batch.version) {
        fleet.search(day).has_path(batch.version) or result.any(loss => loss.batch == batch)
      }
    }
  }

  before = copy fleet.credentials
  fleet.credentials[at].revoked_on = today
  ending = Ending { catalog: fleet.catalog, credential: at, before, after: fleet.credentials }
  ending.impact(fleet.batches, today).stranded
}

// `cut_off` lost their path that day. `cut_off_later` still had another way, which runs out.
data Report is Json {
  credential: Text,
  revoked_at: Moment,
  revoked_by: Text,
  cut_off: Tally,
  cut_off_later: Tally,
}

fn report(name: Str, revocation: Revocation) -> Report {
  Revocation { at, by, lost } = revocation
  Report {
    credential: name,
    revoked_at: at,
    revoked_by: by,
    cut_off: reports.tally(lost.filter(batch => batch.on == time.date(at))),
    cut_off_later: reports.tally(lost.filter(batch => batch.on != time.date(at))),
  }
}

// A repeat gets the first report, so this needs no idempotency key, and a reused one can't stop it.
fn create(caller: SignedIn<Text>, request: Request, name: Name) -> Response {
  database.write(request, rules.caller(caller).ignore_idempotency_key(), (state, tx) => {
    if state.revocations.get(name) is some(first) { return http.json_of(200, report(name, first)) }

    tx.allow_when_full()
    var loaded = fleet.load(state)
    at = loaded.credential_names.find(name)
    losses = revoke(edit loaded, at, day_of(tx.now))
    revocation = Revocation { at: tx.now, by: tx.user_id, lost: reports.describe(losses) }
    state.credentials.put(name, loaded.credentials[at])
    state.revocations.insert(name, revocation)
    http.json_of(201, report(name, revocation))
  })
}

fn show(_: SignedIn<Text>, request: Request, name: Name) -> Report {
  database.read(request, state => report(name, error.found(state.revocations.get(name))))
}
