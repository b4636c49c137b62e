// Emergency revocations, which always go through.
import error
import json { Json }
import system
import time
import server/http { Request, Response, SignedIn }
import server/rules
import server/verbs { Verbs }
import ./endings { Impact }
import ./fleet { Fleet }
import ./midnight
import ./on_record
import ./paths { is_valid }
import ./planning { Trial }
import ./records { Credential, Day, Name, Revocation, day_of }
import ./reports { Tally }
import ./state { State, database }

pub fn add_routes(edit router: http.Router<Text>) {
  // The largest fleet takes under a second, but a slow machine mustn't stop it. It also waits for
  // as long as the changes ahead of it take, even if its caller gives up, and takes a body of
  // any size, which it ignores.
  router.with(
    http.Options { cpu: 30s, time_limit: forever, slow: :finish, max_body: system.no_limit },
    group => group.write("POST /credentials/:name/revocation", create),
  )
  router.read("GET /credentials/:name/revocation", show)
}

// The credentials, with this one's plan canceled if it's still pending.
spec fn lifting_plan(credentials: [Credential], at: Size, today: Day) -> [Credential] {
  if credentials.get(at)?.pending_plan(today) is none {
    credentials
  } else {
    planning.retiring(credentials, at, none)
  }
}

// Ends the credential today, and returns the batches that lose a path by it, today or later, and
// those at risk. Its pending plan could have been canceled until now, so the days after that plan
// count too.
fn revoke(edit fleet: Fleet, at: Size, today: Day) -> Impact {
  spec lifted = lifting_plan(old fleet.credentials, at, today)
  claim fleet.credentials == (old fleet.credentials).with_item_at(at, Credential {
    ..(old fleet.credentials)[at],
    revoked_on: today,
  })

  claim every day: Day {
    if day >= today { not is_valid(fleet.credentials[at], day) }
  }

  claim planning.ending_of(old fleet, at, lifted, fleet.credentials, today)
    .lists_exactly(result.stranded, old fleet.batches, :stranded, today)

  // Those at risk are the ones that trying a retirement out for today would have listed.
  spec was = (old fleet.credentials)[at]
  spec was_retired = was.retired_on is some(on) and on <= today
  claim if was_retired {
    result.at_risk.is_empty()
  } else if was.revoked_on is none {
    planning.retirement(old fleet, at, today, today)
      .lists_exactly(result.at_risk, old fleet.batches, :at_risk, today)
  }

  // The harm: a batch loses a path, and nobody is told.
  claim every batch in old fleet.batches {
    every day: Day {
      if day >= today and (old fleet).search(day).has_path(batch.version) {
        fleet.search(day).has_path(batch.version)
          or result.stranded.any(loss => loss.batch == batch)
      }
    }
  }

  claim terminates

  before = if fleet.credentials[at].pending_plan(today) is none {
    copy fleet.credentials
  } else {
    planning.with_retirement(fleet.credentials, at, none)
  }

  proof paths.paths_need_only_validity(fleet.catalog, fleet.credentials, before)
  fleet.credentials[at].revoked_on = today
  trial = Trial(before, fleet.credentials, today)
  ending = trial.ending(fleet, at)
  impact = ending.impact(fleet.batches, today)

  prove if was_retired { impact.at_risk.is_empty() } by {
    endings.none_at_risk_once_ended(ending, impact.at_risk, fleet.batches, today)
  }

  spec tried = planning.retirement(old fleet, at, today, today)
  prove if was.revoked_on is none and not was_retired {
    tried.lists_exactly(impact.at_risk, fleet.batches, :at_risk, today)
  } by {
    endings.same_are_at_risk(ending, tried, impact.at_risk, fleet.batches, today)
  }

  impact
}

// The records as they'd be if this credential's plan were canceled, where it still can be. This is
// only for claims, but a spec function can't edit a table.
fn without_plan(state: State, name: Str, today: Day) -> State {
  var canceled = copy state
  if state.credentials.get(name) is some(credential)
      and credential.pending_plan(today) is not none {
    canceled.credentials.put(name, Credential { ..credential, retired_on: none })
  }

  canceled
}

// A device that shipped with this firmware had a path on that day, and now has none.
spec fn is_cut_off(before: State, after: State, day: Day, shipped: Text) -> Bool {
  on_record.has_path(before, day, shipped) and not on_record.has_path(after, day, shipped)
}

// Saves the revocation with its report. The claims are in terms of the stored rows alone.
fn save_revocation(edit state: State, name: Str, now: Moment, by: Str) -> Revocation {
  spec today = day_of(now)
  spec was = (old state).credentials.row(name)

  // The harm: a batch is left out because of a plan, which the revocation makes it too late to
  // move.
  spec unplanned = without_plan(old state, name, today)

  // Whatever it cuts off, only an unknown name is refused.
  claim succeeds == (was is not none)
  claim if succeeds and was is some(credential) {
    state.credentials.row(name) == Credential { ..credential, revoked_on: today }
      and state.credentials.differs_only_at(old state.credentials, name)
      and state.revocations.row(name) == result
      and result.at == now
  }

  // Each row is a stored batch, with the first day that it's cut off.
  claim if succeeds {
    every row in result.lost {
      day = row.on.day_number()
      state.batches.row(row.batch) is some(batch)
        and row.units == batch.units
        and row.under_support == (day <= batch.supported_through)
        and today <= day
        and is_cut_off(unplanned, state, day, batch.firmware)
        and every earlier: Day {
          if today <= earlier < day { not is_cut_off(unplanned, state, earlier, batch.firmware) }
        }
    }
  }

  // No batch is left out, or listed twice.
  claim if succeeds {
    every (batch_name, batch) in state.batches.entries() {
      every day: Day {
        if today <= day and is_cut_off(unplanned, state, day, batch.firmware) {
          result.lost.any(row => row.batch == batch_name)
        }
      }
    }
  }

  claim if succeeds {
    every j, row in result.lost {
      every i in 0..j { result.lost[i].batch != row.batch }
    }
  }

  var loaded = fleet.load(state, day_of(now))
  at = loaded.credential_names.find(name)
  spec before = Fleet { ..loaded, credentials: lifting_plan(loaded.credentials, at, today) }
  prove before.mirrors(unplanned)
  Impact { stranded, at_risk } = revoke(edit loaded, at, day_of(now))
  revocation = Revocation {
    at: now,
    by,
    lost: reports.describe(stranded),
    at_risk: reports.describe(at_risk),
  }

  state.credentials.put(name, loaded.credentials[at])
  state.revocations.insert(name, revocation)
  state.lapsed.remove(name)

  // The rest carries what `revoke` claims of the fleet over to the rows.
  prove loaded.mirrors(state)
  proof on_record.paths_agree(before, unplanned)
  proof on_record.paths_agree(loaded, state)
  spec ending = planning.ending_of(before, at, before.credentials, loaded.credentials, today)
  spec stored = state.batches.entries()
  prove every i, batch in before.batches {
    every day: Day {
      (ending.effect_on(day, batch) is :stranded)
        == is_cut_off(unplanned, state, day, stored[i].1.firmware)
    }
  }

  prove every j, batch in before.batches {
    every i in 0..j { before.batches[i].name != batch.name }
  }

  prove every j, loss in stranded {
    every i in 0..j { stranded[i].batch.name != loss.batch.name }
  }

  revocation
}

// `cut_off` lost their path that day. `cut_off_later` still had another way, which runs out.
// `at_risk` had no path anyway, and might have needed the credential to get one.
data Report {
  credential: Text,
  revoked_at: Moment,
  revoked_by: Text,
  cut_off: Tally,
  cut_off_later: Tally,
  at_risk: Tally?,
}

Report is Json { writes_null = true }

fn report(name: Str, revocation: Revocation) -> Report {
  claim result.cut_off.adds_up() and result.cut_off_later.adds_up()
  claim is_permutation(result.cut_off.batches + result.cut_off_later.batches, revocation.lost)
  claim every row in result.cut_off.batches { row.on == time.date(revocation.at) }
  claim every row in result.cut_off_later.batches { row.on != time.date(revocation.at) }
  claim result.at_risk?.batches == revocation.at_risk
  claim if result.at_risk is some(tally) { tally.adds_up() }

  Revocation { at, by, lost, at_risk } = revocation
  Report {
    credential: name,
    revoked_at: at,
    revoked_by: by,
    cut_off: reports.tally(lost.filter(batch => batch.on == time.date(at))),
    cut_off_later: reports.tally(lost.filter(batch => batch.on != time.date(at))),
    at_risk: at_risk.map(batches => reports.tally(batches)),
  }
}

// A repeat gets the first report, so this needs no idempotency key, and a reused one can't stop it.
fn create(caller: SignedIn<Text>, request: Request, name: Name) -> Response {
  midnight.write(request, rules.caller(caller).ignore_idempotency_key(), (state, tx) => {
    if state.revocations.get(name) is some(first) { return http.json_of(200, report(name, first)) }

    tx.allow_when_full()
    http.json_of(201, report(name, save_revocation(edit state, name, tx.now, tx.user_id)))
  })
}

fn show(_: SignedIn<Text>, request: Request, name: Name) -> Report {
  database.read(request, state => report(name, error.found(state.revocations.get(name))))
}
