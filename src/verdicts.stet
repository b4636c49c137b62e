// Decides whether a plan takes effect or lapses, once its day has come.
import ./fleet { Fleet }
import ./planning
import ./records { Credential, Day }
import ./state { State }

// The credential has a plan for the next day, which shows as unsafe on the day `eve`.
spec fn lapses_after(fleet: Fleet, at: Size, eve: Day) -> Bool {
  fleet.credentials.get(at)?.pending_plan(eve) is some(on)
    and on == eve + 1
    and not planning.may_retire(fleet, at, on, eve)
}

// Returns the names of those credentials.
pub fn unsafe_plans(fleet: Fleet, eve: Day) -> Set<Text> {
  require fleet.credential_names.names.size == fleet.credentials.size
  claim every at, name in fleet.credential_names.names {
    result.has(name) == lapses_after(fleet, at, eve)
  }

  var names = Set<Text>()
  for at, credential in fleet.credentials {
    invariant every i, name in fleet.credential_names.names {
      names.has(name) == (i < at and lapses_after(fleet, i, eve))
    }

    on = credential.pending_plan(eve) else continue
    if on == eve + 1 and not planning.judge(fleet, at, on, eve).is_allowed {
      names.add(fleet.credential_names.name_at(at))
    }
  }

  names
}

pub spec fn is_untouched(before: State, after: State, name: Text) -> Bool {
  after.credentials.row(name) == before.credentials.row(name)
    and after.took_effect.row(name) == before.took_effect.row(name)
    and after.lapsed.row(name) == before.lapsed.row(name)
}

spec fn has_verdict(before: State, after: State, name: Text, day: Day, is_unsafe: Bool) -> Bool {
  on = before.due_plan(name, day) else return is_untouched(before, after, name)
  was = before.credentials.row(name) else return false
  after.credentials.row(name) == Credential { ..was, retired_on: if is_unsafe { none } else { on } }
    and (after.took_effect.row(name) is none) == is_unsafe
    and after.lapsed.row(name) == if is_unsafe { on } else { before.lapsed.row(name) }
}

// Makes final each plan that's due by this day, or has it lapse if it's one of the unsafe ones.
pub fn save(edit state: State, day: Day, unsafe_names: Set<Text>) {
  claim identical(state, State {
    ..old state,
    credentials: state.credentials,
    took_effect: state.took_effect,
    lapsed: state.lapsed,
  })

  claim every name: Text {
    has_verdict(old state, state, name, day, unsafe_names.has(name))
  }

  names = state.credentials.all().keys()
  for done, name in names {
    invariant every other: Text {
      if names[..done].has(other) {
        has_verdict(old state, state, other, day, unsafe_names.has(other))
      } else {
        is_untouched(old state, state, other)
      }
    }

    on = state.due_plan(name, day) else continue
    if unsafe_names.has(name) {
      _ = state.credentials.update(name, credential => { credential.retired_on = none })
      state.lapsed.put(name, on)
    } else {
      state.took_effect.put(name, ())
    }
  }
}

// Earlier releases judged no plans, so the retirements whose day had come under them stay in
// effect.
pub fn begin(edit state: State, today: Day) {
  if state.judges_plans { return }
  state.judges_plans = true
  save(edit state, today, Set())
}
