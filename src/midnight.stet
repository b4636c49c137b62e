// A plan is judged on the records as they stood at the midnight that began its day. So once that
// has passed, no request may change the records, or read the credentials, until the verdict is
// saved. Judging many plans can take longer than a request may compute, so a clerk does it in the
// background, and requests wait for the clerk.
import cores
import error
import tasks
import server/http { Request, Response }
import server/mailbox
import server/marks
import server/rules
import server/saved_state
import ./fleet
import ./records { Day, day_of }
import ./state { State, database }
import ./verdicts

// A call returns once no plan is due, or with the reason why a verdict couldn't be saved.
pub locked port Clerk = mailbox.Mailbox<(), error.Error?>

fn wait_for_verdicts() {
  if mailbox.call(Clerk, (), is_read_only: true) is some(failure) { fail failure }
}

// Like `database.read`, but `f` is also given today's date, and sees no plan that's due.
pub fn read<T: Copy + Owned>(
  request: Request,
  f: pure fn(State, Day) -> T fails error.Error allowing marks.Rows,
) -> T {
  loop {
    today = day_of(Clock.now())
    answer = database.read(request, state => {
      if state.first_due_day(today) is none { some(f(state, today)) } else { none }
    })

    if take answer is some(value) { return value }
    wait_for_verdicts()
  }
}

// Like `database.write`. A change may wait its turn past midnight, so it's tested in its turn.
pub inline fn write(
  request: Request,
  by: any saved_state.Author,
  f: saved_state.Edit<State, Response>,
) -> Response {
  loop {
    return database.write(request, by, (state, tx) => {
      if state.first_due_day(day_of(tx.now)) is not none {
        tx.rollback()
        fail error.conflict("a plan is due", code: "plan_due")
      }

      f(edit state, edit tx)
    }) catch e {
      if e.client_code() != "plan_due" { fail e }
      wait_for_verdicts()
      continue
    }
  }
}

// Call this before serving, since it has to go by the day of this release's first start.
pub fn begin() {
  if database.state().judges_plans { return }
  database.change(rules.no_caller(), (state, tx) => {
    tx.allow_when_full()
    verdicts.begin(edit state, day_of(tx.now))
  })
}

// It also looks each minute, so that a request seldom has to wait.
pub fn run_clerk() {
  while not tasks.is_canceled() {
    if tasks.limit_waits(1m, () => mailbox.receive(Clerk)) is some((ticket, _)) {
      var failure: error.Error? = none
      judge_due_plans() catch e { failure = e }
      Clerk.reply(ticket, failure)
    } else if database.state().first_due_day(day_of(Clock.now())) is not none {
      judge_due_plans() catch e { Log.line("couldn't save a verdict: {e}") }
    }
  }
}

// It takes one day at a time, since a day's plans are judged with the earlier verdicts in place.
fn judge_due_plans() {
  loop {
    // Asking in a change lets those from before midnight finish first.
    day = database.change(rules.no_caller(), (state, tx) => state.first_due_day(day_of(tx.now)))
      else return

    (judged, eve) = (database.state(), day - 1)
    unsafe_names = cores.compute(() => verdicts.unsafe_plans(fleet.load(judged, eve), eve))
      else fail error.new(503, "the server is stopping")

    database.change(rules.no_caller(), (state, tx) => {
      // If the clock was set back meanwhile, the records may have changed, and it starts again.
      if state.first_due_day(day_of(tx.now)) != day or not state.has_records_of(judged) { return }
      tx.allow_when_full()
      verdicts.save(edit state, day, unsafe_names)
    })
  }
}
