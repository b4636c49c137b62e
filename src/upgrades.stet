// The routes that record which upgrades are possible. An upgrade that's served under two
// credentials is recorded once for each.
import error
import json { Json }
import server/http { Request, Response, SignedIn }
import server/verbs { Verbs }
import ./midnight
import ./records { Name }
import ./refusals
import ./state { database }

pub fn add_routes(edit router: http.Router<Text>) {
  router.read("GET /upgrades", list)
  router.write("POST /upgrades", create)
  router.write("DELETE /upgrades/:from/:to/:credential", withdraw)
}

data UpgradeView is Json { from: Text, to: Text, credential: Text }
data UpgradeList is Json { upgrades: List<UpgradeView> }

fn list(_: SignedIn<Text>, request: Request) -> UpgradeList {
  database.read(request, state => {
    keys = state.upgrades.all().keys()
    UpgradeList {
      upgrades: keys.map(((from, to, credential)) => UpgradeView { from, to, credential }),
    }
  })
}

data NewUpgrade is Json { from: Name, to: Name, credential: Name }

fn create(caller: SignedIn<Text>, request: Request, new: NewUpgrade) -> Response {
  NewUpgrade { from, to, credential } = new
  if from == to {
    fail error.with_field(error.bad_request("must be another version"), "to")
  }

  midnight.write(request, caller, (state, _) => {
    installed = state.firmware.get(from) else fail refusals.unknown_name("from")
    target = state.firmware.get(to) else fail refusals.unknown_name("to")
    if not state.credentials.has(credential) { fail refusals.unknown_name("credential") }
    if installed.product != target.product {
      fail error.new(422, "the versions are of different products", code: "other_product")
    }

    is_new = not state.upgrades.has((from, to, credential))
    state.upgrades.put((from, to, credential), ())
    http.json_of(if is_new { 201 } else { 200 }, UpgradeView { from, to, credential })
  })
}

fn withdraw(
  caller: SignedIn<Text>,
  request: Request,
  from: Name,
  to: Name,
  credential: Name,
) -> Response {
  midnight.write(request, caller, (state, _) => {
    if not state.upgrades.has((from, to, credential)) { fail error.not_found() }
    state.upgrades.remove((from, to, credential))
    http.empty(204)
  })
}
