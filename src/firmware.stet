// The routes that record firmware versions, and what each trusts.
import error
import json { Json }
import time
import server/http { Request, Response, SignedIn }
import server/verbs { Verbs }
import ./midnight
import ./records { Firmware, Name, date_of }
import ./refusals
import ./state { database }

pub fn add_routes(edit router: http.Router<Text>) {
  router.read("GET /firmware", list)
  router.write("PUT /firmware/:name", save)
  router.write("DELETE /firmware/:name", remove)
}

data FirmwareView is Json {
  name: Text,
  product: Text,
  released_on: time.Date,
  is_bridge: Bool,
  trusts: List<Name>,
}

fn view(name: Str, firmware: Firmware) -> FirmwareView {
  Firmware { product, released_on, is_bridge, trusts } = firmware
  FirmwareView { name, product, released_on: date_of(released_on), is_bridge, trusts }
}

data FirmwareList is Json { firmware: List<FirmwareView> }

fn list(_: SignedIn<Text>, request: Request) -> FirmwareList {
  database.read(request, state => {
    FirmwareList { firmware: state.firmware.all().to_list().map(((name, row)) => view(name, row)) }
  })
}

data FirmwareBody is Json {
  product: Name,
  released_on: time.Date,
  is_bridge: Bool = false,
  trusts: List<Name>,
}

fn save(caller: SignedIn<Text>, request: Request, name: Name, body: FirmwareBody) -> Response {
  midnight.write(request, caller, (state, _) => {
    for at, credential in body.trusts {
      if not state.credentials.has(credential) { fail refusals.unknown_name("trusts[{at}]") }
    }

    var trusts = body.trusts.sorted()
    trusts.dedup()
    released_on = body.released_on.day_number()
    firmware = Firmware { product: body.product, released_on, is_bridge: body.is_bridge, trusts }

    earlier = state.firmware.get(name)
    if earlier is some(was) and was.product != firmware.product {
      fail error.conflict("another product has firmware of that name", code: "name_taken")
    }

    if state.firmware.has_conflict(name, firmware) {
      fail error.conflict("the product has another release on that day", code: "release_day_taken")
    }

    state.firmware.put(name, firmware)
    http.json_of(if earlier is none { 201 } else { 200 }, view(name, firmware))
  })
}

fn remove(caller: SignedIn<Text>, request: Request, name: Name) -> Response {
  midnight.write(request, caller, (state, _) => {
    if not state.firmware.has(name) { fail error.not_found() }
    if state.mentions_firmware(name) { fail refusals.in_use() }
    state.firmware.remove(name)
    http.empty(204)
  })
}
