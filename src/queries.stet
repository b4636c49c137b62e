// Refuses a query parameter that its route doesn't take. If it were ignored, a mistyped question
// would get the answer to another one.
import error
import url
import server/http

table takes(route: Str, parameter: Str) -> Bool {
  "/batches/:name/path"       | "on" => true
  "/stranded"                 | "on" => true
  "/credentials/:name/impact" | "on" => true
  _                           | _    => false
}

// The usual order of refusals, with the query tested before the route runs. The health check never
// gets here.
pub data KnownOnly {}

pub KnownOnly is http.Order<Text> {
  fn answer(self, edit arrived: http.Arrived<Text>, steps: http.OrderSteps<Text>) -> http.Response {
    arrived.require_path()
    found = arrived.require_route()
    route = arrived.pattern(found)
    is_emergency = found.method == "POST" and route == "/credentials/:name/revocation"

    if not is_emergency and arrived.request().target().cut('?') is (_, some(query)) {
      if url.parse_query(query).first_where(it => not takes(route, it.name)) is some(unknown) {
        arrived.require_caller()
        fail error.with_field(error.bad_request("isn't a parameter of this route"), unknown.name)
      }
    }

    arrived.run(steps, found)
  }
}
