// An endpoint is stored as it was written, and one place can be written in several ways.
import url

table usual_port(scheme: Str) -> Int? {
  "https" or "wss" => 443
  "http" or "ws"   => 80
  "mqtt"           => 1883
  "mqtts"          => 8883
  "coap"           => 5683
  "coaps"          => 5684
  else             => none
}

data Place { host: Text, port: Int }

// Reads [scheme://]host[:port][/path], whose characters have already been checked.
fn parse(endpoint: Str) -> Place? {
  bare = without_path(endpoint)
  (first, second) = bare.cut_text("://")
  scheme = if second is none { "https" } else { first }
  (name, digits) = (second else first).cut(':')
  host = name.strip_suffix(".") else name

  // A scheme in the host's place is what a slip in the :// looks like.
  if scheme.is_empty() or host.split('.').has("") or usual_port(host) is not none { return none }

  port = try if digits is some(written) { written.parse_digits(10) } else { usual_port(scheme) }
  if 1 <= port <= 65_535 { Place { host, port } } else { none }
}

pub fn is_well_formed(endpoint: Str) -> Bool { parse(endpoint) is not none }

// Returns the spelling that all of those ways share: the host, and the port unless that's 443.
pub fn listed_spelling(endpoint: Str) -> Text {
  // Tidying may mend a malformed one, as in http://a.example:, and it then belongs with that place.
  tidy: Text = if is_well_formed(endpoint) { endpoint } else { tidy_malformed(endpoint) }
  Place { host, port } = parse(tidy) else return tidy
  if port == 443 { host } else { "{host}:{port}" }
}

// Earlier releases recorded malformed endpoints, and listed them like this.
fn tidy_malformed(endpoint: Str) -> Text {
  place = without_path(endpoint)
  whole: Text = if place.contains("://") { place } else { "https://{place}" }
  parts = url.parse(whole) else return place
  scheme = parts.normalized_scheme() else return place
  host = parts.normalized_host() else return place

  var address: Text = if scheme == "https" { host } else { "{scheme}://{host}" }
  default_port = if scheme == "https" { 443 } else if scheme == "http" { 80 } else { none }
  if parts.port is some(port) and port != default_port { address.add(":{port}") }
  address
}

fn without_path(endpoint: Str) -> Text {
  (scheme, after_colon) = endpoint.cut(':')
  if not scheme.has('/') and after_colon?.strip_prefix("//") is some(rest) {
    return "{scheme}://{rest.cut('/').0}"
  }

  endpoint.cut('/').0
}
