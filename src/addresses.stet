// An endpoint is stored as it was written, and one place can be written in several ways.
import url

// Returns the spelling that all of those ways share, which has no path. A text that isn't an
// address only loses its path.
pub fn plain(endpoint: Str) -> Text {
  place = without_path(endpoint)
  whole: Text = if place.contains("://") { place } else { "https://{place}" }
  parts = url.parse(whole) else return place
  scheme = parts.normalized_scheme() else return place
  host = parts.normalized_host() else return place

  var address: Text = if scheme == "https" { host } else { "{scheme}://{host}" }
  usual_port = if scheme == "https" { 443 } else if scheme == "http" { 80 } else { none }
  if parts.port is some(port) and port != usual_port { address.add(":{port}") }
  address
}

fn without_path(endpoint: Str) -> Text {
  (scheme, after_colon) = endpoint.cut(':')
  if not scheme.has('/') and after_colon?.strip_prefix("//") is some(rest) {
    return "{scheme}://{rest.cut('/').0}"
  }

  endpoint.cut('/').0
}
