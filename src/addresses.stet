// An endpoint is stored as it was written, and one place can be written in several ways.
import url

// Returns the spelling that all of those ways share. A text that isn't an address is its own.
pub fn plain(endpoint: Str) -> Text {
  whole: Text = if endpoint.contains("://") { endpoint } else { "https://{endpoint}" }
  parts = url.parse(whole) else return endpoint
  scheme = parts.normalized_scheme() else return endpoint
  host = parts.normalized_host() else return endpoint

  var address: Text = if scheme == "https" { host } else { "{scheme}://{host}" }
  usual_port = if scheme == "https" { 443 } else if scheme == "http" { 80 } else { none }
  if parts.port is some(port) and port != usual_port { address.add(":{port}") }
  for segment in url.remove_dot_segments(parts.path).split('/') {
    if not segment.is_empty() { address.add("/{segment}") }
  }

  address
}
