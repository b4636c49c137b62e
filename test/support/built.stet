// Starts the built server and calls it, for the scripts.
import exec
import json
import settings
import time
import web

const token = "a-token-for-this-script"

pub fn start() -> exec.Child {
  program = settings.program("PROGRAM") else panic("PROGRAM isn't set")
  options = exec.Start {
    output: :pipe,
    overrides: exec.any_environment(),
    env: [exec.Variable { name: "TOKENS", value: "ann:{token}" }],
  }

  :started(server) = exec.start(program, options) else panic("the server didn't start")
  if Exec.stream(server, :output)?.next() is none { panic("the server didn't start") }
  server
}

pub fn client() -> web.Client {
  url = settings.url("URL") else panic("URL isn't set")
  web.Client { site: web.site(url), auth: web.bearer_from_secret(token, url), timeout: 150s }
}

pub fn check(is_true: Bool, what: Literal) {
  if not is_true { panic(what) }
}

pub fn date(today: time.Date, days_ahead: Int) -> Text {
  (today.plus_days(days_ahead) else panic("the clock is far off")).text()
}

pub fn put(api: web.Client, path: Url, body: Str) {
  _ = api.request(path, web.Request { method: "PUT", body: :bytes("application/json", body) })
}

pub fn get(api: web.Client, path: Url) -> json.Doc { json.parse(api.get(path).body) }
