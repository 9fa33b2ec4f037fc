// Starts the built server and calls it, for the scripts here and in slow/.
import exec
import json { Json }
import settings
import web

data Session is Json { token: Text }
data Draft is Json { id: Text }
data Preview is Json { revision: Int, based_on: Int }
pub data Release is Json { number: Int, released_at: Text }

// Starts the server, and waits until it says that it's ready.
pub fn start() -> exec.Child {
  program = settings.program("PROGRAM") else panic("PROGRAM isn't set")
  options = exec.Start {
    output: :pipe,
    error: :inherit,
    overrides: exec.any_environment(),
    env: [
      exec.Variable { name: "ADMIN_NAME", value: "admin" },
      exec.Variable { name: "ADMIN_PASSWORD", value: "a long password" },
    ],
  }

  :started(server) = exec.start(program, options) else panic("the server didn't start")
  if Exec.stream(server, :output)?.next() is none { panic("the server didn't start") }
  server
}

pub fn log_in() -> web.Client {
  url = settings.url("URL") else panic("URL isn't set")
  var api = web.Client { site: web.site(url), timeout: 60s }
  token = api.post_json<Session>("/login", `{"name":"admin","password":"a long password"}`).token
  api.auth = web.bearer_from_secret(copy token, url)
  api
}

pub fn add_company(number: Int) -> Text {
  json.object()
    .put("type", "add_company")
    .put("company", "c{number}")
    .put("name", "x".repeat(500))
    .finish()
}

// Begins a change to one day of a company that `add_company` added.
pub fn change(kind: Str, company: Int, date: Str) -> json.Writer {
  json.object().put("type", kind).put("company", "c{company}").put("date", date)
}

pub fn draft(api: web.Client, changes: [Text]) -> Text {
  body: Text = `{"title":"Load","changes":[` + changes.join(",") + `]}`
  api.post_json<Draft>("/drafts", body).id
}

pub fn release(api: web.Client, id: Str) -> Release {
  preview = api.get_json<Preview>("/drafts/{id}/preview")
  approval = json.object()
    .put("revision", preview.revision)
    .put("based_on", preview.based_on)
    .put("accept_unexplained_jumps", true)
  api.post_json<Release>("/drafts/{id}/release", approval.finish())
}

// Takes the best of a few tries, since the machine may be busy.
pub fn preview_time(api: web.Client, id: Str) -> Duration {
  var best = forever
  for _ in 0..3 {
    began = Clock.monotonic()
    _ = api.get_json<Preview>("/drafts/{id}/preview")
    best = min(best, Clock.monotonic() - began)
  }

  best
}
