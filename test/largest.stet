// Runs the largest drafts and histories that the limits allow through the built server, and then
// kills it, to see that they're really on the disk.
import exec
import json { Json }
import settings
import time { Date }
import unix
import web

data Session is Json { token: Text }
data Draft is Json { id: Text }
data Preview is Json { revision: Int, based_on: Int }
pub data Release is Json { number: Int, released_at: Text }
data Row { date: Text }
data History is Json { prices: List<Row> }
data Comparison is Json { differences: List<Row> }

const max_changes = 10_000
const day_count = 46_000  // This reaches from 1900 to the end of 2025.

// Starts the server, and waits until it says that it's ready.
pub fn start() -> exec.Child {
  program = settings.program("PROGRAM") else panic("PROGRAM isn't set")
  options = exec.Start {
    output: :pipe,
    error: :inherit,
    overrides: exec.any_environment(),
    env: [
      exec.Variable { name: "ADMIN_NAME", value: "admin" },
      exec.Variable { name: "ADMIN_PASSWORD", value: "a long password" },
    ],
  }

  :started(server) = exec.start(program, options) else panic("the server didn't start")
  if Exec.stream(server, :output)?.next() is none { panic("the server didn't start") }
  server
}

pub fn log_in() -> web.Client {
  url = settings.url("URL") else panic("URL isn't set")
  var api = web.Client { site: web.site(url), timeout: 60s }
  token = api.post_json<Session>("/login", `{"name":"admin","password":"a long password"}`).token
  api.auth = web.bearer_from_secret(copy token, url)
  api
}

pub fn add_company(number: Int) -> Text {
  json.object()
    .put("type", "add_company")
    .put("company", "c{number}")
    .put("name", "x".repeat(500))
    .finish()
}

// Begins a change to the one company, on a day that's counted from the start of 1900.
fn change(kind: Str, day: Int) -> json.Writer {
  date = Date { year: 1900, month: 1, day: 1 }.plus_days(day) else panic("that's a date")
  json.object().put("type", kind).put("company", "c0").put("date", "{date}")
}

fn split(day: Int, old_shares: Int, new_shares: Int = 999_983) -> Text {
  change("split", day).put("new_shares", new_shares).put("old_shares", old_shares).finish()
}

fn explain(day: Int) -> Text {
  change("explain_jump", day).put("reason", "It's real").finish()
}

pub fn draft(api: web.Client, changes: [Text]) -> Text {
  body: Text = `{"title":"Load","changes":[` + changes.join(",") + `]}`
  api.post_json<Draft>("/drafts", body).id
}

pub fn release(api: web.Client, id: Str) -> Release {
  preview = api.get_json<Preview>("/drafts/{id}/preview")
  approval = json.object()
    .put("revision", preview.revision)
    .put("based_on", preview.based_on)
    .put("accept_unexplained_jumps", true)
  api.post_json<Release>("/drafts/{id}/release", approval.finish())
}

// Takes the best of a few tries, since the machine may be busy.
pub fn preview_time(api: web.Client, id: Str) -> Duration {
  var best = forever
  for _ in 0..3 {
    began = Clock.monotonic()
    _ = api.get_json<Preview>("/drafts/{id}/preview")
    best = min(best, Clock.monotonic() - began)
  }

  best
}

fn get_large<T: Json + Owned>(api: web.Client, path: Url) -> T {
  json.decode<T>(api.request(path, web.Request { max_body: 200_000_000 }).body)
}

fn main() {
  var server = start()
  api = log_in()
  _ = release(api, draft(api, [add_company(0)]))

  // Every price is a jump, and has 100 splits after it whose ratios hardly cancel.
  _ = release(api, draft(api, List.filled_by(100, i => split(day_count + i, 999_979 - i))))
  prices = List.filled_by(day_count, day => {
    change("price", day).put("close", if day % 2 == 0 { 1 } else { 999_999_999 }).finish()
  })

  last_part = day_count - max_changes
  for part in prices[..last_part].chunks(max_changes) { _ = release(api, draft(api, part)) }

  // The largest release doesn't slow the work that comes after it.
  waiting = draft(api, prices[last_part..])
  usual = preview_time(api, waiting)
  _ = release(api, draft(api, List.filled_by(max_changes, i => add_company(i + 1))))
  later = preview_time(api, waiting)
  if later > usual * 5 + 500ms { panic("a preview took {usual}, and now takes {later}") }
  loaded = release(api, waiting)

  // Each dividend has its own base, so none of their ratios cancel.
  dividends = List.filled_by(1_000, i => {
    change("dividend", 46 * i + 2).put("amount", 999_983 - i).finish()
  })

  _ = release(api, draft(api, dividends))

  id = draft(api, [split(day_count, 2)])
  if get_large<Comparison>(api, "/drafts/{id}/preview/c0").differences.size != day_count {
    panic("the preview leaves out some days")
  }

  _ = release(api, id)
  _ = exec.stop(server, :kill, 0s)
  server = start()

  for flag in ["false", "true"] {
    history = get_large<History>(api, "/companies/c0/history?known_at=latest&dividends={flag}")
    if history.prices.size != day_count { panic("some prices are lost") }

    compared = get_large<Comparison>(
      api,
      "/companies/c0/comparison?before={loaded.released_at}&after=latest&dividends={flag}",
    )
    if compared.differences.size != day_count { panic("the comparison leaves out some days") }
  }

  // Consolidations make each day's figures as long as they can be. They're equal, so each needs a
  // reason.
  consolidations = List.filled_by(100, i => split(day_count + i, 1_000_000, new_shares: 1))
    + List.filled_by(100, i => explain(day_count + i))
  consolidated = release(api, draft(api, consolidations))
  last = draft(api, [split(day_count, 999_999, new_shares: 1)])
  if get_large<Comparison>(api, "/drafts/{last}/preview/c0").differences.size != day_count {
    panic("the longest preview leaves out some days")
  }

  _ = release(api, last)
  longest = get_large<Comparison>(
    api,
    "/companies/c0/comparison?before={consolidated.released_at}&after=latest&dividends=true",
  )
  if longest.differences.size != day_count { panic("the longest comparison leaves out some days") }

  // Filling adds the weekdays since the last price, to the longest history.
  filled = get_large<History>(api, "/companies/c0/history?known_at=latest&dividends=true&fill=true")
  if filled.prices.size <= day_count { panic("the longest history isn't filled") }

  // On Windows, :term is a kill.
  stopped = exec.stop(server, :term, 10s)
  if stopped is not :exited(0) and Process.system() is not :windows {
    panic("the server didn't stop cleanly")
  }
}
