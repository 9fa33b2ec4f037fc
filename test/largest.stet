// Runs the largest drafts and histories that the limits allow through the built server, and then
// kills it, to see that they're really on the disk.
import exec
import json { Json }
import time { Date }
import unix
import web
import ./built_server { add_company, change, draft, log_in, preview_time, release, start }

data Row { date: Text }
data History is Json { prices: List<Row> }
data Comparison is Json { differences: List<Row> }

const max_changes = 10_000
const day_count = 46_000  // This reaches from 1900 to the end of 2025.

// Begins a change to the one company, on a day that's counted from the start of 1900.
fn change_on(kind: Str, day: Int) -> json.Writer {
  date = Date { year: 1900, month: 1, day: 1 }.plus_days(day) else panic("that's a date")
  change(kind, 0, "{date}")
}

fn split(day: Int, old_shares: Int, new_shares: Int = 999_983) -> Text {
  change_on("split", day).put("new_shares", new_shares).put("old_shares", old_shares).finish()
}

fn explain(day: Int) -> Text {
  change_on("explain_jump", day).put("reason", "It's real").finish()
}

fn get_large<T: Json + Owned>(api: web.Client, path: Url) -> T {
  json.decode<T>(api.request(path, web.Request { max_body: 200_000_000 }).body)
}

fn main() {
  var server = start()
  api = log_in()
  _ = release(api, draft(api, [add_company(0)]))

  // Every price is a jump, and has 100 splits after it whose ratios hardly cancel.
  _ = release(api, draft(api, List.filled_by(100, i => split(day_count + i, 999_979 - i))))
  prices = List.filled_by(day_count, day => {
    change_on("price", day).put("close", if day % 2 == 0 { 1 } else { 999_999_999 }).finish()
  })

  last_part = day_count - max_changes
  for part in prices[..last_part].chunks(max_changes) { _ = release(api, draft(api, part)) }

  // The largest release doesn't slow the work that comes after it.
  waiting = draft(api, prices[last_part..])
  usual = preview_time(api, waiting)
  _ = release(api, draft(api, List.filled_by(max_changes, i => add_company(i + 1))))
  later = preview_time(api, waiting)
  if later > usual * 5 + 500ms { panic("a preview took {usual}, and now takes {later}") }
  loaded = release(api, waiting)

  // Each dividend has its own base, so none of their ratios cancel.
  dividends = List.filled_by(1_000, i => {
    change_on("dividend", 46 * i + 2).put("amount", 999_983 - i).finish()
  })

  _ = release(api, draft(api, dividends))

  id = draft(api, [split(day_count, 2)])
  if get_large<Comparison>(api, "/drafts/{id}/preview/c0").differences.size != day_count {
    panic("the preview leaves out some days")
  }

  _ = release(api, id)
  _ = exec.stop(server, :kill, 0s)
  server = start()

  for flag in ["false", "true"] {
    history = get_large<History>(api, "/companies/c0/history?known_at=latest&dividends={flag}")
    if history.prices.size != day_count { panic("some prices are lost") }

    compared = get_large<Comparison>(
      api,
      "/companies/c0/comparison?before={loaded.released_at}&after=latest&dividends={flag}",
    )
    if compared.differences.size != day_count { panic("the comparison leaves out some days") }
  }

  // Consolidations make each day's figures as long as they can be. They're equal, so each needs a
  // reason.
  consolidations = List.filled_by(100, i => split(day_count + i, 1_000_000, new_shares: 1))
    + List.filled_by(100, i => explain(day_count + i))
  consolidated = release(api, draft(api, consolidations))
  last = draft(api, [split(day_count, 999_999, new_shares: 1)])
  if get_large<Comparison>(api, "/drafts/{last}/preview/c0").differences.size != day_count {
    panic("the longest preview leaves out some days")
  }

  _ = release(api, last)
  longest = get_large<Comparison>(
    api,
    "/companies/c0/comparison?before={consolidated.released_at}&after=latest&dividends=true",
  )
  if longest.differences.size != day_count { panic("the longest comparison leaves out some days") }

  // Filling adds the weekdays since the last price, to the longest history.
  filled = get_large<History>(api, "/companies/c0/history?known_at=latest&dividends=true&fill=true")
  if filled.prices.size <= day_count { panic("the longest history isn't filled") }

  // On Windows, :term is a kill.
  stopped = exec.stop(server, :term, 10s)
  if stopped is not :exited(0) and Process.system() is not :windows {
    panic("the server didn't stop cleanly")
  }
}
