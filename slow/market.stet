// Loads 50 years of a market of 10,000 companies into the built server, and times corrections of
// its old days. It takes a few minutes, so the gate leaves it out. README.md says how to run it.
import exec
import json { Json }
import web
import ../test/built_server { add_company, change, draft, log_in, preview_time, release, start }

type Money = Decimal(6)

data Conflict { company: Text, date: Text }
data Jump { company: Text }
data Preview is Json { conflicts: List<Conflict>, unexplained_jumps: List<Jump> }
data Row { total_return_close: Money }
data History is Json { prices: List<Row> }

const company_count = 10_000

fn price(company: Int, date: Str, close: Int) -> Text {
  change("price", company, date).put("close", close).finish()
}

// A close on the first day of each quarter, and a dividend on the next.
fn history(company: Int) -> List<Text> {
  var changes = List<Text>()
  for year in 1977..=2026 {
    for month in ["01", "04", "07", "10"] {
      changes.push(price(company, "{year}-{month}-01", 100))
      changes.push(change("dividend", company, "{year}-{month}-02").put("amount", 1).finish())
    }
  }

  changes
}

fn corrections(count: Size, date: Str) -> List<Text> {
  List.filled_by(count, company => price(company, date, 101))
}

fn first_total(api: web.Client) -> Text {
  found = api.get_json<History>("/companies/c0/history?known_at=latest&dividends=true")
  "{found.prices[0].total_return_close}"
}

fn main() {
  server = start()
  api = log_in()
  _ = release(api, draft(api, List.filled_by(company_count, add_company)))
  for first in 0..company_count by 25 {
    _ = release(api, draft(api, List.filled_by(25, i => first + i).flat_map(history)))
  }

  usual = preview_time(api, draft(api, corrections(company_count, "2026-10-01")))
  Console.print("The latest day took {usual}.")
  ids = [
    corrections(company_count, "1977-01-01"),
    corrections(company_count, "2002-01-01"),
    corrections(5_000, "1977-01-01") + corrections(5_000, "2026-10-01"),
  ].map(changes => draft(api, changes))

  for id in ids {
    taken = preview_time(api, id)
    Console.print("An old day took {taken}.")
    if taken > usual * 2 { panic("an old day's preview is slow") }

    preview = api.get_json<Preview>("/drafts/{id}/preview")
    if not preview.conflicts.is_empty() or not preview.unexplained_jumps.is_empty() {
      panic("a harmless correction is flagged")
    }
  }

  crash = draft(api, [price(0, "2002-01-01", 1)])
  if api.get_json<Preview>("/drafts/{crash}/preview").conflicts
      != [Conflict { company: "c0", date: "2002-01-02" }] {
    panic("a dividend that's too large is missed")
  }

  if first_total(api) != "13.397967" { panic("the first total is wrong") }
  began = Clock.monotonic()
  _ = release(api, ids[0])
  taken = Clock.monotonic() - began
  Console.print("Its preview and its release took {taken}.")
  if taken > usual * 4 { panic("an old day's release is slow") }
  if first_total(api) != "13.533300" { panic("the corrected total is wrong") }

  _ = exec.stop(server, :term, 10s)
}
