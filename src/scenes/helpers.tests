// Helpers for the scenes, which run the real server on a simulated network, disk and clock. Each
// scene starts on Monday 2027-03-01, just after 09:00 UTC.
import json
import time { Date }
import server/scenarios { Reply, TestClient, anonymous, as_user, wait }

import ../main

pub fn with_server(scene: fn()) {
  scenarios.run(main.main, settings: ["ADMIN_NAME=admin", "ADMIN_PASSWORD=admin password"], scene)
}

pub fn try_log_in(name: Str, password: Str) -> Reply {
  anonymous().post("/login", json.object().put("name", name).put("password", password).finish())
}

pub fn log_in(name: Str) -> TestClient {
  as_user(name).with_login(try_log_in(name, "{name} password"))
}

// Returns the id of the admin that the server starts with, while that's its only member.
pub fn first_admin_id(admin: TestClient) -> Text { admin.get("/members").text_at("items.0.id") }

// Has the admin add a member, and returns their id.
pub fn add_member(admin: TestClient, name: Str, role: Str) -> Text {
  body = json.object().put("name", name).put("password", "{name} password").put("role", role)
  admin.post("/members", body.finish()).text_at("id")
}

pub fn set_access(admin: TestClient, id: Str, role: Str, disabled: Bool = false) -> Reply {
  body = json.object().put("role", role).put("disabled", disabled)
  admin.put("/members/{id}/access", body.finish())
}

// Returns a new member who has logged in.
pub fn member(name: Str, role: Str) -> TestClient {
  _ = add_member(log_in("admin"), name, role)
  log_in(name)
}

// `kind` is add_company or rename_company.
pub fn name_company(kind: Str, company: Str, name: Str) -> Text {
  json.object().put("type", kind).put("company", company).put("name", name).finish()
}

pub fn add_company(company: Str) -> Text { name_company("add_company", company, "{company} plc") }

// Returns a date that's counted from the start of 2000.
pub fn day(number: Int) -> Text {
  "{Date { year: 2000, month: 1, day: 1 }.plus_days(number) else panic("that's a date")}"
}

// A change about one day. `rest` has its other fields, each after a comma.
fn dated(kind: Str, company: Str, date: Str, rest: Str = "") -> Text {
  "\{\"type\":\"{kind}\",\"company\":\"{company}\",\"date\":\"{date}\"{rest}\}"
}

pub fn price(company: Str, date: Str, close: Str) -> Text {
  dated("price", company, date, ",\"close\":{close}")
}

pub fn remove_price(company: Str, date: Str) -> Text { dated("remove_price", company, date) }

pub fn split(company: Str, date: Str, new_shares: Int, old_shares: Int) -> Text {
  dated("split", company, date, ",\"new_shares\":{new_shares},\"old_shares\":{old_shares}")
}

pub fn remove_split(company: Str, date: Str) -> Text { dated("remove_split", company, date) }

pub fn dividend(company: Str, date: Str, amount: Str) -> Text {
  dated("dividend", company, date, ",\"amount\":{amount}")
}

pub fn remove_dividend(company: Str, date: Str) -> Text { dated("remove_dividend", company, date) }

pub fn ticker(company: Str, date: Str, symbol: Str) -> Text {
  dated("ticker", company, date, ",\"ticker\":\"{symbol}\"")
}

pub fn delist(company: Str, date: Str) -> Text { dated("delist", company, date) }

pub fn remove_ticker(company: Str, date: Str) -> Text { dated("remove_ticker", company, date) }

pub fn explain_jump(company: Str, date: Str, reason: Str) -> Text {
  dated("explain_jump", company, date, ",\"reason\":{json.quote(reason)}")
}

pub fn draft_body(changes: [Text]) -> Text {
  `{"title":"Fixes","changes":[` + changes.join(",") + "]\}"
}

// Saves a draft, and returns its path.
pub fn draft(steward: TestClient, changes: [Text]) -> Text {
  "/drafts/{steward.post("/drafts", draft_body(changes)).text_at("id")}"
}

// Returns the conflicts in a saved draft's preview, as JSON.
pub fn conflicts(steward: TestClient, path: Str) -> Text {
  steward.get("{path}/preview").json_at("conflicts")
}

// Saves a new draft, and returns its conflicts.
pub fn draft_conflicts(steward: TestClient, changes: [Text]) -> Text {
  conflicts(steward, draft(steward, changes))
}

// Returns the body of a request that releases a draft, as its preview is now.
pub fn approval(lead: TestClient, path: Str, accepts_jumps: Bool = false) -> Text {
  preview = lead.get("{path}/preview")
  json.object()
    .put("revision", preview.int_at("revision"))
    .put("based_on", preview.int_at("based_on"))
    .put("accept_unexplained_jumps", accepts_jumps)
    .finish()
}

pub fn release(lead: TestClient, path: Str) -> Reply {
  lead.post("{path}/release", approval(lead, path))
}

// Drafts and releases these changes, whatever their jumps, and returns the moment of their release.
pub fn publish(lead: TestClient, changes: [Text]) -> Text {
  path = draft(lead, changes)
  lead.post("{path}/release", approval(lead, path, accepts_jumps: true)).text_at("released_at")
}

// Asks for Acme's history. `options` has any other parts of the query, each after an ampersand.
pub fn history(client: TestClient, known_at: Str, options: Str = "") -> Reply {
  client.get("/companies/acme/history?known_at={known_at}{options}")
}

pub fn filled_history(client: TestClient, known_at: Str, options: Str = "") -> Reply {
  history(client, known_at, "&fill=true{options}")
}

pub fn closes(reply: Reply) -> Text { column(reply, "prices", "close") }

// Returns one field of each item of a list in a reply, with spaces between them.
pub fn column(reply: Reply, list: Str, field: Str) -> Text {
  List.filled_by(reply.int_at("{list}.size"), i => reply.text_at("{list}.{i}.{field}")).join(" ")
}

pub fn moment_at(reply: Reply, field: Str) -> Moment {
  time.parse(reply.text_at(field)) else panic("that's a time")
}

// Adds Acme, with closes of 100 and 101.
pub fn two_closes() -> List<Text> {
  [add_company("acme"), price("acme", "2027-01-04", "100"), price("acme", "2027-01-05", "101")]
}

// Makes releases 1 to 3, a minute apart, and returns their moments.
pub fn publish_three(lea: TestClient) -> List<Text> {
  ["acme", "bolt", "cask"].map(company => {
    wait(1m)
    publish(lea, [add_company(company)])
  })
}
