// A draft mustn't undo something that was released after its steward last saved it.
import tasks
import server/scenarios { TestClient, kill, move_clock, start, wait }
import ./helpers {
  add_company, approval, closes, column, conflicts, delist, dividend, draft, draft_body, history,
  member, name_company, price, publish, release, remove_price, split, ticker, with_server,
}

with scenarios

fn close(amount: Str) -> Text { price("acme", "2024-06-03", amount) }

// Returns a lead, who has released a close of 100 on 2024-06-03.
fn after_first_close() -> TestClient {
  lea = member("lea", "lead")
  _ = publish(lea, [add_company("acme"), close("100")])
  lea
}

const first_is_overtaken = `[{"type":"overtaken","change":0}]`

test "a draft can't undo a newer correction, until it's saved again" {
  with_server(() => {
    (sam, lea) = (member("sam", "steward"), member("lea", "lead"))
    _ = publish(lea, [add_company("acme"), close("110")])
    changes = [price("acme", "2024-06-04", "105"), close("111")]
    path = draft(sam, changes)
    _ = publish(lea, [price("acme", "2024-06-05", "106"), dividend("acme", "2024-06-03", "1")])
    expect conflicts(sam, path) == "[]"

    _ = publish(lea, [close("112")])
    expect conflicts(sam, path) == `[{"type":"overtaken","change":1}]`
    kill()
    start([])
    expect conflicts(sam, path) == `[{"type":"overtaken","change":1}]`

    refused = lea.post("{path}/release", approval(lea, path, accepts_jumps: true))
    expect refused.status() == 409 and refused.text_at("error") == "conflicts"
    expect closes(history(lea, "latest")) == "112.000000 106.000000"

    expect sam.put(path, draft_body(changes)).int_at("revision") == 2
    expect conflicts(sam, path) == "[]" and release(lea, path).status() == 201
    expect closes(history(lea, "latest")) == "111.000000 105.000000 106.000000"
  })
}

test "each kind of change is overtaken, unless it has a conflict of its own" {
  removal = remove_price("acme", "2024-06-03")
  rename = name_company("rename_company", "acme", "Apex")
  cases = [
    (removal, close("101"), "overtaken"),
    (close("101"), removal, "overtaken"),
    (close("101"), close("101"), "overtaken"),
    (split("acme", "2024-06-04", 2, 1), split("acme", "2024-06-04", 3, 1), "overtaken"),
    (dividend("acme", "2024-06-04", "1"), dividend("acme", "2024-06-04", "2"), "overtaken"),
    (ticker("acme", "2024-06-04", "ACM"), delist("acme", "2024-06-04"), "overtaken"),
    (rename, rename, "overtaken"),
    (name_company("rename_company", "bolt", "Bolt"), add_company("bolt"), "overtaken"),
    (removal, removal, "nothing_to_remove"),
    (add_company("bolt"), add_company("bolt"), "company_exists"),
  ]
  (drafted, released, conflict) = cases[each(0..cases.size)]
  with_server(() => {
    lea = after_first_close()
    path = draft(lea, [drafted])
    _ = publish(lea, [released])
    expect conflicts(lea, path) == "[\{\"type\":\"{conflict}\",\"change\":0\}]"
    expect release(lea, path).text_at("error") == "conflicts"
  })
}

test "an overtaken draft still shows its jumps, and its effect on a company" {
  with_server(() => {
    lea = after_first_close()
    path = draft(lea, [close("50")])
    _ = publish(lea, [close("101"), price("acme", "2024-06-04", "102")])
    expect conflicts(lea, path) == first_is_overtaken
    expect column(lea.get("{path}/preview"), "unexplained_jumps", "date") == "2024-06-04"
    expect column(lea.get("{path}/preview/acme"), "differences", "before.close") == "101.000000"
  })
}

test "the order of a save and a release decides, and not the clock" {
  with_server(() => {
    lea = after_first_close()
    wait(2h)
    earlier = draft(lea, [close("101")])
    move_clock(-1h)
    _ = publish(lea, [close("102")])
    move_clock(-1h)
    later = draft(lea, [close("103")])
    expect conflicts(lea, earlier) == first_is_overtaken and conflicts(lea, later) == "[]"
  })
}

test "when two corrections of one close are released at once, neither undoes the other" {
  with_server(() => {
    leads = [after_first_close(), member("lou", "lead")]
    paths = [draft(leads[0], [close("101")]), draft(leads[1], [close("102")])]

    // Each lead also tries the number that the other's release would get.
    statuses = simulate(only: [], () => tasks.map_index(4, i => {
      body = "\{\"revision\":1,\"based_on\":{1 + i / 2}\}"
      leads[i % 2].post("{paths[i % 2]}/release", body).status()
    }))

    expect statuses.count(it => it == 201) == 1
    loser = if closes(history(leads[0], "latest")) == "101.000000" { 1 } else { 0 }
    expect conflicts(leads[loser], paths[loser]) == first_is_overtaken
  })
}
