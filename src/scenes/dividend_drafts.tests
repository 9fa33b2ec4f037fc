// Drafting and releasing dividends, and what stops a release.
import server/scenarios { TestClient, kill, start }
import ./helpers {
  add_company, column, dividend, draft, draft_body, member, price, publish, remove_dividend, split,
  with_server,
}

with scenarios

fn conflicts(client: TestClient, changes: [Text]) -> Text {
  client.get("{draft(client, changes)}/preview").json_at("conflicts")
}

test "a bad dividend is refused" {
  with_server(() => {
    lea = member("lea", "lead")
    for amount in ["0", "-1", "0.0000001", "1000000000"] {
      expect lea.post("/drafts", draft_body([dividend("acme", "2024-06-04", amount)])).status()
        == 400
    }

    paid = dividend("acme", "2024-06-04", "4")
    for again in [paid, remove_dividend("acme", "2024-06-04")] {
      reply = lea.post("/drafts", draft_body([paid, again]))
      expect reply.status() == 400 and reply.text_at("error") == "repeated_change"
    }

    expect conflicts(lea, [paid]) == `[{"type":"unknown_company","change":0}]`

    // A day's price, split and dividend are three different things.
    same_day = [price("acme", "2024-06-04", "1"), split("acme", "2024-06-04", 2, 1), paid]
    expect conflicts(lea, same_day + [add_company("acme")]) == "[]"
  })
}

test "a dividend can be removed only while it's there" {
  with_server(() => {
    lea = member("lea", "lead")
    _ = publish(lea, [add_company("acme"), dividend("acme", "2199-01-04", "4")])
    kill()
    start([])
    expect column(lea.get("/releases/1"), "changes", "type") == "add_company dividend"

    nothing = `[{"type":"nothing_to_remove","change":0}]`
    expect conflicts(lea, [remove_dividend("acme", "2199-01-05")]) == nothing
    _ = publish(lea, [remove_dividend("acme", "2199-01-04")])
    expect conflicts(lea, [remove_dividend("acme", "2199-01-04")]) == nothing
  })
}
