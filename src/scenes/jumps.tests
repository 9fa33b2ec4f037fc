import server/scenarios { TestClient }
import ./helpers {
  add_company, approval, column, draft, draft_body, explain_jump, member, price, publish, release,
  remove_price, remove_split, split, with_server,
}

with scenarios

fn flagged(client: TestClient, changes: [Text]) -> Text {
  column(client.get("{draft(client, changes)}/preview"), "unexplained_jumps", "date")
}

test "a wrong price, and a split that's missing, misplaced or doubled, are flagged" {
  with_server(() => {
    lea = member("lea", "lead")
    closes = [("04", "100"), ("05", "100"), ("08", "50"), ("11", "60"), ("12", "70")]
    prices =
      [add_company("acme")] + closes.map(((day, close)) => price("acme", "2027-01-{day}", close))
    the_split = split("acme", "2027-01-07", 2, 1)
    expect flagged(lea, prices) == "2027-01-08"
    expect flagged(lea, prices + [the_split]) == ""
    expect flagged(lea, prices + [split("acme", "2027-01-05", 2, 1)]) == "2027-01-05 2027-01-08"

    _ = publish(lea, prices + [the_split])
    expect flagged(lea, [price("acme", "2027-01-05", "1000")]) == "2027-01-05 2027-01-08"
    expect flagged(lea, [split("acme", "2027-01-08", 2, 1)]) == "2027-01-08"
    expect flagged(lea, [remove_split("acme", "2027-01-07")]) == "2027-01-08"
    expect flagged(lea, [remove_price("acme", "2027-01-11")]) == "2027-01-12"
  })
}

test "a jump is released only once it's explained or accepted" {
  with_server(() => {
    (sam, lea) = (member("sam", "steward"), member("lea", "lead"))
    _ = publish(lea, [add_company("acme"), price("acme", "2027-01-04", "100")])
    crash = price("acme", "2027-01-05", "40")
    path = draft(sam, [crash, explain_jump("acme", "2027-01-04", "The wrong day")])
    expect release(lea, path).text_at("error") == "unexplained_jumps"

    _ = sam.put(path, draft_body([crash, explain_jump("acme", "2027-01-05", "Profit warning")]))
    expect column(lea.get("{path}/preview"), "explained_jumps", "explanation") == "Profit warning"
    expect release(lea, path).int_at("unexplained_jumps") == 0

    // That jump isn't raised again for the next day's price, but its reason excuses no other.
    expect flagged(sam, [price("acme", "2027-01-06", "41")]) == ""
    slip = draft(sam, [price("acme", "2027-01-05", "4")])
    expect release(lea, slip).text_at("error") == "unexplained_jumps"
    accepted = lea.post("{slip}/release", approval(lea, slip, accepts_jumps: true))
    expect accepted.int_at("unexplained_jumps") == 1
  })
}

test "a blank reason explains nothing" {
  with_server(() => {
    lea = member("lea", "lead")
    _ = publish(lea, [add_company("acme"), price("acme", "2027-01-04", "100")])
    for reason in [" ", "\t\n", "\u{a0}"] {
      changes = [price("acme", "2027-01-05", "1"), explain_jump("acme", "2027-01-05", reason)]
      expect flagged(lea, changes) == "2027-01-05"
      expect release(lea, draft(lea, changes)).text_at("error") == "unexplained_jumps"
    }
  })
}
