import server/scenarios { TestClient }
import ./helpers {
  add_company, approval, column, dividend, draft, draft_body, explain_jump, member, price, publish,
  release, remove_dividend, remove_price, remove_split, split, with_server,
}

with scenarios

fn flagged(client: TestClient, changes: [Text]) -> Text {
  column(client.get("{draft(client, changes)}/preview"), "unexplained_jumps", "date")
}

test "a wrong price, and a split that's missing, misplaced or doubled, are flagged" {
  with_server(() => {
    lea = member("lea", "lead")
    closes = [("04", "100"), ("05", "100"), ("08", "50"), ("11", "60"), ("12", "70")]
    prices =
      [add_company("acme")] + closes.map(((day, close)) => price("acme", "2027-01-{day}", close))
    the_split = split("acme", "2027-01-07", 2, 1)
    expect flagged(lea, prices) == "2027-01-08"
    expect flagged(lea, prices + [the_split]) == ""
    expect flagged(lea, prices + [split("acme", "2027-01-05", 2, 1)]) == "2027-01-05 2027-01-08"

    _ = publish(lea, prices + [the_split])
    expect flagged(lea, [price("acme", "2027-01-05", "1000")]) == "2027-01-05 2027-01-08"
    expect flagged(lea, [split("acme", "2027-01-08", 2, 1)]) == "2027-01-08"
    expect flagged(lea, [remove_split("acme", "2027-01-07")]) == "2027-01-08"
    expect flagged(lea, [remove_price("acme", "2027-01-11")]) == "2027-01-12"
  })
}

fn flagged_factors(client: TestClient, changes: [Text]) -> Text {
  column(client.get("{draft(client, changes)}/preview"), "unexplained_jumps", "factor")
}

test "a move that a dividend accounts for isn't a jump, until the dividend is removed" {
  with_server(() => {
    lea = member("lea", "lead")
    changes = [
      add_company("acme"),
      price("acme", "2024-06-03", "240"),
      price("acme", "2024-06-04", "240"),
      dividend("acme", "2024-06-04", "60"),
      split("acme", "2024-06-04", 3, 4),
    ]
    expect flagged(lea, changes) == ""

    _ = publish(lea, changes)
    removed = [remove_dividend("acme", "2024-06-04")]
    expect flagged(lea, removed) == "2024-06-04" and flagged_factors(lea, removed) == "4/3"
    expect flagged_factors(lea, [dividend("acme", "2024-06-04", "120")]) == "2/3"

    // One on the first day of a move, or after its last, is no part of it.
    expect flagged(lea, ["03", "05"].map(day => dividend("acme", "2024-06-{day}", "120"))) == ""
  })
}

test "a jump's factor has every split and dividend that it passes over" {
  with_server(() => {
    lea = member("lea", "lead")
    others = [
      add_company("acme"),
      price("acme", "2024-06-03", "100"),
      dividend("acme", "2024-06-04", "10"),
      split("acme", "2024-06-05", 2, 1),
      dividend("acme", "2024-06-06", "5"),
    ]
    expect flagged(lea, others + [price("acme", "2024-06-07", "40")]) == ""
    expect flagged_factors(lea, others + [price("acme", "2024-06-07", "50")]) == "2/5"
  })
}

test "a jump is released only once it's explained or accepted" {
  with_server(() => {
    (sam, lea) = (member("sam", "steward"), member("lea", "lead"))
    _ = publish(lea, [add_company("acme"), price("acme", "2027-01-04", "100")])
    crash = price("acme", "2027-01-05", "40")
    path = draft(sam, [crash, explain_jump("acme", "2027-01-04", "The wrong day")])
    expect release(lea, path).text_at("error") == "unexplained_jumps"

    _ = sam.put(path, draft_body([crash, explain_jump("acme", "2027-01-05", "Profit warning")]))
    expect column(lea.get("{path}/preview"), "explained_jumps", "explanation") == "Profit warning"
    expect release(lea, path).int_at("unexplained_jumps") == 0

    // That jump isn't raised again for the next day's price, but its reason excuses no other.
    expect flagged(sam, [price("acme", "2027-01-06", "41")]) == ""
    slip = draft(sam, [price("acme", "2027-01-05", "4")])
    expect release(lea, slip).text_at("error") == "unexplained_jumps"
    accepted = lea.post("{slip}/release", approval(lea, slip, accepts_jumps: true))
    expect accepted.int_at("unexplained_jumps") == 1
  })
}

test "a blank reason explains nothing" {
  with_server(() => {
    lea = member("lea", "lead")
    _ = publish(lea, [add_company("acme"), price("acme", "2027-01-04", "100")])
    for reason in [" ", "\t\n", "\u{a0}"] {
      changes = [price("acme", "2027-01-05", "1"), explain_jump("acme", "2027-01-05", reason)]
      expect flagged(lea, changes) == "2027-01-05"
      expect release(lea, draft(lea, changes)).text_at("error") == "unexplained_jumps"
    }
  })
}
