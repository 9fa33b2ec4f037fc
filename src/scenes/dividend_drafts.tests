// Drafting and releasing dividends, and what stops a release.
import server/scenarios { TestClient, kill, start }
import ./helpers {
  add_company, approval, column, conflicts, day, dividend, draft, draft_body, draft_conflicts,
  member, price, publish, remove_dividend, remove_price, remove_split, split, with_server,
}

with scenarios

test "a bad dividend is refused" {
  with_server(() => {
    lea = member("lea", "lead")
    for amount in ["0", "-1", "0.0000001", "1000000000"] {
      expect lea.post("/drafts", draft_body([dividend("acme", "2024-06-04", amount)])).status()
        == 400
    }

    paid = dividend("acme", "2024-06-04", "4")
    for again in [paid, remove_dividend("acme", "2024-06-04")] {
      reply = lea.post("/drafts", draft_body([paid, again]))
      expect reply.status() == 400 and reply.text_at("error") == "repeated_change"
    }

    expect draft_conflicts(lea, [paid]) == `[{"type":"unknown_company","change":0}]`

    // A day's price, split and dividend are three different things.
    same_day = [price("acme", "2024-06-04", "1"), split("acme", "2024-06-04", 2, 1), paid]
    expect draft_conflicts(lea, same_day + [add_company("acme")]) == "[]"
  })
}

test "a dividend can be removed only while it's there" {
  with_server(() => {
    lea = member("lea", "lead")
    _ = publish(lea, [add_company("acme"), dividend("acme", "2199-01-04", "4")])
    kill()
    start([])
    expect column(lea.get("/releases/1"), "changes", "type") == "add_company dividend"

    nothing = `[{"type":"nothing_to_remove","change":0}]`
    expect draft_conflicts(lea, [remove_dividend("acme", "2199-01-05")]) == nothing
    _ = publish(lea, [remove_dividend("acme", "2199-01-04")])
    expect draft_conflicts(lea, [remove_dividend("acme", "2199-01-04")]) == nothing
  })
}

fn too_large(date: Str) -> Text {
  `[{"type":"dividend_too_large","company":"acme","date":"` + date + `"}]`
}

// Expects that Acme's jumps and its own preview are withheld, and that the draft isn't released.
fn expect_stopped(lea: TestClient, changes: [Text], expected: Str) {
  path = draft(lea, changes)
  preview = lea.get("{path}/preview")
  expect preview.json_at("conflicts") == expected and preview.json_at("unexplained_jumps") == "[]"

  released = lea.post("{path}/release", approval(lea, path, accepts_jumps: true))
  for reply in [lea.get("{path}/preview/acme"), released] {
    expect reply.status() == 409 and reply.text_at("error") == "conflicts"
  }
}

test "a base is carried through the splits and dividends since its close" {
  with_server(() => {
    lea = member("lea", "lead")
    others = [
      add_company("acme"),
      price("acme", "2024-06-03", "100"),
      dividend("acme", "2024-06-04", "10"),
      split("acme", "2024-06-05", 2, 1),
      price("acme", "2024-06-07", "40"),
    ]
    expect_stopped(lea, others + [dividend("acme", "2024-06-06", "45")], too_large("2024-06-06"))
    expect draft_conflicts(lea, others + [dividend("acme", "2024-06-06", "44.999999")]) == "[]"

    // On the day of the split, it's paid on the old shares.
    expect_stopped(lea, others + [dividend("acme", "2024-06-05", "90")], too_large("2024-06-05"))
    expect draft_conflicts(lea, others + [dividend("acme", "2024-06-05", "89.999999")]) == "[]"
  })
}

test "a change to a price, a split or another dividend can leave a dividend too large" {
  with_server(() => {
    lea = member("lea", "lead")
    _ = publish(lea, [
      add_company("acme"),
      price("acme", "2024-05-31", "3"),
      price("acme", "2024-06-03", "100"),
      dividend("acme", "2024-06-05", "4"),
    ])
    for change in [
      price("acme", "2024-06-04", "4"),
      remove_price("acme", "2024-06-03"),
      split("acme", "2024-06-04", 25, 1),
      dividend("acme", "2024-06-04", "96"),
    ] {
      expect_stopped(lea, [change], too_large("2024-06-05"))
      expect draft_conflicts(lea, [change, remove_dividend("acme", "2024-06-05")]) == "[]"
    }
  })
}

test "the earliest dividend that's too large is named, even if it's still to come" {
  with_server(() => {
    lea = member("lea", "lead")
    _ = publish(lea, [
      add_company("acme"),
      dividend("acme", "2024-06-03", "500"),  // There's no close before it.
      price("acme", "2024-06-03", "100"),
      split("acme", "2100-01-04", 1, 10),
      dividend("acme", "2199-01-04", "500"),
    ])
    expect_stopped(lea, [remove_split("acme", "2100-01-04")], too_large("2199-01-04"))

    crash = price("acme", "2024-06-04", "50")
    expect_stopped(lea, [crash], too_large("2199-01-04"))
    expect_stopped(lea, [crash, price("acme", "2024-05-31", "100")], too_large("2024-06-03"))

    // Another company's jumps and preview are still given.
    bolt = [add_company("bolt"), price("bolt", "2024-06-03", "1"), price("bolt", "2024-06-04", "2")]
    path = draft(lea, bolt + [crash])
    expect column(lea.get("{path}/preview"), "unexplained_jumps", "company") == "bolt"
    expect lea.get("{path}/preview/bolt").status() == 200
  })
}

test "two drafts that are each safe can't together leave a dividend too large" {
  with_server(() => {
    lea = member("lea", "lead")
    _ = publish(lea, [add_company("acme"), price("acme", "2024-06-03", "100")])
    paths = ["2024-06-04", "2024-06-05"].map(date => draft(lea, [dividend("acme", date, "50")]))
    approved = approval(lea, paths[0])
    expect lea.post("{paths[0]}/release", approved).status() == 201
    expect lea.post("{paths[1]}/release", approved).text_at("error") == "stale_preview"
    expect conflicts(lea, paths[1]) == too_large("2024-06-05")
  })
}

test "a company has at most 1,000 dividends" {
  with_server(() => {
    lea = member("lea", "lead")
    _ = publish(lea, [add_company("acme"), price("acme", day(0), "100")])
    _ = publish(lea, List.filled_by(1_000, i => dividend("acme", day(i + 2), "0.01")))
    too_many = `[{"type":"too_many_dividends","company":"acme"}]`
    for amount in ["0.01", "100"] {
      expect_stopped(lea, [dividend("acme", day(1), amount)], too_many)
    }

    expect draft_conflicts(lea, [dividend("acme", day(2), "1")]) == "[]"
    expect draft_conflicts(lea, [dividend("acme", day(1), "1"), remove_dividend("acme", day(2))])
      == "[]"

    path = draft(lea, List.filled_by(101, i => split("acme", day(i + 1), 2, 1)))
    expect column(lea.get("{path}/preview"), "conflicts", "type")
      == "too_many_splits dividend_too_large"
  })
}
