// A split that's drafted on a new date while the old one stays would be counted twice.
import json
import server/scenarios { TestClient }
import ./helpers {
  add_company, approval, column, conflicts, dividend, draft, draft_conflicts, explain_jump, history,
  member, price, publish, release, remove_split, split, with_server,
}

with scenarios

// Returns a list with the conflict for each of these days in 2024.
fn repeated(days: [Str]) -> Text {
  found = days.map(day => {
    json.object()
      .put("type", "repeated_split")
      .put("company", "acme")
      .put("date", "2024-{day}")
      .finish()
  })

  "[{found.join(",")}]"
}

test "a split that's moved isn't released until the old one is removed" {
  with_server(() => {
    lea = member("lea", "lead")
    days = [("06-03", "110"), ("06-04", "100"), ("06-05", "100")]
    _ = publish(
      lea,
      [add_company("acme"), split("acme", "2024-06-05", 11, 10)]
        + days.map(((day, close)) => price("acme", "2024-{day}", close)),
    )

    moved = split("acme", "2024-06-04", 11, 10)
    for change in [moved, split("acme", "2024-06-04", 22, 20)] {
      path = draft(lea, [change])
      expect conflicts(lea, path) == repeated(["06-04"])

      refused = lea.post("{path}/release", approval(lea, path, accepts_jumps: true))
      expect refused.status() == 409 and refused.text_at("error") == "conflicts"

      effect = lea.get("{path}/preview/acme")
      expect effect.text_at("differences.0.date") == "2024-06-03"
      expect effect.text_at("differences.0.before.factor") == "10/11"
      expect effect.text_at("differences.0.after.factor") == "100/121"
    }

    expect release(lea, draft(lea, [moved, remove_split("acme", "2024-06-05")])).status() == 201
    expect column(history(lea, "latest"), "prices", "adjusted_close")
      == "100.000000 100.000000 100.000000"
  })
}

// Returns a lead, who has released a split of 2 for 1 on 2024-06-05.
fn after_first_split() -> TestClient {
  lea = member("lea", "lead")
  _ = publish(lea, [
    add_company("acme"),
    price("acme", "2024-05-01", "100"),
    split("acme", "2024-06-05", 2, 1),
  ])

  lea
}

test "a split repeats another that has an equal ratio, and is at most 30 days away" {
  with_server(() => {
    lea = after_first_split()
    for day in ["05-06", "07-05"] {
      expect draft_conflicts(lea, [split("acme", "2024-{day}", 2, 1)]) == repeated([day])
    }

    for day in ["05-05", "06-05", "07-06"] {
      expect draft_conflicts(lea, [split("acme", "2024-{day}", 2, 1)]) == "[]"
    }

    expect draft_conflicts(lea, [split("acme", "2024-06-06", 3, 1)]) == "[]"
    expect draft_conflicts(lea, [split("acme", "2024-06-06", 1, 2)]) == "[]"
    expect draft_conflicts(lea, [add_company("bolt"), split("bolt", "2024-06-06", 2, 1)]) == "[]"
    expect draft_conflicts(lea, [
      split("acme", "2024-09-02", 3, 1),
      split("acme", "2024-09-03", 3, 1),
    ]) == repeated(["09-02", "09-03"])
  })
}

test "a repeated split is allowed by a reason for that company and date, in its own draft" {
  with_server(() => {
    lea = after_first_split()
    again = split("acme", "2024-06-06", 2, 1)
    for others in [
      [explain_jump("acme", "2024-06-06", " "), add_company("bolt")],
      [explain_jump("acme", "2024-06-05", "Both are real"), add_company("bolt")],
      [explain_jump("bolt", "2024-06-06", "Both are real"), add_company("bolt")],
    ] {
      expect draft_conflicts(lea, [again] + others) == repeated(["06-06"])
    }

    explained = draft(lea, [again, explain_jump("acme", "2024-06-06", "Both are real")])
    expect release(lea, explained).status() == 201

    // The pair only matters to a draft that has one of them.
    expect draft_conflicts(lea, [price("acme", "2024-06-06", "25")]) == "[]"
    expect draft_conflicts(lea, [again]) == repeated(["06-06"])
  })
}

test "a repeated split hides no jump, and no conflict with dividends hides it" {
  with_server(() => {
    lea = after_first_split()
    again = split("acme", "2024-06-06", 2, 1)
    preview = lea.get("{draft(lea, [again, price("acme", "2024-06-07", "50")])}/preview")
    expect preview.json_at("conflicts") == repeated(["06-06"])
    expect column(preview, "unexplained_jumps", "date") == "2024-06-07"

    path = draft(lea, [again, dividend("acme", "2024-06-07", "25")])
    expect column(lea.get("{path}/preview"), "conflicts", "type")
      == "dividend_too_large repeated_split"
  })
}

test "a company with too many splits isn't checked for repeats" {
  with_server(() => {
    lea = after_first_split()
    old_splits = List.filled_by(99, i => split("acme", "{1900 + i}-01-01", 2, 1))
    again = [split("acme", "2024-06-06", 2, 1)]
    expect draft_conflicts(lea, again + old_splits[1..]) == repeated(["06-06"])
    expect draft_conflicts(lea, again + old_splits)
      == `[{"type":"too_many_splits","company":"acme"}]`
  })
}

test "one reason covers a repeated split and a jump, but only on its own date" {
  with_server(() => {
    lea = member("lea", "lead")
    days = [("06-03", "100"), ("06-04", "50"), ("06-05", "50")]
    _ = publish(
      lea,
      [add_company("acme")] + days.map(((day, close)) => price("acme", "2024-{day}", close)),
    )

    var changes = ["06-04", "06-05"].map(day => split("acme", "2024-{day}", 2, 1))
    unexplained = lea.get("{draft(lea, changes)}/preview")
    expect unexplained.json_at("conflicts") == repeated(["06-04", "06-05"])
    expect column(unexplained, "unexplained_jumps", "date") == "2024-06-05"

    changes.push(explain_jump("acme", "2024-06-05", "It's real"))
    half_explained = lea.get("{draft(lea, changes)}/preview")
    expect half_explained.json_at("conflicts") == repeated(["06-04"])
    expect half_explained.json_at("unexplained_jumps") == "[]"
    expect column(half_explained, "explained_jumps", "date") == "2024-06-05"

    changes.push(explain_jump("acme", "2024-06-04", "So is this"))
    path = draft(lea, changes)
    expect conflicts(lea, path) == "[]" and release(lea, path).int_at("unexplained_jumps") == 0
  })
}
