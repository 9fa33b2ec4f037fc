// What researchers are told of dividends.
import server/scenarios { Reply, TestClient, kill, start, wait }
import ./helpers {
  add_company, column, day, dividend, draft, history, member, price, publish, remove_dividend,
  split, ticker, with_server,
}

with scenarios

fn totals(client: TestClient, known_at: Str, period: Str = "") -> Text {
  column(history(client, known_at, "&dividends=true{period}"), "prices", "total_return_close")
}

// Releases three closes, and then a dividend. Returns the two moments.
fn pay_dividend(lea: TestClient) -> (Text, Text) {
  unpaid = publish(lea, [
    add_company("acme"),
    ticker("acme", "2020-01-02", "ACM"),
    price("acme", "2024-05-31", "110"),
    price("acme", "2024-06-03", "100"),
    price("acme", "2024-06-04", "96"),
  ])
  (unpaid, publish(lea, [dividend("acme", "2024-06-04", "4")]))
}

test "a dividend adjusts the earlier totals, from the moment of its release" {
  with_server(() => {
    lea = member("lea", "lead")
    (unpaid, paid) = pay_dividend(lea)
    for path in ["/companies/acme", "/tickers/ACM"] {
      reply = lea.get("{path}/history?known_at={paid}&dividends=true")
      expect column(reply, "prices", "total_return_close") == "105.600000 96.000000 96.000000"
      expect column(reply, "prices", "adjusted_close") == "110.000000 100.000000 96.000000"
      expect reply.json_at("dividends") == `[{"date":"2024-06-04","amount":4.000000}]`

      compared = "{path}/comparison?before={unpaid}&after={paid}"
      expect column(lea.get("{compared}&dividends=true"), "differences", "date")
        == "2024-05-31 2024-06-03"
      expect lea.get(compared).json_at("differences") == "[]"
    }

    expect history(lea, unpaid, "&dividends=true").json_at("dividends") == "[]"
    expect totals(lea, unpaid) == "110.000000 100.000000 96.000000"
  })
}

test "dividends are shown only if they're asked for, by just the word true" {
  with_server(() => {
    lea = member("lea", "lead")
    (unpaid, paid) = pay_dividend(lea)
    for path in ["/companies/acme", "/tickers/ACM"] {
      for asked in [
        "{path}/history?known_at={paid}",
        "{path}/comparison?before={unpaid}&after={paid}",
      ] {
        plain = lea.get(asked)
        expect not plain.contains("dividends") and not plain.contains("total_return_close")
        expect lea.get("{asked}&dividends=false").body == plain.body
        for value in ["=maybe", "=", "", "=1", "=0", "=on", "=off", "=yes", "=TRUE", "=true%20"] {
          expect (value, lea.get("{asked}&dividends{value}").status()) == (value, 400)
        }
      }
    }
  })
}

test "a dividend applies once, however it or its base is corrected" {
  with_server(() => {
    lea = member("lea", "lead")
    (unpaid, paid) = pay_dividend(lea)
    rebased = publish(lea, [price("acme", "2024-06-03", "104")])
    expect totals(lea, rebased) == "105.769231 100.000000 96.000000"

    // The dividend and its base are both after this period.
    expect totals(lea, rebased, "&to=2024-05-31") == "105.769231"
    compared = "/companies/acme/comparison?before={paid}&after={rebased}&to=2024-05-31"
    expect column(lea.get("{compared}&dividends=true"), "differences", "date") == "2024-05-31"

    answers = [unpaid, paid, rebased].map(
      known_at => (known_at, history(lea, known_at, "&dividends=true").body)
    )
    expect totals(lea, publish(lea, [dividend("acme", "2024-06-04", "8")]))
      == "101.538462 96.000000 96.000000"

    removal = [remove_dividend("acme", "2024-06-04")]
    expect totals(lea, publish(lea, removal)) == "110.000000 104.000000 96.000000"
    expect column(lea.get("{draft(lea, removal)}/preview"), "conflicts", "type")
      == "nothing_to_remove"

    kill()
    start([])
    for (known_at, answer) in answers {
      expect history(lea, known_at, "&dividends=true").body == answer
    }
  })
}

test "a share that pays a dividend and consolidates on one day shows no loss" {
  with_server(() => {
    lea = member("lea", "lead")
    _ = publish(lea, [
      add_company("acme"),
      price("acme", "2024-06-03", "240"),
      price("acme", "2024-06-04", "240"),
      dividend("acme", "2024-06-04", "60"),
      split("acme", "2024-06-04", 3, 4),
    ])
    expect totals(lea, "latest") == "240.000000 240.000000"
    expect column(history(lea, "latest", "&dividends=true"), "prices", "adjusted_close")
      == "320.000000 240.000000"
  })
}

test "a dividend adjusts nothing until its date, or if there's no close before it" {
  with_server(() => {
    lea = member("lea", "lead")
    _ = publish(lea, [add_company("acme"), price("acme", "2024-06-03", "100")])
    _ = publish(lea, [dividend("acme", "2024-06-03", "500"), dividend("acme", "2199-01-04", "10")])
    expect column(
      history(lea, "latest", "&dividends=true&from=2025-01-01&to=2025-01-01"),
      "dividends",
      "date",
    ) == "2024-06-03 2199-01-04"
    expect totals(lea, "latest") == "100.000000"

    _ = publish(lea, [dividend("acme", "2027-03-02", "1")])
    expect totals(lea, "latest") == "100.000000"
    wait(15h)
    expect totals(lea, "latest") == "99.000000" and totals(lea, "2027-03-01") == "100.000000"
  })
}

test "a total is rounded only once" {
  with_server(() => {
    lea = member("lea", "lead")
    _ = publish(lea, [
      add_company("acme"),
      price("acme", "2024-06-03", "100"),
      dividend("acme", "2024-06-04", "2"),
      split("acme", "2024-06-04", 3, 1),
    ])
    expect totals(lea, "latest") == "32.666667"
  })
}

test "a tie is rounded to even, and a comparison goes by the rounded totals" {
  with_server(() => {
    lea = member("lea", "lead")
    tied = publish(lea, [
      add_company("acme"),
      price("acme", "2024-06-03", "0.000005"),
      price("acme", "2024-06-04", "0.000002"),
      dividend("acme", "2024-06-05", "0.000001"),
    ])
    expect totals(lea, tied) == "0.000002 0.000001"

    // This takes a thousandth off each exact total.
    _ = publish(lea, [price("acme", "2024-06-06", "1"), dividend("acme", "2024-06-07", "0.001")])
    compared = lea.get("/companies/acme/comparison?before={tied}&after=latest&dividends=true")
    expect column(compared, "differences", "date") == "2024-06-06"
  })
}

test "a long history has all of its 1,000 dividends" {
  set_time_limit(2m)
  with_server(() => {
    lea = member("lea", "lead")
    _ = publish(
      lea,
      [add_company("acme")] + List.filled_by(9_000, i => price("acme", day(i), "100")),
    )
    _ = publish(lea, List.filled_by(1_000, i => dividend("acme", day(9 * i + 8), "0.1")))
    reply = history(lea, "latest", "&dividends=true")
    expect reply.text_at("prices.0.total_return_close") == "36.769542"
    expect reply.text_at("prices.8999.total_return_close") == "100.000000"

    path = draft(lea, [dividend("acme", "2000-01-02", "0.1")])
    expect column(lea.get("{path}/preview"), "conflicts", "type") == "too_many_dividends"
  })
}
