import server/scenarios { TestClient }
import ./helpers {
  add_company, column, conflicts, delist, draft, draft_body, member, price, publish, release,
  remove_ticker, split, ticker, with_server,
}

with scenarios

// Acme trades as ABC, and then from 2020 as ACM. Returns the moment of the release.
fn publish_acme(lea: TestClient) -> Text {
  publish(lea, [
    add_company("acme"),
    ticker("acme", "2010-01-04", "ABC"),
    ticker("acme", "2020-01-06", "ACM"),
    price("acme", "2019-12-31", "100"),
    price("acme", "2020-01-07", "101"),
  ])
}

// Bolt takes ABC on the day that Acme gives it up.
fn publish_bolt(lea: TestClient) {
  _ = publish(lea, [
    add_company("bolt"),
    ticker("bolt", "2020-01-06", "ABC"),
    price("bolt", "2020-01-07", "8"),
    split("bolt", "2021-01-04", 2, 1),
  ])
}

test "a reused ticker never joins two companies' histories" {
  with_server(() => {
    lea = member("lea", "lead")
    before_bolt = publish_acme(lea)
    publish_bolt(lea)

    abc = "/tickers/ABC/history?known_at=latest"
    expect lea.get(abc).text_at("error") == "ambiguous_ticker"
    expect lea.get("{abc}&from=2020-01-05&to=2020-01-06").status() == 409
    expect column(lea.get("{abc}&to=2020-01-05"), "prices", "adjusted_close") == "100.000000"
    expect column(lea.get("{abc}&from=2020-01-06"), "prices", "adjusted_close") == "4.000000"
    expect lea.get("{abc}&to=2010-01-03").status() == 404
    expect column(lea.get("/tickers/ABC?known_at=latest"), "listings", "company") == "acme bolt"

    expect lea.get("/tickers/ABC/history?known_at={before_bolt}").text_at("company") == "acme"
    expect lea.get("/tickers/ABC?known_at={before_bolt}").json_at("listings")
      == `[{"company":"acme","ticker":"ABC","from":"2010-01-04","until":"2020-01-06"}]`
    expect lea.get("/tickers/ABC?known_at=2027-02-28").status() == 404
  })
}

test "a company's history runs on through a change of ticker" {
  with_server(() => {
    lea = member("lea", "lead")
    _ = publish_acme(lea)
    reply = lea.get("/tickers/ACM/history?known_at=latest")
    expect column(reply, "prices", "date") == "2019-12-31 2020-01-07"
    expect column(reply, "tickers", "ticker") == "ABC ACM"

    _ = publish(lea, [delist("acme", "2022-01-04")])
    expect lea.get("/tickers/ACM/history?known_at=latest&from=2022-01-04").status() == 404
  })
}

test "two companies can't have a ticker on the same day, but they can swap" {
  with_server(() => {
    lea = member("lea", "lead")
    _ = publish_acme(lea)
    publish_bolt(lea)
    for (change, date) in [
      (ticker("bolt", "2020-01-05", "ABC"), "2020-01-05"),
      (remove_ticker("acme", "2020-01-06"), "2020-01-06"),
    ] {
      path = draft(lea, [change])
      expect conflicts(lea, path)
        == `[{"type":"ticker_shared","ticker":"ABC","date":"` + date + `"}]`
      expect release(lea, path).text_at("error") == "conflicts"
    }

    swap = draft(lea, [ticker("acme", "2024-01-02", "ABC"), ticker("bolt", "2024-01-02", "ACM")])
    expect release(lea, swap).status() == 201
  })
}

test "a bad ticker change is refused" {
  with_server(() => {
    lea = member("lea", "lead")
    for symbol in ["", "..", "abc", "A/B"] {
      expect lea.post("/drafts", draft_body([ticker("acme", "2020-01-06", symbol)])).status() == 400
    }

    _ = publish_acme(lea)
    many = List.filled_by(99, i => ticker("acme", "{1900 + i}-01-01", "T{i}"))
    path = draft(lea, many + [remove_ticker("acme", "2020-01-07")])
    expect column(lea.get("{path}/preview"), "conflicts", "type")
      == "nothing_to_remove too_many_tickers"
  })
}
