// Histories that fill the weekdays that have no price. 2024-06-03 is a Monday.
import json { Json }
import server/scenarios { Reply, TestClient, wait }
import ./helpers {
  add_company, column, delist, dividend, draft, filled_history, member, price, publish,
  remove_price, split, ticker, with_server,
}

with scenarios

type Money = Decimal(6)
data Row { date: Text, close: Money, filled_from: Text? }
data History is Json { prices: List<Row> }

// Returns each day's date without its year, its close, and any date that it was filled from.
fn days(reply: Reply) -> List<Text> {
  json.decode<History>(reply.body).prices.map(row => {
    source = row.filled_from.map(date => " from {date[5..]}") else ""
    "{row.date[5..]} {row.close.text().without_trailing_zeros()}{source}"
  })
}

fn three_closes() -> List<Text> {
  [
    add_company("acme"),
    ticker("acme", "2020-01-02", "ACM"),
    price("acme", "2024-06-03", "100"),
    price("acme", "2024-06-06", "102"),
    price("acme", "2024-06-11", "101"),
  ]
}

test "each weekday without a price repeats the last close, even one before the period" {
  with_server(() => {
    lea = member("lea", "lead")
    _ = publish(lea, three_closes())
    for path in ["/companies/acme", "/tickers/ACM"] {
      asked = "{path}/history?known_at=latest&fill=true"
      expect days(lea.get("{asked}&from=2024-05-27&to=2024-06-12")) == [
        "06-03 100",
        "06-04 100 from 06-03",
        "06-05 100 from 06-03",
        "06-06 102",
        "06-07 102 from 06-06",
        "06-10 102 from 06-06",
        "06-11 101",
        "06-12 101 from 06-11",
      ]
      expect days(lea.get("{asked}&from=2024-06-05&to=2024-06-05")) == ["06-05 100 from 06-03"]
      expect days(lea.get("{asked}&from=2024-06-08&to=2024-06-09")).is_empty()
    }
  })
}

test "only a history is filled, and only if it's asked for by just the word true" {
  with_server(() => {
    lea = member("lea", "lead")
    _ = publish(lea, three_closes())
    drafted = draft(lea, [price("acme", "2024-06-12", "99")])
    var refusing: List<Text> = ["{drafted}/preview/acme?"]
    for path in ["/companies/acme", "/tickers/ACM"] {
      asked = "{path}/history?known_at=latest"
      plain = lea.get(asked)
      expect plain.int_at("prices.size") == 3 and not plain.contains("filled_from")
      expect lea.get("{asked}&fill=false").body == plain.body
      for value in ["=maybe", "=", "", "=1", "=TRUE"] {
        expect (value, lea.get("{asked}&fill{value}").status()) == (value, 400)
      }

      refusing.push("{path}/comparison?before=latest&after=latest&")
    }

    for asked in refusing {
      reply = lea.get("{asked}fill=true")
      expect reply.status() == 400 and reply.text_at("error") == "unknown_name"
    }
  })
}

test "a weekend's close is shown and repeated, and one that was removed isn't" {
  with_server(() => {
    lea = member("lea", "lead")
    _ = publish(lea, three_closes())
    _ = publish(lea, [price("acme", "2024-06-08", "103"), remove_price("acme", "2024-06-06")])
    expect days(filled_history(lea, "latest", "&from=2024-06-06&to=2024-06-10"))
      == ["06-06 100 from 06-03", "06-07 100 from 06-03", "06-08 103", "06-10 103 from 06-08"]
    expect days(filled_history(lea, "latest", "&from=2024-06-07&to=2024-06-07"))
      == ["06-07 100 from 06-03"]
  })
}

test "nothing is filled while a company is delisted, though its own prices are shown" {
  with_server(() => {
    lea = member("lea", "lead")
    _ = publish(lea, [
      add_company("acme"),
      ticker("acme", "2020-01-02", "ACM"),
      delist("acme", "2024-06-05"),
      ticker("acme", "2024-06-10", "ACN"),
      price("acme", "2024-06-03", "100"),
      price("acme", "2024-06-06", "90"),
    ])
    expect days(filled_history(lea, "latest", "&to=2024-06-11")) == [
      "06-03 100",
      "06-04 100 from 06-03",
      "06-06 90",
      "06-10 90 from 06-06",
      "06-11 90 from 06-06",
    ]
  })
}

test "a filled day is adjusted for later splits and dividends" {
  with_server(() => {
    lea = member("lea", "lead")
    _ = publish(lea, [
      add_company("acme"),
      price("acme", "2024-06-03", "100"),
      price("acme", "2024-06-05", "100"),
      price("acme", "2024-06-06", "50"),
      price("acme", "2024-06-07", "48"),
      split("acme", "2024-06-06", 2, 1),
      dividend("acme", "2024-06-07", "2"),
    ])

    reply = filled_history(lea, "latest", "&to=2024-06-07&dividends=true")
    expect days(reply) == ["06-03 100", "06-04 100 from 06-03", "06-05 100", "06-06 50", "06-07 48"]
    figures = `{"date":"2024-06-04","close":100.000000,"factor":"1/2","adjusted_close":50.000000,`
    expect reply.json_at("prices.1")
      == figures + `"total_return_close":48.000000,"filled_from":"2024-06-03"}`
    expect filled_history(lea, "latest", "&to=2024-06-07").json_at("prices.1")
      == figures + `"filled_from":"2024-06-03"}`
  })
}

test "a company that has never had a ticker is filled from its first close, however old" {
  set_time_limit(2m)
  with_server(() => {
    lea = member("lea", "lead")
    _ = publish(lea, [add_company("acme")])
    expect filled_history(lea, "latest").json_at("prices") == "[]"

    _ = publish(lea, [price("acme", "1900-01-01", "100")])
    rows = json.decode<History>(filled_history(lea, "latest", "&to=2024-12-31").body).prices
    expect rows.size == 32_612 and rows.all(row => row.close == 100)
    expect rows[0].filled_from is none and rows[1..].all(row => row.filled_from == "1900-01-01")
  })
}

test "a split or a dividend among the filled days shows no gain or loss, whatever the period" {
  with_server(() => {
    lea = member("lea", "lead")
    _ = publish(lea, [
      add_company("acme"),
      price("acme", "2024-06-03", "100"),
      split("acme", "2024-06-04", 2, 1),
      dividend("acme", "2024-06-06", "2"),
      price("acme", "2024-06-07", "48"),
    ])

    whole = filled_history(lea, "latest", "&dividends=true&to=2024-06-07")
    expect column(whole, "prices", "factor") == "1/2 1/2 1/2 1/2 1/1"
    expect column(whole, "prices", "adjusted_close") == "50.000000 ".repeat(4) + "48.000000"
    expect column(whole, "prices", "total_return_close") == "48.000000 ".repeat(4) + "48.000000"
    for i in 0..5 {
      date = whole.text_at("prices.{i}.date")
      expect filled_history(lea, "latest", "&dividends=true&from={date}&to={date}")
          .json_at("prices")
        == "[{whole.json_at("prices.{i}")}]"
    }
  })
}

test "filling stops at the chosen moment's date in London, whatever today is" {
  with_server(() => {
    lea = member("lea", "lead")
    _ = publish(lea, [add_company("acme"), price("acme", "2027-02-26", "100")])
    expect days(filled_history(lea, "latest")) == ["02-26 100", "03-01 100 from 02-26"]
    expect days(filled_history(lea, "latest", "&from=2027-03-02")).is_empty()

    // By now, London is an hour ahead of UTC.
    wait(24h * 40)
    ray = member("ray", "researcher")
    expect days(filled_history(ray, "2027-03-01")) == ["02-26 100", "03-01 100 from 02-26"]
    expect days(filled_history(ray, "2027-04-06T22:59:59Z", "&from=2027-04-06"))
      == ["04-06 100 from 02-26"]
    expect days(filled_history(ray, "2027-04-06T23:00:00Z", "&from=2027-04-06"))
      == ["04-06 100 from 02-26", "04-07 100 from 02-26"]
  })
}

test "a delisting stops the filling of a company that had no ticker, until it gets one" {
  with_server(() => {
    lea = member("lea", "lead")
    _ = publish(lea, [
      add_company("acme"),
      price("acme", "2024-06-03", "100"),
      delist("acme", "2024-06-05"),
      ticker("acme", "2024-06-07", "ACM"),
    ])
    expect days(filled_history(lea, "latest", "&to=2024-06-07"))
      == ["06-03 100", "06-04 100 from 06-03", "06-07 100 from 06-03"]
  })
}

test "a ticker that was reused is filled from its new company's close, and isn't ambiguous" {
  with_server(() => {
    lea = member("lea", "lead")
    _ = publish(lea, [
      add_company("acme"),
      ticker("acme", "2020-01-02", "ABC"),
      delist("acme", "2024-06-05"),
      price("acme", "2024-06-04", "100"),
      add_company("cask"),
      ticker("cask", "2024-06-05", "ABC"),
      price("cask", "2024-06-03", "7"),
    ])
    asked = "/tickers/ABC/history?known_at=latest&fill=true"
    expect days(lea.get("{asked}&from=2024-06-05&to=2024-06-05")) == ["06-05 7 from 06-03"]
    expect lea.get("{asked}&from=2024-06-04").text_at("error") == "ambiguous_ticker"
  })
}
