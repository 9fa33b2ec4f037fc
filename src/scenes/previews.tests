import server/scenarios { Reply }
import ./helpers {
  add_company, column, conflicts, dividend, draft, member, price, publish, release, remove_split,
  split, ticker, with_server,
}

with scenarios

test "a preview shows what the release then does, and publishes nothing itself" {
  with_server(() => {
    (sam, lea) = (member("sam", "steward"), member("lea", "lead"))
    first = publish(lea, [
      add_company("acme"),
      price("acme", "2027-01-04", "100"),
      price("acme", "2027-01-05", "100"),
    ])
    path = draft(sam, [
      split("acme", "2027-01-05", 2, 1),
      price("acme", "2027-01-05", "51"),
      add_company("bolt"),
    ])
    expect sam.get("{path}/preview").json_at("companies") == `["acme","bolt"]`

    effect = sam.get("{path}/preview/acme")
    expect column(effect, "differences", "after.adjusted_close") == "50.000000 51.000000"
    expect sam.get("{path}/preview/acme?from=2027-01-05").int_at("differences.size") == 1
    expect sam.get("{path}/preview/bolt").json_at("before") == "null"
    expect sam.get("{path}/preview/cask").status() == 404

    compared = "/companies/acme/comparison?before={first}&after=latest&dividends=true"
    expect lea.get(compared).int_at("differences.size") == 0
    expect release(lea, path).status() == 201
    expect lea.get(compared).json_at("differences") == effect.json_at("differences")
  })
}

test "a preview shows the effect of a split that's still to come" {
  with_server(() => {
    lea = member("lea", "lead")
    _ = publish(lea, [add_company("acme"), price("acme", "2027-01-04", "100")])
    path = draft(lea, [split("acme", "2027-06-01", 4, 1)])
    expect column(lea.get("{path}/preview/acme"), "differences", "after.factor") == "1/4"
  })
}

test "a preview shows the totals that a dividend would change" {
  with_server(() => {
    lea = member("lea", "lead")
    closes = [("05-31", "110"), ("06-03", "100"), ("06-04", "96")]
    _ = publish(
      lea,
      [add_company("acme")] + closes.map(((day, close)) => price("acme", "2024-{day}", close)),
    )
    effect = lea.get("{draft(lea, [dividend("acme", "2024-06-04", "4")])}/preview/acme")
    expect column(effect, "differences", "date") == "2024-05-31 2024-06-03"
    expect column(effect, "differences", "after.total_return_close") == "105.600000 96.000000"
    expect effect.json_at("before.dividends") == "[]" and effect.int_at("after.dividends.size") == 1
  })
}

test "a preview carries a close through a split between two dividends" {
  with_server(() => {
    lea = member("lea", "lead")
    path = draft(lea, [
      add_company("acme"),
      price("acme", "2024-06-03", "100"),
      dividend("acme", "2024-06-04", "10"),
      split("acme", "2024-06-05", 2, 1),
      dividend("acme", "2024-06-06", "5"),
      price("acme", "2024-06-07", "40"),
    ])
    expect column(lea.get("{path}/preview/acme"), "differences", "after.total_return_close")
      == "40.000000 40.000000"
  })
}

test "a preview shows the effect of a dividend that's still to come" {
  with_server(() => {
    lea = member("lea", "lead")
    _ = publish(lea, [add_company("acme"), price("acme", "2024-06-03", "100")])
    path = draft(lea, [dividend("acme", "2024-06-03", "500"), dividend("acme", "2199-01-04", "10")])
    expect conflicts(lea, path) == "[]"

    effect = lea.get("{path}/preview/acme")
    expect column(effect, "differences", "before.total_return_close") == "100.000000"
    expect column(effect, "differences", "after.total_return_close") == "90.000000"
  })
}

test "a preview lists single changes' conflicts, then each company's, and then the tickers'" {
  with_server(() => {
    lea = member("lea", "lead")
    _ = publish(lea, [
      add_company("acme"),
      add_company("bolt"),
      add_company("cask"),
      price("acme", "2024-06-03", "100"),
      price("bolt", "2024-06-03", "50"),
      price("cask", "2024-06-03", "10"),
      ticker("acme", "2024-01-02", "ACM"),
      split("acme", "2024-06-10", 2, 1),
    ])
    path = draft(lea, [
      ticker("bolt", "2024-06-03", "ACM"),
      dividend("bolt", "2024-06-04", "50"),
      split("acme", "2024-06-11", 2, 1),
      price("acme", "2024-06-03", "101"),
      remove_split("acme", "2024-06-12"),
      price("dart", "2024-06-03", "1"),
      add_company("cask"),
      price("cask", "2024-06-04", "20"),
      price("acme", "2024-06-04", "200"),
    ])
    _ = publish(lea, [price("acme", "2024-06-03", "102")])

    expected = [
      `{"type":"overtaken","change":3}`,
      `{"type":"nothing_to_remove","change":4}`,
      `{"type":"unknown_company","change":5}`,
      `{"type":"company_exists","change":6}`,
      `{"type":"dividend_too_large","company":"bolt","date":"2024-06-04"}`,
      `{"type":"repeated_split","company":"acme","date":"2024-06-11"}`,
      `{"type":"ticker_shared","ticker":"ACM","date":"2024-06-03"}`,
    ]
    preview = lea.get("{path}/preview")
    expect preview.json_at("companies") == `["bolt","acme","dart","cask"]`
    expect preview.json_at("conflicts") == "[{expected.join(",")}]"
    expect column(preview, "unexplained_jumps", "company") == "acme cask"
    expect column(preview, "unexplained_jumps", "date") == "2024-06-04 2024-06-04"
    expect ["acme", "bolt", "dart"].map(id => lea.get("{path}/preview/{id}").status())
      == [200, 409, 404]
  })
}

fn expect_refused(effect: Reply, message: Str) {
  expect effect.status() == 409 and effect.text_at("error") == "conflicts"
  expect effect.text_at("message") == message
}

test "a company's preview says why it's refused, and names its splits before its dividends" {
  with_server(() => {
    lea = member("lea", "lead")
    _ = publish(lea, [add_company("acme"), price("acme", "2024-06-03", "100")])
    splits = List.filled_by(101, i => split("acme", "{1900 + i}-01-01", 2, 1))
    dividends = [dividend("acme", "2024-06-04", "100")]
    too_many_splits = "The draft gives that company too many splits."
    expect_refused(lea.get("{draft(lea, splits)}/preview/acme"), too_many_splits)
    expect_refused(
      lea.get("{draft(lea, dividends)}/preview/acme"),
      "The draft conflicts with that company's dividends.",
    )

    both = draft(lea, dividends + splits)
    expect column(lea.get("{both}/preview"), "conflicts", "type")
      == "too_many_splits dividend_too_large"
    expect_refused(lea.get("{both}/preview/acme"), too_many_splits)
  })
}
