// A question that's misspelt is refused, and isn't answered as a different one.
import server/scenarios { Reply }
import ./helpers { add_company, column, draft, member, price, publish, ticker, with_server }

with scenarios

fn first_release() -> List<Text> {
  [
    add_company("acme"),
    ticker("acme", "2020-01-02", "ACM"),
    price("acme", "2024-06-03", "100"),
    price("acme", "2024-06-04", "101"),
  ]
}

fn expect_unknown(reply: Reply, name: Str) {
  expect reply.status() == 400
  expect reply.text_at("error") == "unknown_name" and reply.text_at("field") == name
}

test "a misspelt name is refused, and the reply says which" {
  with_server(() => {
    lea = member("lea", "lead")
    _ = publish(lea, first_release())
    history = "/companies/acme/history?known_at=latest"
    expect_unknown(lea.get("{history}&too=2024-06-03"), "too")
    expect column(lea.get("{history}&to=2024-06-03"), "prices", "date") == "2024-06-03"

    expect_unknown(lea.get("/releases?knownat=latest"), "knownat")
    comparison = "/companies/acme/comparison?before=latest&after=latest"
    expect_unknown(lea.get("{comparison}&known_at=latest"), "known_at")
    path = draft(lea, [price("acme", "2024-06-05", "102")])
    expect_unknown(lea.get("{path}/preview?from=2024-06-03"), "from")
  })
}

test "a name that's empty is refused, and the reply names no field" {
  with_server(() => {
    reply = member("ray", "researcher").get("/releases?=1")
    expect reply.status() == 400 and reply.text_at("error") == "unknown_name"
    expect not reply.body.contains(`"field"`)
  })
}

// Each route, and the names that README.md says that it takes.
fn routes(draft_path: Str) -> List<(Text, Text)> {
  [
    ("/companies", "known_at cursor limit"),
    ("/companies/acme/history", "known_at from to dividends fill"),
    ("/companies/acme/comparison", "before after from to dividends"),
    ("/tickers/ACM", "known_at"),
    ("/tickers/ACM/history", "known_at from to dividends fill"),
    ("/tickers/ACM/comparison", "before after from to dividends"),
    ("/releases", "known_at cursor limit"),
    ("/releases/1", "known_at"),
    ("/drafts", "cursor limit"),
    (draft_path, ""),
    ("{draft_path}/preview", ""),
    ("{draft_path}/preview/acme", "from to"),
  ]
}

table value_for(name: Str) -> Str {
  "from" or "to"        => "2024-06-03"
  "cursor"              => ""
  "dividends" or "fill" => "true"
  "limit"               => "5"
  else                  => "latest"
}

test "each route takes its own names, and refuses any other" {
  set_time_limit(2m)
  with_server(() => {
    lea = member("lea", "lead")
    _ = publish(lea, first_release())
    known = "known_at before after from to dividends fill cursor limit".words().list()
    odd = "company id number ticker known_at[] to.year to;from é &".words().list()
    others = known.flat_map(name => [Text(name), name.upper_ascii(), name[1..], "{name} "])
      + odd.map(name => Text(name))

    for (path, names) in routes(draft(lea, [price("acme", "2024-06-05", "102")])) {
      taken = names.words().list()
      query = taken.map(name => "{name}={value_for(name)}").join("&")
      expect lea.get("{path}?{query}").status() == 200

      for name in others.filter(it => not taken.has(it)) {
        sent = name.percent_encode()
        for mistaken in ["{query}&{sent}={value_for(name)}", "{sent}=&{query}", "{query}&{sent}"] {
          expect_unknown(lea.get("{path}?{mistaken}"), name)
        }
      }
    }
  })
}

test "a name that's accepted is also read, however it's encoded" {
  with_server(() => {
    lea = member("lea", "lead")
    _ = publish(lea, first_release())
    reply = lea.get("/companies/acme/history?&known%5Fat=latest&&%74o=2024-06-03&")
    expect column(reply, "prices", "date") == "2024-06-03"
  })
}
