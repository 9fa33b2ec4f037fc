// A question that's misspelt is refused, and isn't answered as a different one.
import server/scenarios { Reply }
import ./helpers { add_company, column, draft, member, price, publish, ticker, with_server }

with scenarios

fn first_release() -> List<Text> {
  [
    add_company("acme"),
    ticker("acme", "2020-01-02", "ACM"),
    price("acme", "2024-06-03", "100"),
    price("acme", "2024-06-04", "101"),
  ]
}

fn expect_unknown(reply: Reply, name: Str) {
  expect reply.status() == 400
  expect reply.text_at("error") == "unknown_name" and reply.text_at("field") == name
}

test "a misspelt name is refused, and the reply says which" {
  with_server(() => {
    lea = member("lea", "lead")
    _ = publish(lea, first_release())
    history = "/companies/acme/history?known_at=latest"
    expect_unknown(lea.get("{history}&too=2024-06-03"), "too")
    expect column(lea.get("{history}&to=2024-06-03"), "prices", "date") == "2024-06-03"

    expect_unknown(lea.get("/releases?knownat=latest"), "knownat")
    comparison = "/companies/acme/comparison?before=latest&after=latest"
    expect_unknown(lea.get("{comparison}&known_at=latest"), "known_at")
    path = draft(lea, [price("acme", "2024-06-05", "102")])
    expect_unknown(lea.get("{path}/preview?from=2024-06-03"), "from")
  })
}
