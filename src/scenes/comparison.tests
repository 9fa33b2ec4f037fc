import server/scenarios
import ./helpers {
  add_company, column, member, price, publish, remove_price, remove_ticker, split, ticker,
  with_server,
}

with scenarios

test "a comparison lists each day that was corrected, removed, added or adjusted" {
  with_server(() => {
    lea = member("lea", "lead")
    days = List.filled_by(5, i => price("acme", "2027-01-0{i + 4}", "10"))
    first = publish(lea, [add_company("acme")] + days)
    _ = publish(lea, [
      split("acme", "2027-01-05", 11, 10),
      price("acme", "2027-01-06", "10.5"),
      remove_price("acme", "2027-01-07"),
      price("acme", "2027-01-08", "10"),
      price("acme", "2027-01-11", "11"),
    ])

    path = "/companies/acme/comparison?before={first}"
    reply = lea.get("{path}&after=latest")
    expect column(reply, "differences", "date") == "2027-01-04 2027-01-06 2027-01-07 2027-01-11"
    expect reply.text_at("differences.0.before.adjusted_close") == "10.000000"
    expect reply.text_at("differences.0.after.adjusted_close") == "9.090909"
    expect reply.json_at("differences.2.after") == "null"
    expect reply.json_at("differences.3.before") == "null"
    expect reply.int_at("before.splits.size") == 0 and reply.int_at("after.splits.size") == 1

    expect lea.get("{path}&after=latest&from=2027-01-05&to=2027-01-06").int_at("differences.size")
      == 1
    expect lea.get("{path}&after={first}").int_at("differences.size") == 0

    unknown_then = lea.get("{path}&after=2027-02-28")
    expect unknown_then.json_at("after") == "null" and unknown_then.int_at("differences.size") == 5
    expect lea.get("/companies/acme/comparison?before=2027-02-27&after=2027-02-28").status() == 404
  })
}

test "a ticker that meant another company in each view isn't compared" {
  with_server(() => {
    lea = member("lea", "lead")
    first = publish(lea, [add_company("acme"), ticker("acme", "2020-01-06", "ABC")])
    path = "/tickers/ABC/comparison?before={first}&after=latest"
    _ = publish(lea, [price("acme", "2027-01-04", "10")])
    expect column(lea.get(path), "differences", "after.close") == "10.000000"

    _ = publish(lea, [
      remove_ticker("acme", "2020-01-06"),
      add_company("bolt"),
      ticker("bolt", "2020-01-06", "ABC"),
    ])
    expect lea.get(path).text_at("error") == "ambiguous_ticker"
  })
}
