import time
import server/scenarios { TestClient, kill, move_clock, start, wait }
import ./helpers {
  add_company, column, draft, draft_body, history, log_in, member, price, publish, remove_split,
  split, with_server,
}

with scenarios

fn factors(client: TestClient, known_at: Str) -> Text {
  column(history(client, known_at), "prices", "factor")
}

// Returns the date that the history is adjusted to, and its first adjusted close.
fn first_day(client: TestClient, known_at: Str) -> Text {
  reply = history(client, known_at)
  "{reply.text_at("adjusted_to")} {reply.text_at("prices.0.adjusted_close")}"
}

fn first_prices() -> List<Text> {
  [add_company("acme"), price("acme", "2027-01-04", "1"), price("acme", "2027-01-06", "1")]
}

test "a split applies once, however often it's released, corrected or moved" {
  with_server(() => {
    lea = member("lea", "lead")
    unsplit = publish(lea, first_prices())
    for _ in 0..2 { _ = publish(lea, [split("acme", "2027-01-06", 2, 1)]) }
    expect factors(lea, "latest") == "1/2 1/1"

    corrected = publish(lea, [split("acme", "2027-01-06", 3, 1)])
    reply = lea.get("/companies/acme/history?known_at=latest&to=2027-01-04")
    expect reply.json_at("prices")
      == `[{"date":"2027-01-04","close":1.000000,"factor":"1/3","adjusted_close":0.333333}]`

    _ = publish(lea, [remove_split("acme", "2027-01-06"), split("acme", "2027-01-07", 3, 1)])
    expect factors(lea, "latest") == "1/3 1/3"
    expect factors(lea, corrected) == "1/3 1/1" and factors(lea, unsplit) == "1/1 1/1"
  })
}

test "an announced split adjusts nothing until its ex-date" {
  with_server(() => {
    lea = member("lea", "lead")
    _ = publish(lea, first_prices() + [split("acme", "2027-03-02", 5, 1)])
    expect factors(lea, "latest") == "1/1 1/1"

    wait(15h)
    expect factors(lea, "latest") == "1/5 1/5"
    expect factors(lea, "2027-03-01") == "1/1 1/1"
    expect history(lea, "2027-03-01").int_at("splits.0.new_shares") == 5
  })
}

test "in summer, a split takes effect at London's midnight, an hour before UTC's" {
  with_server(() => {
    _ = publish(member("lea", "lead"), first_prices() + [split("acme", "2027-07-01", 3, 1)])
    kill()
    move_clock((time.parse("2027-06-30T22:59:00Z") else panic("that's a time")) - Clock.now())
    start([])

    lea = log_in("lea")
    (unsplit, adjusted) = ("2027-06-30 1.000000", "2027-07-01 0.333333")
    expect first_day(lea, "latest") == unsplit

    wait(2m)
    expect first_day(lea, "latest") == adjusted
    expect first_day(lea, "2027-06-30") == unsplit
    expect first_day(lea, "2027-06-30T22:59:59.999999Z") == unsplit
    expect first_day(lea, "2027-06-30T23:00:00Z") == adjusted

    // Each side of a comparison is adjusted to its own day, though nothing was released between.
    compared = lea.get("/companies/acme/comparison?before=2027-06-30&after=latest")
    expect compared.text_at("before.adjusted_to") == "2027-06-30"
    expect compared.text_at("after.adjusted_to") == "2027-07-01"
    expect column(compared, "differences", "after.factor") == "1/3 1/3"
  })
}

test "a bad split is refused" {
  with_server(() => {
    lea = member("lea", "lead")
    expect lea.post("/drafts", draft_body([split("acme", "2027-01-06", 0, 1)])).status() == 400
    twice = List.filled(2, split("acme", "2027-01-06", 2, 1))
    expect lea.post("/drafts", draft_body(twice)).text_at("error") == "repeated_change"

    _ = publish(
      lea,
      first_prices() + List.filled_by(100, i => split("acme", "{1900 + i}-01-01", 2, 1)),
    )
    path = draft(lea, [remove_split("acme", "2027-01-05"), split("acme", "2027-01-06", 2, 1)])
    expect column(lea.get("{path}/preview"), "conflicts", "type")
      == "nothing_to_remove too_many_splits"
    expect lea.get("{path}/preview/acme").status() == 409
  })
}
