import server/scenarios
import ./helpers {
  add_company, column, conflicts, dividend, draft, member, price, publish, release, split,
  with_server,
}

with scenarios

test "a preview shows what the release then does, and publishes nothing itself" {
  with_server(() => {
    (sam, lea) = (member("sam", "steward"), member("lea", "lead"))
    first = publish(lea, [
      add_company("acme"),
      price("acme", "2027-01-04", "100"),
      price("acme", "2027-01-05", "100"),
    ])
    path = draft(sam, [
      split("acme", "2027-01-05", 2, 1),
      price("acme", "2027-01-05", "51"),
      add_company("bolt"),
    ])
    expect sam.get("{path}/preview").json_at("companies") == `["acme","bolt"]`

    effect = sam.get("{path}/preview/acme")
    expect column(effect, "differences", "after.adjusted_close") == "50.000000 51.000000"
    expect sam.get("{path}/preview/acme?from=2027-01-05").int_at("differences.size") == 1
    expect sam.get("{path}/preview/bolt").json_at("before") == "null"
    expect sam.get("{path}/preview/cask").status() == 404

    compared = "/companies/acme/comparison?before={first}&after=latest&dividends=true"
    expect lea.get(compared).int_at("differences.size") == 0
    expect release(lea, path).status() == 201
    expect lea.get(compared).json_at("differences") == effect.json_at("differences")
  })
}

test "a preview shows the effect of a split that's still to come" {
  with_server(() => {
    lea = member("lea", "lead")
    _ = publish(lea, [add_company("acme"), price("acme", "2027-01-04", "100")])
    path = draft(lea, [split("acme", "2027-06-01", 4, 1)])
    expect column(lea.get("{path}/preview/acme"), "differences", "after.factor") == "1/4"
  })
}

test "a preview shows the totals that a dividend would change" {
  with_server(() => {
    lea = member("lea", "lead")
    closes = [("05-31", "110"), ("06-03", "100"), ("06-04", "96")]
    _ = publish(
      lea,
      [add_company("acme")] + closes.map(((day, close)) => price("acme", "2024-{day}", close)),
    )
    effect = lea.get("{draft(lea, [dividend("acme", "2024-06-04", "4")])}/preview/acme")
    expect column(effect, "differences", "date") == "2024-05-31 2024-06-03"
    expect column(effect, "differences", "after.total_return_close") == "105.600000 96.000000"
    expect effect.json_at("before.dividends") == "[]" and effect.int_at("after.dividends.size") == 1
  })
}

test "a preview carries a close through a split between two dividends" {
  with_server(() => {
    lea = member("lea", "lead")
    path = draft(lea, [
      add_company("acme"),
      price("acme", "2024-06-03", "100"),
      dividend("acme", "2024-06-04", "10"),
      split("acme", "2024-06-05", 2, 1),
      dividend("acme", "2024-06-06", "5"),
      price("acme", "2024-06-07", "40"),
    ])
    expect column(lea.get("{path}/preview/acme"), "differences", "after.total_return_close")
      == "40.000000 40.000000"
  })
}

test "a preview shows the effect of a dividend that's still to come" {
  with_server(() => {
    lea = member("lea", "lead")
    _ = publish(lea, [add_company("acme"), price("acme", "2024-06-03", "100")])
    path = draft(lea, [dividend("acme", "2024-06-03", "500"), dividend("acme", "2199-01-04", "10")])
    expect conflicts(lea, path) == "[]"

    effect = lea.get("{path}/preview/acme")
    expect column(effect, "differences", "before.total_return_close") == "100.000000"
    expect column(effect, "differences", "after.total_return_close") == "90.000000"
  })
}
