import server/scenarios
import ./helpers { add_company, column, draft, member, price, publish, release, split, with_server }

with scenarios

test "a preview shows what the release then does, and publishes nothing itself" {
  with_server(() => {
    (sam, lea) = (member("sam", "steward"), member("lea", "lead"))
    first = publish(lea, [
      add_company("acme"),
      price("acme", "2027-01-04", "100"),
      price("acme", "2027-01-05", "100"),
    ])
    path = draft(sam, [
      split("acme", "2027-01-05", 2, 1),
      price("acme", "2027-01-05", "51"),
      add_company("bolt"),
    ])
    expect sam.get("{path}/preview").json_at("companies") == `["acme","bolt"]`

    effect = sam.get("{path}/preview/acme")
    expect column(effect, "differences", "after.adjusted_close") == "50.000000 51.000000"
    expect sam.get("{path}/preview/acme?from=2027-01-05").int_at("differences.size") == 1
    expect sam.get("{path}/preview/bolt").json_at("before") == "null"
    expect sam.get("{path}/preview/cask").status() == 404

    compared = "/companies/acme/comparison?before={first}&after=latest"
    expect lea.get(compared).int_at("differences.size") == 0
    expect release(lea, path).status() == 201
    expect lea.get(compared).json_at("differences") == effect.json_at("differences")
  })
}

test "a preview shows the effect of a split that's still to come" {
  with_server(() => {
    lea = member("lea", "lead")
    _ = publish(lea, [add_company("acme"), price("acme", "2027-01-04", "100")])
    path = draft(lea, [split("acme", "2027-06-01", 4, 1)])
    expect column(lea.get("{path}/preview/acme"), "differences", "after.factor") == "1/4"
  })
}
