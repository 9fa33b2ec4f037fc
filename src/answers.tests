import tasks
import ./changes { Change, CompanyName, NewPrice }
import ./market { Day, Price }

fn day(number: Int) -> Day {
  Day(market.first_day.plus_days(number) else panic("that's a date"))
}

fn prices(close: Price) -> List<Change> {
  List.filled_by(100, i => Change.price(NewPrice { company: "acme", date: day(i), close }))
}

test "a history can still be read after its prices have been reloaded many times" {
  var ledger = Ledger.new()
  acme = Change.add_company(CompanyName { company: "acme", name: "Acme" })
  first = ledger.publish(prices(100) + [acme], Moment.epoch())
  for _ in 0..1_000 { _ = ledger.publish(prices(101), Moment.epoch()) }

  reply = tasks.isolated(limits: tasks.Limits { memory: 1 << 20 }, () => {
    history_of(ledger.view(first), :company("acme"), market.all_days)
  })

  expect reply.prices.size == 100 and reply.prices.all(row => row.close == 100)
}
