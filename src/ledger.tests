import ./changes { CompanyDay, CompanyName, NewPrice }
import ./market { Day, all_days }

// With so few values, the steps often meet. One company's id begins with the other's.
type Company = a | ab
type DayNumber = Int where 1 <= it <= 4
type Close = Int where 1 <= it <= 9
type Second = Int where 0 <= it <= 9

// A release of one price, or of its removal. `clock` may be earlier than the last step's.
data Step { company: Company, day: DayNumber, close: Close?, clock: Second }

fn day(number: DayNumber) -> Day { Date { year: 2026, month: 1, day: number } }

fn Step.change(self) -> Change {
  (company, date) = (@company.name, day(@day))
  close = @close else return :remove_price(CompanyDay { company, date })
  :price(NewPrice { company, date, close: Price(close) })
}

test "every moment keeps the prices that it had, whatever the clock does" (steps: List<Step>) {
  var ledger = Ledger {}, prices = Map<(Company, Int), Close?>()
  var snapshots = List<(Moment, Map<(Company, Int), Close?>)>()
  for step in steps {
    before = copy ledger
    at = ledger.publish([step.change()], Moment.from_seconds(step.clock))
    expect at >= Moment.from_seconds(step.clock) and ledger.keeps_past_of(before)

    snapshots.push((at - 1us, prices))
    prices[(step.company, step.day)] = step.close
    snapshots.push((at, prices))
  }

  for (moment, known) in snapshots {
    for company in Company.all {
      var expected = List<Dated<Price>>()
      for number in 1..=4 {
        close = (known.get((company, number)) else none).map(it => Price(it))
        expect ledger.view(moment).price_on(company.name, day(number)) == close
        if close is some(value) { expected.push(Dated { date: day(number), value }) }
      }

      expect ledger.view(moment).prices(company.name, all_days) == expected
      middle = expected.filter(it => it.date.day is 2..=3)
      expect ledger.view(moment).prices(company.name, Period { from: day(2), to: day(3) }) == middle
    }
  }
}

test "a company has the name that it had at the moment" {
  var ledger = Ledger {}
  now = Moment.from_seconds(1)
  added = ledger.publish([:add_company(CompanyName { company: "ab", name: "Old" })], now)
  _ = ledger.publish([:rename_company(CompanyName { company: "ab", name: "New" })], now)
  expect ledger.view(added - 1us).name("ab") is none
  expect ledger.view(added).name("ab") == "Old"
  expect ledger.latest().name("ab") == "New" and ledger.latest().name("a") is none
}

test "an edit of the past is noticed" {
  var before = Ledger {}
  step = Step { company: :a, day: 1, close: 5, clock: 0 }
  at = before.publish(
    [step.change(), :add_company(CompanyName { company: "a", name: "A" })],
    Moment.from_seconds(1),
  )

  var after = copy before
  match each(0..9) {
    0 => after.settled = at - 1us
    1 => after.prices.put(("a", day(1), at), Version { value: 6 })
    2 => after.prices.remove(("a", day(1), at))
    3 => after.prices.put(("a", day(2), at), Version { value: 6 })
    4 => after.names.put(("a", at), "B")
    5 => after.splits.put(("a", day(1), at), Version { value: none })
    6 => after.tickers.put(("a", day(1), at), Version { value: :delisted })
    7 => after.dividends.put(("a", day(1), at), Version { value: 1 })
    else => after.names.put(("b", at), "B")
  }

  expect not after.keeps_past_of(before)
}

test "a fact of any kind that's dated at another moment is noticed" {
  (before, at) = (Ledger {}, Moment.from_seconds(1))
  var after = copy before
  match each(0..5) {
    0 => after.names.put(("a", at), "A")
    1 => after.prices.put(("a", day(1), at), Version { value: 6 })
    2 => after.splits.put(("a", day(1), at), Version { value: none })
    3 => after.dividends.put(("a", day(1), at), Version { value: 1 })
    else => after.tickers.put(("a", day(1), at), Version { value: :delisted })
  }

  expect after.has_changed_only_at(at, before) and not after.has_changed_only_at(at + 1us, before)
  expect not after.has_same_facts(before)
}
