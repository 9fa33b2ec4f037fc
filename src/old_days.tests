// A change to an old day should cost no more to review than one to the latest, however much history
// follows it.
import random
import tasks
import ./changes { Change, CompanyDay, CompanyName, NewDividend, NewPrice, NewSplit }
import ./ledger { Ledger }
import ./market { CompanyId, Day }
import ./review

// Each period has a close on its first day, and a dividend on its last. The prices in between were
// withdrawn, so that each search for a base counts, as it does on a disk.
const period_count = 200
const period_days = 50

fn day(period: Int, offset: Int) -> Day {
  Day(market.first_day.plus_days(period * period_days + offset) else panic("that's a date"))
}

fn long_history() -> Ledger {
  company = CompanyId("acme")
  var changes: List<Change> = [:add_company(CompanyName { company, name: "Acme" })]
  for period in 0..period_count {
    changes.push(:price(NewPrice { company, date: day(period, 0), close: 100 }))
    for offset in 1..period_days {
      changes.push(:remove_price(CompanyDay { company, date: day(period, offset) }))
    }

    changes.push(:dividend(NewDividend { company, date: day(period, period_days - 1), amount: 1 }))
  }

  var ledger = Ledger.new()
  _ = ledger.publish(changes, Moment.epoch())
  ledger
}

type Kind = price | remove_price | split | dividend | remove_dividend

fn change(kind: Kind, period: Int) -> Change {
  (company, first, last) = (CompanyId("acme"), day(period, 0), day(period, period_days - 1))
  match kind {
    :price => :price(NewPrice { company, date: first, close: 101 })
    :remove_price => :remove_price(CompanyDay { company, date: first })
    :split => :split(NewSplit { company, date: first, new_shares: 11, old_shares: 10 })
    :dividend => :dividend(NewDividend { company, date: last, amount: 2 })
    :remove_dividend => :remove_dividend(CompanyDay { company, date: last })
  }
}

// The latest day needs under a quarter of this limit. A test measures CPU time in steps, so that
// doesn't depend on the machine.
fn expect_quick(ledger: Ledger, changes: [Change]) {
  found = tasks.isolated(limits: tasks.Limits { cpu: :total(4ms) }, () => {
    review.of(ledger, changes, saved_after: ledger.settled)
  })

  expect found.conflicts.is_empty()
}

test "a correction of the first close doesn't search for every later dividend's base" {
  ledger = long_history()
  (first, last) = (change(:price, 0), change(:price, period_count - 1))
  for changes in [[last][..], [first][..], [first, last][..]] { expect_quick(ledger, changes) }
}

test "a review's cost doesn't depend on where its changes fall, or how far apart" (seed: u64) {
  var rng = random.new(seed)
  ledger = long_history()
  for _ in 0..20 {
    periods = Set.of(List.filled_by(1 + rng.below(3), _ => rng.below(period_count))).keys()

    expect_quick(ledger, periods.map(period => change(Kind.all[rng.below(Kind.all.size)], period)))
  }
}
