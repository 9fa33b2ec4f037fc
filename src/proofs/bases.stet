// Proves that a release can't make a dividend too large unless it changes a day from the close
// that's its base to its own date. So a review needn't look at the other dividends.
part of carry

// `before` and `after` are the ledger without the changes and with them.
pub proof fn leaves_other_dividends(
  before: View,
  after: View,
  changes: [Change],
  company: Text,
  at: Int,
) {
  spec actions = known_actions(after, company)
  spec earlier = known_actions(before, company)

  require before.lacks_just(changes, after) and 0 <= at < actions.size
  require every change in changes, day: Date {
    if is_trading_of(change, company, day) { not reaches(after, company, day, actions[at].date) }
  }

  claim if is_too_large(after, company, at) {
    any was in 0..earlier.size {
      identical(earlier[was], actions[at]) and is_too_large(before, company, was)
    }
  }

  date = actions[at].date
  close = after.known_price_before(company, date) else return
  days = Period { from: close.date, to: date }
  ledger.knows_same_during(before, after, changes, company, days)
  prove before.known_price_before(company, date) == some(close)

  // On those days each has all of the other's actions, so the two lists run alike there.
  has_same_actions(before, after, company, days)
  has_same_actions(after, before, company, days)
  run_alike(earlier, actions, days)

  (earlier_start, start) = (first_after(earlier, close.date), first_after(actions, close.date))
  was = earlier_start + (at - start)
  prove start <= at < first_after(actions, date)
  prove identical(earlier[was], actions[at])
  carries_alike(close.value, earlier, actions, earlier_start, start, at - start)
}

proof fn has_same_actions(one: View, other: View, company: Text, days: Period) {
  require ledger.agree_during(one.known_splits(company), other.known_splits(company), days)
  require ledger.agree_during(one.known_dividends(company), other.known_dividends(company), days)
  claim every action in known_actions(one, company) {
    if days.from < action.date <= days.to { known_actions(other, company).has(action) }
  }
}

// The actions after a period's first day, and up to its last.
spec fn run_of(actions: [Action], days: Period) -> [Action] {
  start = first_after(actions, days.from)
  actions[start..max(start, first_after(actions, days.to))]
}

proof fn run_alike(one: [Action], other: [Action], days: Period) {
  require is_in_order(one) and is_in_order(other)
  require every action in one {
    if days.from < action.date <= days.to { other.has(action) }
  }

  require every action in other {
    if days.from < action.date <= days.to { one.has(action) }
  }

  claim identical(run_of(one, days), run_of(other, days))

  same_members_sorted(run_of(one, days), run_of(other, days), precedes)
}

proof fn carries_alike(
  close: Price,
  one: [Action],
  other: [Action],
  one_start: Int,
  other_start: Int,
  count: Int,
) {
  require 0 <= one_start and 0 <= other_start and 0 <= count
  require one_start + count <= one.size and other_start + count <= other.size
  require identical(one[one_start..one_start + count], other[other_start..other_start + count])
  claim carried(close, one, one_start, one_start + count)
    == carried(close, other, other_start, other_start + count)
  decreases count

  if count > 0 {
    carries_alike(close, one, other, one_start, other_start, count - 1)
  }
}
