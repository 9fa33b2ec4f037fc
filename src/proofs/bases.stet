// Proves that a release can't make a dividend too large unless it changes that day or an earlier
// one. So a review needn't look at the earlier dividends.
part of carry

// `before` and `after` are the ledger without the changes and with them.
pub proof fn leaves_earlier_dividends(
  before: View,
  after: View,
  changes: [Change],
  company: Text,
  at: Int,
) {
  spec actions = known_actions(after, company)

  require before.lacks_just(changes, after) and 0 <= at < actions.size
  require every change in changes, day: Date {
    if is_trading_of(change, company, day) { actions[at].date < day }
  }

  claim is_too_large(after, company, at) == is_too_large(before, company, at)

  (earlier, date) = (known_actions(before, company), actions[at].date)
  ledger.knows_same_until(before, after, changes, company, date)

  // Up to that date each has all of the other's actions, so the two lists begin alike.
  has_same_actions(before, after, company, date)
  has_same_actions(after, before, company, date)
  begin_alike(earlier, actions, date)
  prove before.known_price_before(company, date) == after.known_price_before(company, date)
  if after.known_price_before(company, date) is some(close) {
    begin_alike(earlier, actions, close.date)
    carries_alike(close.value, earlier, actions, first_after(actions, close.date), at)
  }
}

proof fn has_same_actions(one: View, other: View, company: Text, date: Date) {
  require ledger.agree_through(one.known_splits(company), other.known_splits(company), date)
  require ledger.agree_through(one.known_dividends(company), other.known_dividends(company), date)
  claim every action in known_actions(one, company) {
    if action.date <= date { known_actions(other, company).has(action) }
  }
}

proof fn begin_alike(one: [Action], other: [Action], date: Date) {
  require is_in_order(one) and is_in_order(other)
  require every action in one {
    if action.date <= date { other.has(action) }
  }

  require every action in other {
    if action.date <= date { one.has(action) }
  }

  claim first_after(one, date) == first_after(other, date)
  claim every i in 0..first_after(one, date) { identical(one[i], other[i]) }

  (a, b) = (one[..first_after(one, date)], other[..first_after(other, date)])
  same_members_sorted(a, b, precedes)
}

proof fn carries_alike(close: Price, one: [Action], other: [Action], start: Int, end: Int) {
  require end <= one.size and end <= other.size
  require every i in 0..end { identical(one[i], other[i]) }
  claim carried(close, one, start, end) == carried(close, other, start, end)
  decreases end

  if end > 0 { carries_alike(close, one, other, start, end - 1) }
}
