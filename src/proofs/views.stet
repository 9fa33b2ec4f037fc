// Proves that a view of a settled moment knows the same things, whatever is released later, and
// that a release alters only the days that it names.
part of ledger

// Whether `later` is a view of the same moment as this, in a ledger that has kept its past.
pub spec fn View.is_kept_in(self, later: View) -> Bool {
  later.known_at == @known_at and @known_at <= @ledger.settled and later.ledger.has_past_of(@ledger)
}

pub proof fn knows_same_names(a: View, b: View) {
  require a.is_kept_in(b)
  claim every company: Text { a.known_name(company) == b.known_name(company) }
}

pub proof fn knows_same_companies(a: View, b: View, previous: Str, count: Int) {
  require a.is_kept_in(b)
  claim identical(
    a.known_companies_after(previous, count),
    b.known_companies_after(previous, count),
  )
  decreases count

  knows_same_names(a, b)
  if count > 0 and a.known_company_after(previous) is some((company, _)) {
    knows_same_companies(a, b, company, count - 1)
  }
}

pub proof fn knows_same_history(a: View, b: View, company: Text, period: Period) {
  require a.is_kept_in(b)
  claim a.known_name(company) == b.known_name(company)
  claim identical(a.known_prices(company, period), b.known_prices(company, period))
  claim identical(a.known_splits(company), b.known_splits(company))
  claim identical(a.known_dividends(company), b.known_dividends(company))
  claim identical(a.known_statuses(company), b.known_statuses(company))

  timeline.same_facts_were_known(a.ledger.prices, b.ledger.prices, company, period, a.known_at)
  timeline.same_facts_were_known(
    a.ledger.splits, b.ledger.splits, company, market.all_days, a.known_at,
  )
  timeline.same_facts_were_known(
    a.ledger.dividends, b.ledger.dividends, company, market.all_days, a.known_at,
  )
  timeline.same_facts_were_known(
    a.ledger.tickers, b.ledger.tickers, company, market.all_days, a.known_at,
  )
}

pub proof fn knows_same_price_before(a: View, b: View, company: Text, date: Date) {
  require a.is_kept_in(b)
  claim identical(a.known_price_before(company, date), b.known_price_before(company, date))

  prove every day: Date { a.known_price(company, day) == b.known_price(company, day) }
}

pub proof fn knows_same_listings(a: View, b: View, ticker: Str) {
  require a.is_kept_in(b)
  claim identical(a.known_listings_of(ticker), b.known_listings_of(ticker))

  same_members_sorted(
    a.known_companies_given(ticker),
    b.known_companies_given(ticker),
    (x, y) => x < y,
  )
  prove every company: Text {
    identical(a.known_listings_under(company, ticker), b.known_listings_under(company, ticker))
  } by {
    knows_same_history(a, b, company, market.all_days)
  }
}

// Whether `after` is a view of a release's moment, and this is the same but without that release.
pub spec fn View.lacks_just(self, changes: [Change], after: View) -> Bool {
  after.known_at == @known_at and after.ledger.adds_just(changes, @known_at, @ledger)
}

// Whether the two have the same facts on these days.
pub spec fn agree_during<T: Copy + Owned>(
  one: [Dated<T>],
  other: [Dated<T>],
  days: Period,
) -> Bool {
  (every fact in one {
    if days.from <= fact.date <= days.to {
      any it in other { identical(it, fact) }
    }
  })
    and every fact in other {
      if days.from <= fact.date <= days.to {
        any it in one { identical(it, fact) }
      }
    }
}

pub proof fn knows_same_during(a: View, b: View, changes: [Change], company: Text, days: Period) {
  require a.lacks_just(changes, b)
  require every change in changes, day: Date {
    if is_trading_of(change, company, day) { day < days.from or days.to < day }
  }

  claim every day: Date {
    if days.from <= day <= days.to { a.known_price(company, day) == b.known_price(company, day) }
  }

  claim agree_during(a.known_splits(company), b.known_splits(company), days)
  claim agree_during(a.known_dividends(company), b.known_dividends(company), days)

  timeline.same_days_were_known(a.ledger.prices, b.ledger.prices, company, days, a.known_at)
  timeline.same_days_were_known(a.ledger.splits, b.ledger.splits, company, days, a.known_at)
  timeline.same_days_were_known(a.ledger.dividends, b.ledger.dividends, company, days, a.known_at)
}
