// Proves that no answer for a settled moment depends on what's released after it. Nothing calls
// this code. Add a function here for each new function in answers.stet.
//
// In each, `later` is any ledger that has kept the past of `earlier`, as `State.rules` proves that
// every change does. Refusals are compared too.
part of answers

type Outcome<T> = replied(T) | refused(error.Error)

inline fn outcome<T>(answer: fn() -> T fails error.Error) -> Outcome<T> {
  :replied(answer() catch refusal { return :refused(refusal) })
}

pub fn companies_are_final(
  earlier: Ledger,
  later: Ledger,
  known_at: Moment,
  cursor: Str,
  limit: PageSize,
) -> ProofOnly<Bool> fails nothing {
  proved require later.has_past_of(earlier) and known_at <= earlier.settled
  claim result

  (was, now) = (earlier.view(known_at), later.view(known_at))
  proof ledger.knows_same_companies(was, now, cursor, limit + 1)
  first = companies(was, cursor, limit)
  again = companies(now, cursor, limit)
  proof_only(identical(first, again))
}

pub fn listings_are_final(
  earlier: Ledger,
  later: Ledger,
  known_at: Moment,
  ticker: Ticker,
) -> ProofOnly<Bool> fails nothing {
  proved require later.has_past_of(earlier) and known_at <= earlier.settled
  claim result

  (was, now) = (earlier.view(known_at), later.view(known_at))
  proof ledger.knows_same_listings(was, now, ticker)
  first = outcome(() => ticker_listings(was, ticker))
  again = outcome(() => ticker_listings(now, ticker))
  proof_only(identical(first, again))
}

pub fn history_is_final(
  earlier: Ledger,
  later: Ledger,
  known_at: Moment,
  subject: Subject,
  period: Period,
  has_dividends: Bool,
  is_filled: Bool,
) -> ProofOnly<Bool> fails nothing {
  proved require later.has_past_of(earlier) and known_at <= earlier.settled
  claim result

  (was, now) = (earlier.view(known_at), later.view(known_at))
  proof knows_same_subject(was, now, subject)
  first = outcome(() => history_of(was, subject, period, has_dividends, is_filled))
  again = outcome(() => history_of(now, subject, period, has_dividends, is_filled))

  // Both runs choose the same company, or else refuse in the same words.
  company = subject.company_among(subject.listings_in(was), period) catch refusal {
    prove first is :refused(x) and identical(x, refusal)
    prove again is :refused(y) and identical(y, refusal)
    return proof_only(identical(first, again))
  }

  spec needed = if is_filled { fill.extended(was, company, period) } else { period }
  proof ledger.knows_same_price_before(was, now, company, period.from)
  proof ledger.knows_same_history(was, now, company, days_read(was, needed, has_dividends))

  // The search is close to its limit unless the outcomes are compared a part at a time.
  prove if first is :replied(x) { x.company == company }
  prove if again is :replied(x) { x.company == company }
  prove (first is :replied(_)) == (again is :replied(_))
  prove if first is :refused(x) and again is :refused(y) { identical(x, y) }
  prove if first is :replied(x) and again is :replied(y) { identical(x.profile, y.profile) }
  prove if first is :replied(x) and again is :replied(y) { identical(x.prices, y.prices) }
  proof_only(identical(first, again))
}

pub fn comparison_is_final(
  earlier: Ledger,
  later: Ledger,
  before: Moment,
  after: Moment,
  subject: Subject,
  period: Period,
  has_dividends: Bool,
) -> ProofOnly<Bool> fails nothing {
  proved require later.has_past_of(earlier) and max(before, after) <= earlier.settled
  claim result

  was = (earlier.view(before), earlier.view(after))
  now = (later.view(before), later.view(after))
  proof knows_same_subject(was.0, now.0, subject)
  proof knows_same_subject(was.1, now.1, subject)
  first = outcome(() => comparison_of(was.0, was.1, subject, period, has_dividends))
  again = outcome(() => comparison_of(now.0, now.1, subject, period, has_dividends))

  // Both runs choose the same company, or else refuse in the same words.
  held = subject.listings_in(was.0) + subject.listings_in(was.1)
  company = subject.company_among(held, period) catch refusal {
    prove first is :refused(x) and identical(x, refusal)
    prove again is :refused(y) and identical(y, refusal)  // The later ledger refuses alike.
    return proof_only(identical(first, again))
  }

  proof ledger.knows_same_history(was.0, now.0, company, days_read(was.0, period, has_dividends))
  proof ledger.knows_same_history(was.1, now.1, company, days_read(was.1, period, has_dividends))

  // The search is close to its limit unless the outcomes are compared a part at a time.
  prove if first is :replied(x) { x.company == company }
  prove if again is :replied(x) { x.company == company }
  prove (first is :replied(_)) == (again is :replied(_))
  prove if first is :refused(x) and again is :refused(y) { identical(x, y) }
  prove if first is :replied(x) and again is :replied(y) { identical(x.comparison, y.comparison) }
  proof_only(identical(first, again))
}

// The days whose closes a history of this period is made from.
spec fn days_read(view: View, period: Period, has_dividends: Bool) -> Period {
  history.days_needed(period, history.adjusted_to(view), has_dividends)
}

proof fn knows_same_subject(a: View, b: View, subject: Subject) {
  require a.is_kept_in(b)
  claim if subject is :ticker(ticker) {
    identical(a.known_listings_of(ticker), b.known_listings_of(ticker))
  }

  if subject is :ticker(ticker) { ledger.knows_same_listings(a, b, ticker) }
}
