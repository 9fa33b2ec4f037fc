// What researchers are told. Each answer is made from views alone, so it has no other way to learn
// what came later.
part proofs/foresight, proofs/rows

import error
import format { Flat }
import json { Json }
import time { Date }
import ./adjust { Adjusted }
import ./carry
import ./comparison { Comparison }
import ./fill
import ./history { History, Profile }
import ./ledger { Ledger, View }
import ./listings { Listing }
import ./london
import ./market { CompanyId, Dated, Period, Ticker }
import ./paging { PageSize }
import ./rows { Row }
import ./total_return

pub data CompanyRow { company: Text, name: Text }
pub data CompaniesReply { known_at: Moment, items: List<CompanyRow>, next: Text? }
pub CompaniesReply is Json { writes_null = true }

// This doesn't use the store's pages, whose cursors could give away a company that was added later.
pub fn companies(view: View, after: Str, limit: PageSize) -> CompaniesReply {
  // A page has the next companies that were known, and a cursor just if there are more.
  spec known = view.known_companies_after(after, limit + 1)
  claim result.items.size == min(known.size, limit)
  claim every i in 0..result.items.size {
    result.items[i].company == known[i].0 and result.items[i].name == known[i].1
  }

  claim if known.size > limit {
    result.next == some(known[limit - 1].0)
  } else {
    result.next is none
  }

  found = view.companies_after(after, limit + 1)
  items = found.first_items(limit).map(((company, name)) => CompanyRow { company, name })
  next: Text? = if found.size > limit { items[limit - 1].company } else { none }
  CompaniesReply { known_at: view.known_at, items, next }
}

pub data TickerReply { known_at: Moment, listings: List<Listing> }
pub TickerReply is Json

pub fn ticker_listings(view: View, ticker: Str) -> TickerReply {
  // The listings cover just the days on which each company was known to have the ticker.
  claim every company: Text, date: Date {
    view.known_to_trade_as(company, ticker, date)
      == (succeeds
        and any it in result.listings { it.company == company and listings.holds_on(it, date) })
  }

  held = view.listings_of_ticker(ticker)
  if held.is_empty() { fail error.not_found() }
  TickerReply { known_at: view.known_at, listings: held }
}

// How a request says which company it's about.
pub type Subject = company(CompanyId) | ticker(Ticker)

// Whether this is the company that was asked for, or else no other had the ticker in the period.
spec fn Subject.allows(self, company: Str, view: View, period: Period) -> Bool {
  match self {
    :company(asked) => company == asked
    :ticker(ticker) => every holder: Text, date: Date {
      if period.from <= date <= period.to and view.known_to_trade_as(holder, ticker, date) {
        holder == company
      }
    }
  }
}

fn Subject.listings_in(self, view: View) -> List<Listing> {
  claim match self {
    :company(_) => result.is_empty()
    :ticker(ticker) => identical(result, listings.earliest_first(view.known_listings_of(ticker)))
  }

  if self is :ticker(ticker) { view.listings_of_ticker(ticker) } else { [] }
}

// Takes the subject's listings in every view. A ticker has to mean one company in all of them,
// throughout the period, or the answer would join two.
fn Subject.company_among(self, held: [Listing], period: Period) -> Text {
  match self {
    :company(company) => company
    :ticker(_) => match listings.holder(held, period) {
      :one(company) => company
      :nobody => fail error.not_found()
      :several => fail error.conflict(
        "Several companies had that ticker in the period. Ask for one of them.",
        code: "ambiguous_ticker",
      )
    }
  }
}

fn history_in(view: View, company: Str, period: Period, has_dividends: Bool) -> History? {
  history.of(view, company, period, history.adjusted_to(view), has_dividends)
}

pub data HistoryReply { company: Text, known_at: Moment, profile: Flat<Profile>, prices: List<Row> }

pub HistoryReply is Json

pub fn history_of(
  view: View,
  subject: Subject,
  period: Period,
  has_dividends: Bool,
  is_filled: Bool,
) -> HistoryReply {
  claim if succeeds { subject.allows(result.company, view, period) }

  company = subject.company_among(subject.listings_in(view), period)
  known = if is_filled {
    fill.of(view, company, period, has_dividends)
  } else {
    history_in(view, company, period, has_dividends)
  }

  // A company that was added later gets the same 404 as one that never was.
  found = error.found(known)
  prices = found.prices.map(rows.of)
  HistoryReply { company, known_at: view.known_at, profile: Flat(found.profile), prices }
}

pub data ComparisonReply {
  company: Text,
  before_known_at: Moment,
  after_known_at: Moment,
  comparison: Flat<Comparison>,
}

pub ComparisonReply is Json

pub fn comparison_of(
  before: View,
  after: View,
  subject: Subject,
  period: Period,
  has_dividends: Bool,
) -> ComparisonReply {
  claim if succeeds {
    subject.allows(result.company, before, period) and subject.allows(result.company, after, period)
  }

  company = subject.company_among(subject.listings_in(before) + subject.listings_in(after), period)
  found = comparison.of(
    history_in(before, company, period, has_dividends),
    history_in(after, company, period, has_dividends),
  )
  ComparisonReply {
    company,
    before_known_at: before.known_at,
    after_known_at: after.known_at,
    comparison: Flat(found),
  }
}
