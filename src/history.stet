// A company's adjusted history, as it was known at a moment.
part proofs/closes

import json { Json }
import time { Date }
import ./adjust { Adjusted, Split }
import ./carry { Action }
import ./ledger { View }
import ./listings { Listing }
import ./london
import ./market { Dated, Period, Price }
import ./total_return

// Returns the day whose shares a view's prices are restated in, and up to which they're filled. A
// split or a dividend that had been announced but hadn't yet happened adjusts nothing.
pub fn adjusted_to(view: View) -> Date { london.date_at(view.known_at) }

pub type History { pub readonly profile: Profile, pub readonly prices: List<Adjusted> }
  claim adjust.is_by_date(@prices)

pub fn History.with_prices(take self, take prices: List<Adjusted>) -> History {
  proved require adjust.is_by_date(prices)

  History { ..self, prices }
}

// All that's known of a company apart from its prices, whatever the period.
pub data Profile {
  name: Text,
  adjusted_to: Date,
  tickers: List<Listing>,
  splits: List<SplitRow>,
  dividends: List<DividendRow>? = none,
}

pub data SplitRow { date: Date, new_shares: Int, old_shares: Int }
pub data DividendRow { date: Date, amount: Price }
pub Profile is Json

// Whether these are just the company's known closes in the period, adjusted and not filled.
pub spec fn are_known(
  prices: [Adjusted],
  view: View,
  company: Str,
  period: Period,
  adjusted_to: Date,
) -> Bool {
  opaque
  closes = view.known_prices(company, period)
  prices.size == closes.size and every i in 0..closes.size {
    prices[i].date == closes[i].date
      and prices[i].close == closes[i].value
      and prices[i].filled_from is none
      and adjust.keeps_value(
        prices[i].factor,
        view.known_splits(company),
        closes[i].date,
        adjusted_to,
      )
  }
}

// Returns none if the company wasn't known. Splits and dividends after the period count too, so a
// day's figures don't depend on the period.
pub fn of(
  view: View,
  company: Str,
  period: Period,
  adjusted_to: Date,
  has_dividends: Bool,
) -> History? {
  claim (result is none) == (view.known_name(company) is none)

  // It has just this company's closes as they were known, each adjusted by its own known splits.
  claim if result is some(found) {
    found.profile.adjusted_to == adjusted_to
      and are_known(found.prices, view, company, period, adjusted_to)
  }

  // Each total is by all of the company's known closes, splits and dividends, whatever the period.
  spec all = view.known_prices(company, market.all_days)
  spec actions = carry.known_actions(view, company)
  spec is_in_range =
    market.first_day <= period.from and max(period.to, adjusted_to) <= market.last_day
  claim if result is some(found) and has_dividends and is_in_range {
    every price in found.prices {
      has_total(price, Dated { date: price.date, value: price.close }, all, actions, adjusted_to)
    }
  }

  // It depends on nothing but what was known.
  claim if result is some(found) {
    tickers = listings.spells(company, view.known_statuses(company))
    view.known_name(company) is some(name)
      and tickers.size <= Size.max_items()
      and identical(
        found,
        assemble(
          name,
          tickers,
          view.known_splits(company),
          if has_dividends { some(view.known_dividends(company)) } else { none },
          view.known_prices(company, days_needed(period, adjusted_to, has_dividends)),
          period.to,
          adjusted_to,
        ),
      )
  }

  name = try view.name(company)
  closes = view.prices(company, days_needed(period, adjusted_to, has_dividends))
  found = assemble(
    name,
    view.listings(company),
    view.splits(company),
    if has_dividends { some(view.dividends(company)) } else { none },
    closes,
    period.to,
    adjusted_to,
  )

  proof begins_with(closes, view.known_prices(company, period), period.to)
  prove found.prices.size == view.known_prices(company, period).size
  prove every i, price in found.prices {
    if has_dividends and is_in_range { has_total(price, closes[i], all, actions, adjusted_to) }
  } by {
    if has_dividends and is_in_range and price.total_return is some(total) {
      total_return.needs_only_later_closes(total.value(), i, closes, all, actions, adjusted_to)
    }
  }

  found
}

// Returns the days whose closes a history is made from. A dividend after the period counts too, and
// its base may be a close after the period.
pub fn days_needed(period: Period, adjusted_to: Date, has_dividends: Bool) -> Period {
  if has_dividends {
    Period { from: period.from, to: max(period.to, adjusted_to) }
  } else {
    period
  }
}

// Whether the day has the total return of this close.
spec fn has_total(
  price: Adjusted,
  close: Dated<Price>,
  closes: [Dated<Price>],
  actions: [Action],
  adjusted_to: Date,
) -> Bool {
  price.total_return is some(total)
    and total.value() >= 0
    and total_return.is_total(total.value(), close, closes, actions, adjusted_to)
}

// `dividends` is none unless they were asked for. The closes after `last_shown` are only bases.
fn assemble(
  name: Str,
  tickers: [Listing],
  splits: [Split],
  dividends: List<Dated<Price>>?,
  closes: [Dated<Price>],
  last_shown: Date,
  adjusted_to: Date,
) -> History {
  proved require market.is_by_date(closes) and market.is_by_date(splits)
  proved require if dividends is some(paid) { market.is_by_date(paid) }
  claim result.profile.adjusted_to == adjusted_to and result.prices.size <= closes.size
  claim every i in 0..closes.size { (i < result.prices.size) == (closes[i].date <= last_shown) }
  claim every i, price in result.prices {
    price.date == closes[i].date
      and price.close == closes[i].value
      and price.filled_from is none
      and adjust.keeps_value(price.factor, splits, price.date, adjusted_to)
  }

  claim every i, price in result.prices {
    if dividends is some(paid) {
      has_total(price, closes[i], closes, carry.actions_of(splits, paid), adjusted_to)
    }
  }

  count = closes.partition_point(close => close.date <= last_shown)
  var prices = adjust.prices(closes[..count], splits, adjusted_to)
  if dividends is some(paid) {
    totals = total_return.millionths(closes, count, carry.in_order(splits, paid), adjusted_to)
    for at, total in totals { prices[at].total_return = total }
  }

  profile = Profile {
    name,
    adjusted_to,
    tickers,
    splits: splits.map(it => {
      SplitRow { date: it.date, new_shares: it.value.new_shares, old_shares: it.value.old_shares }
    }),
    dividends: dividends.map(paid => paid.map(it => DividendRow {
      date: it.date,
      amount: it.value,
    })),
  }

  History { profile, prices }
}
