// A company's adjusted history, as it was known at a moment.
import json { Json }
import time { Date }
import ./adjust { Adjusted, Split }
import ./carry
import ./ledger { View }
import ./listings { Listing }
import ./london
import ./market { Dated, Period, Price }
import ./total_return { is_total }

// Returns the day whose shares a view's prices are restated in, and up to which they're filled. A
// split or a dividend that had been announced but hadn't yet happened adjusts nothing.
pub fn adjusted_to(view: View) -> Date { london.date_at(view.known_at) }

pub type History { pub readonly profile: Profile, pub readonly prices: List<Adjusted> }
  claim adjust.is_by_date(@prices)

// All that's known of a company apart from its prices, whatever the period.
pub data Profile {
  name: Text,
  adjusted_to: Date,
  tickers: List<Listing>,
  splits: List<SplitRow>,
  dividends: List<DividendRow>? = none,
}

pub data SplitRow { date: Date, new_shares: Int, old_shares: Int }
pub data DividendRow { date: Date, amount: Price }
pub Profile is Json

// Returns none if the company wasn't known. Splits after the period count too, so a day's adjusted
// price doesn't depend on the period.
pub fn of(view: View, company: Str, period: Period, adjusted_to: Date) -> History? {
  claim (result is none) == (view.known_name(company) is none)

  // It has just this company's closes as they were known, each adjusted by its own known splits.
  spec closes = view.known_prices(company, period)
  claim if result is some(found) {
    found.profile.adjusted_to == adjusted_to
      and found.prices.size == closes.size
      and every i in 0..closes.size {
        found.prices[i].date == closes[i].date
          and found.prices[i].close == closes[i].value
          and found.prices[i].filled_from is none
          and adjust.keeps_value(
            found.prices[i].factor,
            view.known_splits(company),
            closes[i].date,
            adjusted_to,
          )
      }
  }

  // So it depends on nothing else.
  claim if result is some(found) {
    tickers = listings.spells(company, view.known_statuses(company))
    view.known_name(company) is some(name)
      and tickers.size <= Size.max_items()
      and identical(found, assemble(name, tickers, view.known_splits(company), closes, adjusted_to))
  }

  name = try view.name(company)
  assemble(
    name,
    view.listings(company),
    view.splits(company),
    view.prices(company, period),
    adjusted_to,
  )
}

fn assemble(
  name: Str,
  tickers: [Listing],
  splits: [Split],
  closes: [Dated<Price>],
  adjusted_to: Date,
) -> History {
  proved require market.is_by_date(closes)

  split_rows = splits.map(it => {
    SplitRow { date: it.date, new_shares: it.value.new_shares, old_shares: it.value.old_shares }
  })

  History {
    profile: Profile { name, adjusted_to, tickers, splits: split_rows },
    prices: adjust.prices(closes, splits, adjusted_to),
  }
}

// Whether these are just the company's known closes in the period, adjusted and not filled.
pub spec fn are_known(
  prices: [Adjusted],
  view: View,
  company: Str,
  period: Period,
  adjusted_to: Date,
) -> Bool {
  opaque
  closes = view.known_prices(company, period)
  prices.size == closes.size and every i in 0..closes.size {
    prices[i].date == closes[i].date
      and prices[i].close == closes[i].value
      and prices[i].filled_from is none
      and adjust.keeps_value(
        prices[i].factor,
        view.known_splits(company),
        closes[i].date,
        adjusted_to,
      )
  }
}

// The same as `of`, but with the company's dividends, and a total return for each day.
pub fn with_dividends(view: View, company: Str, period: Period, adjusted_to: Date) -> History? {
  claim if result is some(found) { are_known(found.prices, view, company, period, adjusted_to) }

  // Each total is by all of the company's known closes, splits and dividends, whatever the period.
  spec all = view.known_prices(company, market.all_days)
  spec actions = carry.known_actions(view, company)
  spec is_in_range =
    market.first_day <= period.from and max(period.to, adjusted_to) <= market.last_day
  claim if result is some(found) and is_in_range {
    every price in found.prices {
      price.total_return is some(total)
        and total.value() >= 0
        and is_total(
          total.value(),
          Dated { date: price.date, value: price.close },
          all,
          actions,
          adjusted_to,
        )
    }
  }

  // It depends on nothing but what was known.
  claim (result is none) == (view.known_name(company) is none)
  claim if result is some(found) {
    tickers = listings.spells(company, view.known_statuses(company))
    splits = view.known_splits(company)
    view.known_name(company) is some(name)
      and identical(
        found,
        add_dividends(
          assemble(name, tickers, splits, view.known_prices(company, period), adjusted_to),
          view.known_prices(company, onward(period, adjusted_to)),
          splits,
          view.known_dividends(company),
        ),
      )
  }

  plain = try of(view, company, period, adjusted_to)
  closes = view.prices(company, onward(period, adjusted_to))
  proof begins_with(closes, view.known_prices(company, period), period.to)
  counted = add_dividends(plain, closes, view.splits(company), view.dividends(company))
  prove every i, price in counted.prices {
    if is_in_range and price.total_return is some(total) {
      is_total(total.value(), closes[i], all, actions, adjusted_to)
    }
  } by {
    if is_in_range and price.total_return is some(total) {
      total_return.needs_only_later_closes(total.value(), i, closes, all, actions, adjusted_to)
    }
  }

  counted
}

// A dividend after the period counts too, and its base may be a close after the period.
pub fn onward(period: Period, adjusted_to: Date) -> Period {
  Period { from: period.from, to: max(period.to, adjusted_to) }
}

proof fn begins_with(long: [Dated<Price>], short: [Dated<Price>], end: Date) {
  require market.is_by_date(long) and market.is_by_date(short)
  require every close in short { close.date <= end and long.has(close) }
  require every close in long {
    if close.date <= end { short.has(close) }
  }

  claim short.size <= long.size and identical(long[..short.size], short)

  size = long.find_where(close => close.date > end) else long.size
  same_members_sorted(long[..size], short, (a, b) => a.date < b.date)
}

// `closes` begins with the history's own.
fn add_dividends(
  take plain: History,
  closes: [Dated<Price>],
  splits: [Split],
  dividends: [Dated<Price>],
) -> History {
  proved require market.is_by_date(splits) and market.is_by_date(dividends)
  proved require market.is_by_date(closes)
  require plain.prices.size <= closes.size
  spec was = (old plain).prices
  spec adjusted_to = (old plain).profile.adjusted_to
  claim result.prices.size == was.size
  claim every i, price in result.prices {
    identical(price, Adjusted { ..was[i], total_return: price.total_return })
      and price.total_return is some(total)
      and total.value() >= 0
      and is_total(
        total.value(),
        closes[i],
        closes,
        carry.actions_of(splits, dividends),
        adjusted_to,
      )
  }

  History { profile, prices } = take plain
  actions = carry.in_order(splits, dividends)
  totals = total_return.millionths(closes, prices.size, actions, profile.adjusted_to)

  var counted = prices
  for at, total in totals { counted[at].total_return = total }

  rows = dividends.map(it => DividendRow { date: it.date, amount: it.value })
  History { profile: Profile { ..profile, dividends: rows }, prices: counted }
}
