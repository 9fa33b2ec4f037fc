// Fills the weekdays that have no price. It works on prices that are already adjusted, so a filled
// day keeps the figures of the close that it repeats. Adjusting that close from the filled day
// would miss a split or a dividend between the two, and show a gain that nobody made.
part proofs/filled

import time { Date }
import ./adjust { Adjusted }
import ./carry
import ./history { History }
import ./ledger { View }
import ./listings { Status }
import ./london
import ./market { Dated, Period }
import ./total_return

// Returns the company's history with its days filled, or none if the company wasn't known.
pub fn of(view: View, company: Str, period: Period, has_dividends: Bool) -> History? {
  claim if result is some(found) and has_dividends and is_in_range(view, company, period) {
    every it in found.prices { has_exact_total(it, view, company) }
  }

  needed = with_previous_close(view, company, period)
  priced = try history.of(view, company, needed, history.adjusted_to(view), has_dividends)
  filled = days_of(priced.prices, view, company, period)
  priced.with_prices(filled)
}

// Extends a period back to the close that its first days may have to repeat.
fn with_previous_close(view: View, company: Str, period: Period) -> Period {
  claim identical(result, extended(view, company, period))

  close = view.price_before(company, period.from) else return period
  Period { from: close.date, to: period.to }
}

// Returns the period's days, both priced and filled. `prices` begins with the previous close.
fn days_of(prices: [Adjusted], view: View, company: Str, period: Period) -> List<Adjusted> {
  proved require adjust.is_by_date(prices)
  claim adjust.is_by_date(result)
  claim if are_needed(prices, view, company, period) {
    has_just_days(result, view, company, period)
      and every it in result { is_exact(it, view, company) }
  }

  claim if (every it in prices {
    it.filled_from is none and has_exact_total(it, view, company)
  }) {
    every it in result { has_exact_total(it, view, company) }
  }

  // It depends on nothing but what was known.
  claim identical(
    result,
    days(prices, view.known_statuses(company), period, history.adjusted_to(view)),
  )

  found = days(prices, view.statuses(company), period, history.adjusted_to(view))
  prove every date: Date {
    if are_needed(prices, view, company, period) and period.from <= date <= period.to {
      is_shown(prices, view.known_statuses(company), date, history.adjusted_to(view))
        == has_day(view, company, date)
    }
  } by {
    if are_needed(prices, view, company, period) and period.from <= date <= period.to {
      has_same_day(prices, view, company, period, date)
    }
  }

  prove every it in found {
    if are_needed(prices, view, company, period) { is_exact(it, view, company) }
  } by {
    if are_needed(prices, view, company, period) {
      repeats_known(it, prices, view, company, period)
    }
  }

  found
}

// Whether this day is filled, if it has no price and there's an earlier one.
spec fn may_fill(statuses: [Dated<Status>], date: Date, adjusted_to: Date) -> Bool {
  time.weekday_of(date) <= 5 and date <= adjusted_to and not listings.delisted_on(statuses, date)
}

// Whether the day has the figures of the latest price on or before it, and says so if it's filled.
spec fn repeats(it: Adjusted, prices: [Adjusted], at: Int) -> Bool {
  0 <= at < prices.size
    and prices[at].date <= it.date
    and (at == prices.size - 1 or it.date < prices[at + 1].date)
    and if it.date == prices[at].date {
      identical(it, prices[at])
    } else {
      identical(it, Adjusted { ..prices[at], date: it.date, filled_from: prices[at].date })
    }
}

// Whether the day has a price, or else is to be filled.
spec fn is_shown(
  prices: [Adjusted],
  statuses: [Dated<Status>],
  date: Date,
  adjusted_to: Date,
) -> Bool {
  any price in prices {
    price.date == date or (price.date < date and may_fill(statuses, date, adjusted_to))
  }
}

fn days(
  prices: [Adjusted],
  statuses: [Dated<Status>],
  period: Period,
  adjusted_to: Date,
) -> List<Adjusted> {
  proved require adjust.is_by_date(prices) and market.is_by_date(statuses)
  claim adjust.is_by_date(result)
  claim every it in result {
    period.from <= it.date <= period.to
      and is_shown(prices, statuses, it.date, adjusted_to)
      and any at in 0..prices.size { repeats(it, prices, at) }
  }

  claim every date: Date {
    if period.from <= date <= period.to and is_shown(prices, statuses, date, adjusted_to) {
      any it in result { it.date == date }
    }
  }

  [first, ..] = prices else return []

  // A price can be after `adjusted_to` if the clock went back before its release.
  last = max(prices[prices.size - 1].date, adjusted_to)
  dates = dates_in(max(period.from, first.date), min(period.to, last))
  var found = List<Adjusted>()
  for done, date in dates {
    invariant every it in found, i in done..dates.size { it.date < dates[i] }

    invariant every i in 0..done {
      if is_shown(prices, statuses, dates[i], adjusted_to) {
        any it in found { it.date == dates[i] }
      }
    }

    if day(prices, statuses, date, adjusted_to) is some(it) { found.push(it) }
  }

  found
}

fn dates_in(first: Date, last: Date) -> List<Date> {
  claim every date: Date { result.has(date) == (first <= date <= last) }
  claim result.strictly_sorted((a, b) => a < b)

  first.through(last)
}

fn day(prices: [Adjusted], statuses: [Dated<Status>], date: Date, adjusted_to: Date) -> Adjusted? {
  proved require adjust.is_by_date(prices) and market.is_by_date(statuses)
  claim (result is not none) == is_shown(prices, statuses, date, adjusted_to)
  claim if result is some(it) {
    it.date == date and any at in 0..prices.size { repeats(it, prices, at) }
  }

  latest = try prices.get(prices.partition_point(price => price.date <= date) - 1)
  if latest.date == date { return latest }
  if date.weekday() > 5 or date > adjusted_to or listings.is_delisted(statuses, date) {
    return none
  }

  Adjusted { ..latest, date, filled_from: latest.date }
}
