// Fills the weekdays that have no price. It works on prices that are already adjusted, so a filled
// day keeps the figures of the close that it repeats. Adjusting that close from the filled day
// would miss a split or a dividend between the two, and show a gain that nobody made.
import time { Date }
import ./adjust { Adjusted }
import ./ledger { View }
import ./listings { Status }
import ./market { Dated, Period }

// Extends a period back to the close that its first days may have to repeat.
pub fn with_previous_close(view: View, company: Str, period: Period) -> Period {
  claim result.to == period.to
  claim result.from == (view.known_price_before(company, period.from)?.date else period.from)

  close = view.price_before(company, period.from) else return period
  Period { from: close.date, to: period.to }
}

// Returns the period's days, both priced and filled. `prices` has to begin with the last one before
// the period, if there is one. `today` is the date of the chosen moment, and not of the clock.
pub fn days(
  prices: [Adjusted],
  statuses: [Dated<Status>],
  period: Period,
  today: Date,
) -> List<Adjusted> {
  [first, ..] = prices else return []

  // A price can be after `today` if the clock went back before its release.
  last = max(prices[prices.size - 1].date, today)
  max(period.from, first.date)
    .through(min(period.to, last))
    .filter_map(date => day(prices, statuses, date, today))
}

fn day(prices: [Adjusted], statuses: [Dated<Status>], date: Date, today: Date) -> Adjusted? {
  latest = try prices.get(prices.partition_point(price => price.date <= date) - 1)
  if latest.date == date { return latest }
  if date.weekday() > 5 or date > today or listings.is_delisted(statuses, date) { return none }
  Adjusted { ..latest, date, filled_from: latest.date }
}
