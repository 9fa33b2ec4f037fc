// Says what a filled history is, from all that was known of the company.
part of fill

// The period, from the last close before it.
pub spec fn extended(view: View, company: Str, period: Period) -> Period {
  close = view.known_price_before(company, period.from) else return period
  Period { from: close.date, to: period.to }
}

// Whether these are just the known closes that filling the period needs.
spec fn are_needed(prices: [Adjusted], view: View, company: Str, period: Period) -> Bool {
  history.are_known(
    prices,
    view,
    company,
    extended(view, company, period),
    history.adjusted_to(view),
  )
}

// Whether a filled history has this day: it has a price, or else it's to be filled.
pub spec fn has_day(view: View, company: Str, date: Date) -> Bool {
  opaque
  view.known_price(company, date) is not none
    or (view.known_price_before(company, date) is not none
      and may_fill(view.known_statuses(company), date, london.date_at(view.known_at)))
}

spec fn has_just_days(prices: [Adjusted], view: View, company: Str, period: Period) -> Bool {
  opaque
  (every it in prices {
    period.from <= it.date <= period.to and has_day(view, company, it.date)
  })
    and every date: Date {
      if period.from <= date <= period.to and has_day(view, company, date) {
        any it in prices { it.date == date }
      }
    }
}

// Whether the day has its own close, or else has none and names the last earlier one. Either way,
// that close is adjusted from its own date. The period has no part in this.
pub spec fn is_exact(price: Adjusted, view: View, company: Str) -> Bool {
  opaque
  traded_on = price.filled_from else price.date
  splits = view.known_splits(company)
  view.known_price(company, traded_on) == some(price.close)
    and adjust.keeps_value(price.factor, splits, traded_on, london.date_at(view.known_at))
    and (price.filled_from is none
      or (view.known_price(company, price.date) is none
        and view.known_price_before(company, price.date)?.date == price.filled_from))
}

// Whether the day has the total return of the close that it shows, from that close's own date.
pub spec fn has_exact_total(price: Adjusted, view: View, company: Str) -> Bool {
  opaque
  close = Dated { date: price.filled_from else price.date, value: price.close }
  closes = view.known_prices(company, market.all_days)
  actions = carry.known_actions(view, company)
  price.total_return is some(total)
    and total.value() >= 0
    and total_return.is_total(total.value(), close, closes, actions, london.date_at(view.known_at))
}

// Whether the period, the close before it and the moment are all in the years that a Day allows.
pub spec fn is_in_range(view: View, company: Str, period: Period) -> Bool {
  market.first_day <= extended(view, company, period).from
    and max(period.to, london.date_at(view.known_at)) <= market.last_day
}

proof fn has_same_day(prices: [Adjusted], view: View, company: Str, period: Period, date: Date) {
  require are_needed(prices, view, company, period)
  require period.from <= date <= period.to
  claim is_shown(prices, view.known_statuses(company), date, london.date_at(view.known_at))
    == has_day(view, company, date)

  prove (any it in prices { it.date == date }) == (view.known_price(company, date) is not none)
  prove (any it in prices { it.date < date })
    == (view.known_price_before(company, date) is not none)
}

proof fn repeats_known(it: Adjusted, prices: [Adjusted], view: View, company: Str, period: Period) {
  require are_needed(prices, view, company, period)
  require period.from <= it.date <= period.to
  require any at in 0..prices.size { repeats(it, prices, at) }
  claim is_exact(it, view, company)
}
