// Reads the ledger as it was at one moment. The spec functions named `known_…` say what each read
// has to return, and the other spec functions help them to. None of those ever runs.
part of ledger

// What was known at one moment.
pub type View { ledger: read Ledger, pub readonly known_at: Moment }

pub fn Ledger.view(self, known_at: Moment) -> View {
  require known_at <= @settled

  View { ledger: self, known_at }
}

// Returns a view of all that has been released.
pub fn Ledger.latest(self) -> View { @view(@settled) }

pub spec fn View.known_price(self, company: Str, date: Date) -> Price? {
  timeline.known(@ledger.prices, company, date, @known_at)
}

pub spec fn View.known_prices(self, company: Str, period: Period) -> List<Dated<Price>> {
  timeline.known_during(@ledger.prices, company, period, @known_at)
}

pub spec fn View.known_statuses(self, company: Str) -> List<Dated<Status>> {
  timeline.known_during(@ledger.tickers, company, market.all_days, @known_at)
}

pub spec fn View.known_splits(self, company: Str) -> List<Dated<Ratio>> {
  timeline.known_during(@ledger.splits, company, market.all_days, @known_at)
}

pub spec fn View.known_dividends(self, company: Str) -> List<Dated<Price>> {
  timeline.known_during(@ledger.dividends, company, market.all_days, @known_at)
}

spec fn View.is_latest_name(self, company: Str, at: Moment) -> Bool {
  at <= @known_at and @ledger.names.row((company, at)) is not none and every later: Moment {
    if at < later <= @known_at { @ledger.names.row((company, later)) is none }
  }
}

// The last name that had been released for a company, or none if none had.
pub spec fn View.known_name(self, company: Str) -> Label? {
  opaque

  claim if result is not none {
    any at: Moment {
      @is_latest_name(company, at) and @ledger.names.row((company, at)) == result
    }
  }

  claim if result is none {
    every at: Moment {
      if at <= @known_at { @ledger.names.row((company, at)) is none }
    }
  }

  rows = @ledger.names.entries()
  i = rows.find_last_where(row => row.0.0 == company and row.0.1 <= @known_at) else return none
  prove @is_latest_name(company, rows[i].0.1)
  rows[i].1
}

// Returns none if the company wasn't known.
pub fn View.name(self, company: Str) -> Label? {
  claim result == @known_name(company)

  versions = @ledger.names.all().under(company).through((company, @known_at))
  for row in versions.reversed() {
    invariant every at: Moment {
      if at <= @known_at and @ledger.names.row((company, at)) is not none {
        _rest.rows_left().has((company, at))
      }
    }

    prove @is_latest_name(company, row.key().1)
    return row.value()
  }

  none
}

// The id and the name of the first company whose id comes after this one.
spec fn View.known_company_after(self, previous: Str) -> (Text, Label)? {
  opaque

  claim if result is some((company, name)) {
    previous < company and @known_name(company) == some(name)
  }

  claim every other: Text {
    if previous < other and @known_name(other) is not none {
      result is some((company, _)) and company <= other
    }
  }

  rows = @ledger.names.entries()
  i = rows.find_where(row => previous < row.0.0 and @known_name(row.0.0) is not none)
    else return none
  name = @known_name(rows[i].0.0) else return none
  (rows[i].0.0, name)
}

pub spec fn View.known_companies_after(self, previous: Str, count: Int) -> List<(Text, Label)> {
  decreases count

  if count <= 0 { return [] }
  next = @known_company_after(previous) else return []
  [next] + @known_companies_after(next.0, count - 1)
}

// Returns the ids and the names of the first `count` companies whose ids come after this one.
pub fn View.companies_after(self, previous: Str, count: Size) -> List<(Text, Label)> {
  claim identical(result, @known_companies_after(previous, count))

  var found = List<(Text, Label)>(), cursor = Text(previous)
  while found.size < count {
    invariant identical(
      @known_companies_after(previous, count),
      found + @known_companies_after(cursor, count - found.size),
    )

    next = @company_after(cursor) else break
    cursor = next.0
    found.push(next)
  }

  found
}

fn View.company_after(self, previous: Str) -> (Text, Label)? {
  claim result == @known_company_after(previous)

  for row in @ledger.names.all().after(previous) {
    invariant every other: Text, at: Moment {
      if previous < other
          and @ledger.names.row((other, at)) is not none
          and @known_name(other) is not none {
        _rest.rows_left().has((other, at))
      }
    }

    company = row.key().0
    if @name(company) is some(name) { return (company, name) }
  }

  none
}

pub fn View.prices(self, company: Str, period: Period) -> List<Dated<Price>> {
  claim identical(result, @known_prices(company, period))

  timeline.during(@ledger.prices, company, period, @known_at)
}

pub fn View.price_on(self, company: Str, date: Date) -> Price? {
  claim result == @known_price(company, date)

  timeline.on(@ledger.prices, company, date, @known_at)
}

pub spec fn View.known_price_before(self, company: Str, date: Date) -> Dated<Price>? {
  opaque

  claim if result is some(close) {
    close.date < date and @known_price(company, close.date) == some(close.value)
  }

  claim every day: Date {
    if day < date and @known_price(company, day) is not none {
      result is some(close) and day <= close.date
    }
  }

  rows = @ledger.prices.entries()
  i = rows.find_last_where(row => {
    row.0.0 == company and row.0.1 < date and @known_price(company, row.0.1) is not none
  }) else return none

  Dated { date: rows[i].0.1, value: try @known_price(company, rows[i].0.1) }
}

// Returns the company's last price before this day.
pub fn View.price_before(self, company: Str, date: Date) -> Dated<Price>? {
  claim if result is some(close) {
    close.date < date and @known_price(company, close.date) == some(close.value)
  }

  claim every day: Date {
    if day < date and @known_price(company, day) is not none {
      result is some(close) and day <= close.date
    }
  }

  @nearest_price(company, date, :backward)
}

// Returns the company's first price after this day.
pub fn View.price_after(self, company: Str, date: Date) -> Dated<Price>? {
  claim if result is some(close) {
    date < close.date and @known_price(company, close.date) == some(close.value)
  }

  claim every day: Date {
    if date < day and @known_price(company, day) is not none {
      result is some(close) and close.date <= day
    }
  }

  @nearest_price(company, date, :forward)
}

type Direction = backward | forward

// Whether going this way from one day leads to the other.
spec fn Direction.leads(self, from: Date, to: Date) -> Bool {
  if self is :forward { from < to } else { to < from }
}

// Returns the first price that's met on going one way from this day.
fn View.nearest_price(self, company: Str, date: Date, way: Direction) -> Dated<Price>? {
  claim if result is some(close) {
    way.leads(date, close.date) and @known_price(company, close.date) == some(close.value)
  }

  claim every day: Date {
    if way.leads(date, day) and @known_price(company, day) is not none {
      result is some(close) and not way.leads(day, close.date)
    }
  }

  (own, start) = (@ledger.prices.all().under(company), timeline.bound(company, date))
  versions = if way is :forward { own.after(start) } else { own.before(start).reversed() }
  var removed: Date? = none  // A day is only looked up once, however many versions it has.
  for row in versions {
    invariant every day: Date, at: Moment {
      if way.leads(date, day)
          and @ledger.prices.row((company, day, at)) is not none
          and @known_price(company, day) is not none {
        _rest.rows_left().has((company, day, at))
      }
    }

    invariant if removed is some(day) { @known_price(company, day) is none }

    day = row.key().1
    prove row.key().0 == company
    prove every other: Date, at: Moment {
      if way.leads(date, other)
          and way.leads(other, day)
          and @ledger.prices.row((company, other, at)) is not none {
        @known_price(company, other) is none
      }
    }

    if removed == day { continue }
    if @price_on(company, day) is some(value) { return Dated { date: day, value } }
    removed = day
  }

  none
}

pub fn View.splits(self, company: Str) -> List<Dated<Ratio>> {
  claim identical(result, @known_splits(company))

  timeline.during(@ledger.splits, company, market.all_days, @known_at)
}

pub fn View.split_on(self, company: Str, date: Date) -> Ratio? {
  timeline.on(@ledger.splits, company, date, @known_at)
}

pub fn View.dividends(self, company: Str) -> List<Dated<Price>> {
  claim identical(result, @known_dividends(company))

  timeline.during(@ledger.dividends, company, market.all_days, @known_at)
}

pub fn View.dividend_on(self, company: Str, date: Date) -> Price? {
  timeline.on(@ledger.dividends, company, date, @known_at)
}

pub fn View.statuses(self, company: Str) -> List<Dated<Status>> {
  claim identical(result, @known_statuses(company))

  timeline.during(@ledger.tickers, company, market.all_days, @known_at)
}

pub fn View.status_on(self, company: Str, date: Date) -> Status? {
  timeline.on(@ledger.tickers, company, date, @known_at)
}

// Whether a release after `since` set or removed the name, price, split, dividend or ticker that
// this change is about.
pub spec fn View.known_to_have_changed(self, change: Change, since: Moment) -> Bool {
  opaque
  (any at: Moment {
    since < at <= @known_at
      and change is :add_company(it) | :rename_company(it)
      and @ledger.names.row((it.company, at)) is not none
  })
    or any company: Text, date: Date, at: Moment {
      key = (company, date, at)
      since < at <= @known_at
        and ((is_price_of(change, company, date) and @ledger.prices.row(key) is not none)
          or (is_split_of(change, company, date) and @ledger.splits.row(key) is not none)
          or (is_dividend_of(change, company, date) and @ledger.dividends.row(key) is not none)
          or (is_status_of(change, company, date) and @ledger.tickers.row(key) is not none))
    }
}

pub fn View.was_changed_since(self, change: Change, since: Moment) -> Bool {
  claim result == @known_to_have_changed(change, since)

  if since >= @known_at { return false }
  target = change.target()
  company = Text(target.company)
  match target.topic {
    :name => @was_named_since(company, since)
    :price(day) => timeline.was_changed_since(@ledger.prices, company, day, since, @known_at)
    :split(day) => timeline.was_changed_since(@ledger.splits, company, day, since, @known_at)
    :dividend(day) => timeline.was_changed_since(@ledger.dividends, company, day, since, @known_at)
    :status(day) => timeline.was_changed_since(@ledger.tickers, company, day, since, @known_at)
    :explanation(_) => false
  }
}

fn View.was_named_since(self, company: Text, since: Moment) -> Bool {
  claim result == any at: Moment {
    since < at <= @known_at and @ledger.names.row((company, at)) is not none
  }

  for row in @ledger.names.all().after((company, since)).through((company, @known_at)) {
    invariant every at: Moment {
      if since < at <= @known_at and @ledger.names.row((company, at)) is not none {
        _rest.rows_left().has((company, at))
      }
    }

    prove @ledger.names.row((company, row.key().1)) is not none
    return true
  }

  false
}

pub fn View.listings(self, company: Str) -> List<Listing> {
  claim identical(result, listings.spells(company, @known_statuses(company)))

  listings.of(company, @statuses(company))
}

pub spec fn View.known_to_trade_as(self, company: Str, ticker: Str, date: Date) -> Bool {
  opaque
  listings.trades_as(@known_statuses(company), ticker, date)
}

// Returns every company's listings under this ticker, earliest first.
pub fn View.listings_of_ticker(self, ticker: Str) -> List<Listing> {
  claim every listing in result, date: Date {
    if listings.holds_on(listing, date) { @known_to_trade_as(listing.company, ticker, date) }
  }

  claim every company: Text, date: Date {
    if @known_to_trade_as(company, ticker, date) {
      any listing in result {
        listing.company == company and listings.holds_on(listing, date)
      }
    }
  }

  claim identical(result, listings.earliest_first(@known_listings_of(ticker)))

  companies = @companies_given(ticker)
  prove every company: Text, date: Date {
    if @known_to_trade_as(company, ticker, date) { companies.has(company) }
  }

  var found = List<Listing>()
  for done, company in companies {
    invariant identical(found, companies[..done].flat_map(it => @known_listings_under(it, ticker)))
    invariant every listing in found, date: Date {
      if listings.holds_on(listing, date) { @known_to_trade_as(listing.company, ticker, date) }
    }

    invariant every i in 0..done, date: Date {
      if @known_to_trade_as(companies[i], ticker, date) {
        any listing in found {
          listing.company == companies[i] and listings.holds_on(listing, date)
        }
      }
    }

    found.append(@listings_under(company, ticker))
  }

  listings.earliest_first(found)
}

fn View.listings_under(self, company: Str, ticker: Str) -> List<Listing> {
  claim identical(result, @known_listings_under(company, ticker))
  claim every listing in result, date: Date {
    if listings.holds_on(listing, date) {
      listing.company == company and @known_to_trade_as(company, ticker, date)
    }
  }

  claim every date: Date {
    if @known_to_trade_as(company, ticker, date) {
      any listing in result { listings.holds_on(listing, date) }
    }
  }

  @listings(company).filter(it => it.ticker == ticker)
}

spec fn View.known_listings_under(self, company: Str, ticker: Str) -> List<Listing> {
  opaque
  listings.spells(company, @known_statuses(company)).filter(it => it.ticker == ticker)
}

pub spec fn View.known_listings_of(self, ticker: Str) -> List<Listing> {
  opaque
  @known_companies_given(ticker).flat_map(it => @known_listings_under(it, ticker))
}

spec fn View.known_companies_given(self, ticker: Str) -> List<Text> {
  opaque

  claim every key: timeline.Key {
    if @grants(key, ticker) { result.has(key.0) }
  }

  claim every company in result {
    any key: timeline.Key { @grants(key, ticker) and key.0 == company }
  }

  claim result.strictly_sorted((a, b) => a < b)

  keys = @ledger.tickers.entries().map(row => row.0).filter(key => @grants(key, ticker))
  prove every key: timeline.Key { keys.has(key) == @grants(key, ticker) }
  prove keys.strictly_sorted((a, b) => a < b)
  keys.map(key => key.0).deduped()
}

// Whether this version had been released, and gave the ticker to its company.
spec fn View.grants(self, key: timeline.Key, ticker: Str) -> Bool {
  key.2 <= @known_at and @ledger.tickers.row(key)?.value is some(:listed(given)) and given == ticker
}

// Returns the companies that had been given this ticker, even if that had since been corrected.
fn View.companies_given(self, ticker: Str) -> List<Text> {
  claim identical(result, @known_companies_given(ticker))

  // The index has every version, even a later one, in order of company.
  var companies = List<Text>()
  for row in @ledger.tickers.all_with_key(it => it.ticker, ticker) {
    invariant companies.strictly_sorted((a, b) => a < b)
    invariant every company in companies {
      any key: timeline.Key { @grants(key, ticker) and key.0 == company }
    }

    invariant every key: timeline.Key {
      if @grants(key, ticker) { companies.has(key.0) or _rest.rows_left().has(key) }
    }

    invariant every company in companies, key: timeline.Key {
      if _rest.rows_left().has(key) { company <= key.0 }
    }

    (company, _, at) = row.key()
    if at <= @known_at and companies.last() != company { companies.push(company) }
  }

  proof same_members_sorted(companies, @known_companies_given(ticker), (a, b) => a < b)
  companies
}
