// All that has been released. Each row's key ends with the moment of its release, and a correction
// is a new row. The tables are private, so other modules can only read them as of some moment.
import time { Date }
import server/store { InMemory, NoIndexes, OnDisk }
import ./changes { Change, is_price_of, is_split_of, is_status_of }
import ./listings { Listing, Status }
import ./market { Dated, Label, Period, Price, Ratio }
import ./timeline { Timeline, Version }

pub type Ledger {
  // Nothing more will ever be released at or before this moment, even if the clock goes back. So
  // what was known at such a moment is final.
  pub readonly settled: Moment = Moment.epoch(),
  names: store.Table<(Text, Moment), Label> = store.Table(),
  prices: Timeline<Price, OnDisk, NoIndexes> = store.Table(),

  // A company has one split at most on a day, so a split that's released again replaces itself.
  splits: Timeline<Ratio, InMemory, NoIndexes> = store.Table(),
  tickers: Timeline<Status, InMemory, TickerIndexes> = store.Table(),
}

pub Ledger is store.Tables

data TickerIndexes { ticker: store.Index<Text> }

TickerIndexes is store.Indexes<timeline.Key, Version<Status>> {
  fn add_keys(edit self, _key: timeline.Key, version: Version<Status>) {
    if version.value is some(:listed(ticker)) { @ticker.add(ticker) }
  }
}

pub fn Ledger.new() -> Ledger { Ledger {} }

// Makes all that was known up to `now` final.
pub fn Ledger.settle(edit self, now: Moment) { @settled = max(@settled, now) }

// Adds a release's changes, and returns the moment from which they're known.
pub fn Ledger.publish(edit self, changes: [Change], now: Moment) -> Moment {
  // A release is never backdated, to before the clock or into what's settled.
  claim result >= now and result > old @settled and @settled == result

  // It writes every one of the changes, and nothing else.
  claim @adds_just(changes, result, old self)

  at = max(now, @settled + 1ms)
  if at == @settled { panic("time has run out") }

  for done, change in changes {
    invariant @adds_just(changes[..done], at, old self)

    match change {
      :add_company(it) | :rename_company(it) => @names.insert((it.company, at), it.name)
      :price(it) => @prices.insert((it.company, it.date, at), Version { value: it.close })
      :remove_price(it) => @prices.insert((it.company, it.date, at), Version { value: none })
      :split(it) => {
        ratio = Ratio { new_shares: it.new_shares, old_shares: it.old_shares }
        @splits.insert((it.company, it.date, at), Version { value: ratio })
      }
      :remove_split(it) => @splits.insert((it.company, it.date, at), Version { value: none })
      :ticker(it) =>
        @tickers.insert((it.company, it.date, at), Version { value: :listed(it.ticker) })
      :delist(it) => @tickers.insert((it.company, it.date, at), Version { value: :delisted })
      :remove_ticker(it) => @tickers.insert((it.company, it.date, at), Version { value: none })
      :explain_jump(_) => {}  // It's no part of a history, and stays with the release's record.
    }
  }

  @settled = at
  at
}

// Whether this is `before` with a row for each of the changes, released `at`, and no other edit.
pub spec fn Ledger.adds_just(self, changes: [Change], at: Moment, before: Ledger) -> Bool {
  // A new table won't compile until it's listed here.
  Ledger { settled: _, names, prices, splits, tickers } = self
  (every change in changes { @has_row_for(change, at) })
    and (every key: (Text, Moment) {
      names.row(key) == before.names.row(key)
        or (key.1 == at and any change in changes {
          change is :add_company(it) | :rename_company(it) and it.company == key.0
        })
    })
    and (every key: timeline.Key {
      prices.row(key) == before.prices.row(key)
        or (key.2 == at and any change in changes { is_price_of(change, key.0, key.1) })
    })
    and (every key: timeline.Key {
      splits.row(key) == before.splits.row(key)
        or (key.2 == at and any change in changes { is_split_of(change, key.0, key.1) })
    })
    and (every key: timeline.Key {
      tickers.row(key) == before.tickers.row(key)
        or (key.2 == at and any change in changes { is_status_of(change, key.0, key.1) })
    })
}

spec fn Ledger.has_row_for(self, change: Change, at: Moment) -> Bool {
  match change {
    :add_company(it) | :rename_company(it) => @names.row((it.company, at)) == some(it.name)
    :price(it) => @prices.row((it.company, it.date, at))?.value == some(it.close)
    :split(it) => @splits.row((it.company, it.date, at))?.value is some(ratio)
      and ratio.new_shares == it.new_shares
      and ratio.old_shares == it.old_shares
    :ticker(it) => @tickers.row((it.company, it.date, at))?.value is some(:listed(ticker))
      and ticker == it.ticker
    :delist(it) => @tickers.row((it.company, it.date, at))?.value is some(:delisted)
    :remove_price(it) => @prices.row((it.company, it.date, at)) is some(Version { value: none })
    :remove_split(it) => @splits.row((it.company, it.date, at)) is some(Version { value: none })
    :remove_ticker(it) => @tickers.row((it.company, it.date, at)) is some(Version { value: none })
    :explain_jump(_) => true
  }
}

// Returns true if all that was final in `before` still is, and is just as it was.
pub fn Ledger.keeps_past_of(self, before: Ledger) -> Bool {
  // A new table won't compile until it's listed here.
  Ledger { settled, names, prices, splits, tickers } = self
  settled >= before.settled
    and names.all_changes(before.names, ((_, at), was, _) => was is none and at > before.settled)
    and timeline.only_grew(prices, before.prices, before.settled)
    and timeline.only_grew(splits, before.splits, before.settled)
    and timeline.only_grew(tickers, before.tickers, before.settled)
}

pub fn Ledger.has_same_facts(self, before: Ledger) -> Bool {
  Ledger { settled: _, names, prices, splits, tickers } = self
  names.all_changes(before.names, (_, _, _) => false)
    and prices.all_changes(before.prices, (_, _, _) => false)
    and splits.all_changes(before.splits, (_, _, _) => false)
    and tickers.all_changes(before.tickers, (_, _, _) => false)
}

// Returns true if each fact that has changed since `before` is dated `released_at`.
pub fn Ledger.has_changed_only_at(self, released_at: Moment, before: Ledger) -> Bool {
  Ledger { settled: _, names, prices, splits, tickers } = self
  names.all_changes(before.names, ((_, at), _, _) => at == released_at)
    and prices.all_changes(before.prices, ((_, _, at), _, _) => at == released_at)
    and splits.all_changes(before.splits, ((_, _, at), _, _) => at == released_at)
    and tickers.all_changes(before.tickers, ((_, _, at), _, _) => at == released_at)
}

// What was known at one moment.
pub type View { ledger: read Ledger, pub readonly known_at: Moment }

pub fn Ledger.view(self, known_at: Moment) -> View {
  require known_at <= @settled

  View { ledger: self, known_at }
}

// Returns a view of all that has been released.
pub fn Ledger.latest(self) -> View { @view(@settled) }

pub spec fn View.known_price(self, company: Str, date: Date) -> Price? {
  timeline.known(@ledger.prices, company, date, @known_at)
}

pub spec fn View.known_prices(self, company: Str, period: Period) -> List<Dated<Price>> {
  timeline.known_during(@ledger.prices, company, period, @known_at)
}

pub spec fn View.known_statuses(self, company: Str) -> List<Dated<Status>> {
  timeline.known_during(@ledger.tickers, company, market.all_days, @known_at)
}

pub spec fn View.known_splits(self, company: Str) -> List<Dated<Ratio>> {
  timeline.known_during(@ledger.splits, company, market.all_days, @known_at)
}

spec fn View.is_latest_name(self, company: Str, at: Moment) -> Bool {
  at <= @known_at and @ledger.names.row((company, at)) is not none and every later: Moment {
    if at < later <= @known_at { @ledger.names.row((company, later)) is none }
  }
}

// The last name that had been released for a company, or none if none had.
pub spec fn View.known_name(self, company: Str) -> Label? {
  opaque

  claim if result is not none {
    any at: Moment {
      @is_latest_name(company, at) and @ledger.names.row((company, at)) == result
    }
  }

  claim if result is none {
    every at: Moment {
      if at <= @known_at { @ledger.names.row((company, at)) is none }
    }
  }

  rows = @ledger.names.entries()
  i = rows.find_last_where(row => row.0.0 == company and row.0.1 <= @known_at) else return none
  prove @is_latest_name(company, rows[i].0.1)
  rows[i].1
}

// Returns none if the company wasn't known.
pub fn View.name(self, company: Str) -> Label? {
  claim result == @known_name(company)

  versions = @ledger.names.all().under(company).through((company, @known_at))
  for row in versions.reversed() {
    invariant every at: Moment {
      if at <= @known_at and @ledger.names.row((company, at)) is not none {
        _rest.rows_left().has((company, at))
      }
    }

    prove @is_latest_name(company, row.key().1)
    return row.value()
  }

  none
}

// Returns the id and the name of the first company whose id comes after this one.
pub fn View.company_after(self, previous: Str) -> (Text, Label)? {
  claim if result is some((company, name)) {
    previous < company and @known_name(company) == some(name)
  }

  claim every other: Text {
    if previous < other and @known_name(other) is not none {
      result is some((company, _)) and company <= other
    }
  }

  for row in @ledger.names.all().after(previous) {
    invariant every other: Text, at: Moment {
      if previous < other
          and @ledger.names.row((other, at)) is not none
          and @known_name(other) is not none {
        _rest.rows_left().has((other, at))
      }
    }

    company = row.key().0
    if @name(company) is some(name) { return (company, name) }
  }

  none
}

pub fn View.prices(self, company: Str, period: Period) -> List<Dated<Price>> {
  claim identical(result, @known_prices(company, period))

  timeline.during(@ledger.prices, company, period, @known_at)
}

pub fn View.price_on(self, company: Str, date: Date) -> Price? {
  claim result == @known_price(company, date)

  timeline.on(@ledger.prices, company, date, @known_at)
}

// Returns the company's last price before this day.
pub fn View.price_before(self, company: Str, date: Date) -> Dated<Price>? {
  claim if result is some(close) {
    close.date < date and @known_price(company, close.date) == some(close.value)
  }

  claim every day: Date {
    if day < date and @known_price(company, day) is not none {
      result is some(close) and day <= close.date
    }
  }

  for row in @ledger.prices.all().under(company).before(timeline.bound(company, date)).reversed() {
    invariant every day: Date, at: Moment {
      if day < date
          and @ledger.prices.row((company, day, at)) is not none
          and @known_price(company, day) is not none {
        _rest.rows_left().has((company, day, at))
      }
    }

    day = row.key().1
    prove row.key().0 == company
    prove every other: Date, at: Moment {
      if day < other < date and @ledger.prices.row((company, other, at)) is not none {
        @known_price(company, other) is none
      }
    }

    if @price_on(company, day) is some(value) { return Dated { date: day, value } }
  }

  none
}

// Returns the company's first price after this day.
pub fn View.price_after(self, company: Str, date: Date) -> Dated<Price>? {
  claim if result is some(close) {
    date < close.date and @known_price(company, close.date) == some(close.value)
  }

  claim every day: Date {
    if date < day and @known_price(company, day) is not none {
      result is some(close) and close.date <= day
    }
  }

  for row in @ledger.prices.all().under(company).after(timeline.bound(company, date)) {
    invariant every day: Date, at: Moment {
      if date < day
          and @ledger.prices.row((company, day, at)) is not none
          and @known_price(company, day) is not none {
        _rest.rows_left().has((company, day, at))
      }
    }

    day = row.key().1
    prove row.key().0 == company
    prove every other: Date, at: Moment {
      if date < other < day and @ledger.prices.row((company, other, at)) is not none {
        @known_price(company, other) is none
      }
    }

    if @price_on(company, day) is some(value) { return Dated { date: day, value } }
  }

  none
}

pub fn View.splits(self, company: Str) -> List<Dated<Ratio>> {
  claim identical(result, @known_splits(company))

  timeline.during(@ledger.splits, company, market.all_days, @known_at)
}

pub fn View.split_on(self, company: Str, date: Date) -> Ratio? {
  timeline.on(@ledger.splits, company, date, @known_at)
}

pub fn View.status_on(self, company: Str, date: Date) -> Status? {
  timeline.on(@ledger.tickers, company, date, @known_at)
}

pub fn View.listings(self, company: Str) -> List<Listing> {
  claim identical(result, listings.spells(company, @known_statuses(company)))

  listings.of(company, timeline.during(@ledger.tickers, company, market.all_days, @known_at))
}

pub spec fn View.trades_as(self, company: Str, ticker: Str, date: Date) -> Bool {
  opaque
  listings.trades_as(@known_statuses(company), ticker, date)
}

// Returns every company's listings under this ticker, earliest first.
pub fn View.listings_of_ticker(self, ticker: Str) -> List<Listing> {
  claim every listing in result, date: Date {
    if listings.holds_on(listing, date) { @trades_as(listing.company, ticker, date) }
  }

  claim every company: Text, date: Date {
    if @trades_as(company, ticker, date) {
      any listing in result {
        listing.company == company and listings.holds_on(listing, date)
      }
    }
  }

  claim identical(result, listings.earliest_first(@known_listings_of(ticker)))

  companies = @companies_given(ticker)
  prove every company: Text, date: Date {
    if @trades_as(company, ticker, date) { companies.has(company) }
  }

  var found = List<Listing>()
  for done, company in companies {
    invariant identical(found, companies[..done].flat_map(it => @known_listings_under(it, ticker)))
    invariant every listing in found, date: Date {
      if listings.holds_on(listing, date) { @trades_as(listing.company, ticker, date) }
    }

    invariant every i in 0..done, date: Date {
      if @trades_as(companies[i], ticker, date) {
        any listing in found {
          listing.company == companies[i] and listings.holds_on(listing, date)
        }
      }
    }

    found.append(@listings_under(company, ticker))
  }

  listings.earliest_first(found)
}

fn View.listings_under(self, company: Str, ticker: Str) -> List<Listing> {
  claim identical(result, @known_listings_under(company, ticker))
  claim every listing in result, date: Date {
    if listings.holds_on(listing, date) {
      listing.company == company and @trades_as(company, ticker, date)
    }
  }

  claim every date: Date {
    if @trades_as(company, ticker, date) {
      any listing in result { listings.holds_on(listing, date) }
    }
  }

  @listings(company).filter(it => it.ticker == ticker)
}

spec fn View.known_listings_under(self, company: Str, ticker: Str) -> List<Listing> {
  opaque
  listings.spells(company, @known_statuses(company)).filter(it => it.ticker == ticker)
}

pub spec fn View.known_listings_of(self, ticker: Str) -> List<Listing> {
  opaque
  companies = @known_grants(ticker).map(key => key.0).deduped()
  companies.flat_map(it => @known_listings_under(it, ticker))
}

// The keys of the versions that had given this ticker to a company.
spec fn View.known_grants(self, ticker: Str) -> List<timeline.Key> {
  opaque

  claim every key: timeline.Key { result.has(key) == @grants(key, ticker) }
  claim result.strictly_sorted((a, b) => a < b)

  @ledger.tickers.entries().map(row => row.0).filter(key => @grants(key, ticker))
}

spec fn View.grants(self, key: timeline.Key, ticker: Str) -> Bool {
  key.2 <= @known_at and @ledger.tickers.row(key)?.value is some(:listed(given)) and given == ticker
}

// Returns the companies that had been given this ticker, even if that had since been corrected.
fn View.companies_given(self, ticker: Str) -> List<Text> {
  claim identical(result, @known_grants(ticker).map(key => key.0).deduped())

  claim every key: timeline.Key {
    if @grants(key, ticker) { result.has(key.0) }
  }

  // The index has later releases too.
  keys =
    @ledger.tickers.all_with_key(it => it.ticker, ticker).keys().filter(key => key.2 <= @known_at)
  prove every key: timeline.Key { keys.has(key) == @grants(key, ticker) }
  proof same_members_sorted(keys, @known_grants(ticker), (a, b) => a < b)
  var companies = keys.map(key => key.0)
  companies.dedup()
  companies
}
