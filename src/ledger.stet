// All that has been released. Each row's key ends with the moment of its release, and a correction
// is a new row. The tables are private, so other modules can only read them as of some moment.
part view, proofs/views

import time { Date }
import server/store { InMemory, NoIndexes, OnDisk }
import ./changes { Change, is_dividend_of, is_price_of, is_split_of, is_status_of, is_trading_of }
import ./listings { Listing, Status }
import ./market { Dated, Label, Period, Price, Ratio }
import ./timeline { Timeline, Version }

pub type Ledger {
  // Nothing more will ever be released at or before this moment, even if the clock goes back. So
  // what was known at such a moment is final.
  pub readonly settled: Moment = Moment.epoch(),
  names: store.Table<(Text, Moment), Label> = store.Table(),
  prices: Timeline<Price, OnDisk, NoIndexes> = store.Table(),

  // A company has one split and one dividend at most on a day, so one that's released again
  // replaces itself.
  splits: Timeline<Ratio, InMemory, NoIndexes> = store.Table(),
  dividends: Timeline<Price, InMemory, NoIndexes> = store.Table(),
  tickers: Timeline<Status, InMemory, TickerIndexes> = store.Table(),
}

pub Ledger is store.Tables

data TickerIndexes { ticker: store.Index<Text> }

TickerIndexes is store.Indexes<timeline.Key, Version<Status>> {
  fn add_keys(edit self, _key: timeline.Key, version: Version<Status>) {
    if version.value is some(:listed(ticker)) { @ticker.add(ticker) }
  }
}

pub fn Ledger.new() -> Ledger { Ledger {} }

// Makes all that was known up to this moment final.
pub fn Ledger.settle(edit self, moment: Moment) { @settled = max(@settled, moment) }

// Adds a release's changes, and returns the moment from which they're known.
pub fn Ledger.publish(edit self, changes: [Change], now: Moment) -> Moment {
  // A release is never backdated, to before the clock or into what's settled.
  claim result >= now and result > old @settled and @settled == result

  // It writes every one of the changes, and nothing else.
  claim @adds_just(changes, result, old self)

  at = max(now, @settled + 1ms)
  if at == @settled { panic("time has run out") }

  for done, change in changes {
    invariant @adds_just(changes[..done], at, old self)

    match change {
      :add_company(it) | :rename_company(it) => @names.insert((it.company, at), it.name)
      :price(it) => @prices.insert((it.company, it.date, at), Version { value: it.close })
      :remove_price(it) => @prices.insert((it.company, it.date, at), Version { value: none })
      :split(it) => {
        ratio = Ratio { new_shares: it.new_shares, old_shares: it.old_shares }
        @splits.insert((it.company, it.date, at), Version { value: ratio })
      }
      :remove_split(it) => @splits.insert((it.company, it.date, at), Version { value: none })
      :dividend(it) => @dividends.insert((it.company, it.date, at), Version { value: it.amount })
      :remove_dividend(it) => @dividends.insert((it.company, it.date, at), Version { value: none })
      :ticker(it) =>
        @tickers.insert((it.company, it.date, at), Version { value: :listed(it.ticker) })
      :delist(it) => @tickers.insert((it.company, it.date, at), Version { value: :delisted })
      :remove_ticker(it) => @tickers.insert((it.company, it.date, at), Version { value: none })
      :explain_jump(_) => {}  // It's no part of a history, and stays with the release's record.
    }
  }

  @settled = at
  at
}

// Whether this is `before` with a row for each of the changes, released `at`, and no other edit.
pub spec fn Ledger.adds_just(self, changes: [Change], at: Moment, before: Ledger) -> Bool {
  // A new table won't compile until it's listed here.
  Ledger { settled: _, names, prices, splits, dividends, tickers } = self
  (every change in changes { @has_row_for(change, at) })
    and (every key: (Text, Moment) {
      names.row(key) == before.names.row(key)
        or (key.1 == at and any change in changes {
          change is :add_company(it) | :rename_company(it) and it.company == key.0
        })
    })
    and (every key: timeline.Key {
      prices.row(key) == before.prices.row(key)
        or (key.2 == at and any change in changes { is_price_of(change, key.0, key.1) })
    })
    and (every key: timeline.Key {
      splits.row(key) == before.splits.row(key)
        or (key.2 == at and any change in changes { is_split_of(change, key.0, key.1) })
    })
    and (every key: timeline.Key {
      dividends.row(key) == before.dividends.row(key)
        or (key.2 == at and any change in changes { is_dividend_of(change, key.0, key.1) })
    })
    and (every key: timeline.Key {
      tickers.row(key) == before.tickers.row(key)
        or (key.2 == at and any change in changes { is_status_of(change, key.0, key.1) })
    })
}

spec fn Ledger.has_row_for(self, change: Change, at: Moment) -> Bool {
  match change {
    :add_company(it) | :rename_company(it) => @names.row((it.company, at)) == some(it.name)
    :price(it) => @prices.row((it.company, it.date, at))?.value == some(it.close)
    :split(it) => @splits.row((it.company, it.date, at))?.value is some(ratio)
      and ratio.new_shares == it.new_shares
      and ratio.old_shares == it.old_shares
    :dividend(it) => @dividends.row((it.company, it.date, at))?.value == some(it.amount)
    :ticker(it) => @tickers.row((it.company, it.date, at))?.value is some(:listed(ticker))
      and ticker == it.ticker
    :delist(it) => @tickers.row((it.company, it.date, at))?.value is some(:delisted)
    :remove_price(it) => @prices.row((it.company, it.date, at)) is some(Version { value: none })
    :remove_split(it) => @splits.row((it.company, it.date, at)) is some(Version { value: none })
    :remove_dividend(it) =>
      @dividends.row((it.company, it.date, at)) is some(Version { value: none })
    :remove_ticker(it) => @tickers.row((it.company, it.date, at)) is some(Version { value: none })
    :explain_jump(_) => true
  }
}

// Whether all that was final in `before` still is, and is just as it was.
pub spec fn Ledger.has_past_of(self, before: Ledger) -> Bool {
  Ledger { settled, names, prices, splits, dividends, tickers } = self
  settled >= before.settled
    and (every company: Text, at: Moment {
      if at <= before.settled { names.row((company, at)) == before.names.row((company, at)) }
    })
    and timeline.agree_until(prices, before.prices, before.settled)
    and timeline.agree_until(splits, before.splits, before.settled)
    and timeline.agree_until(dividends, before.dividends, before.settled)
    and timeline.agree_until(tickers, before.tickers, before.settled)
}

// Returns true if all that was final in `before` still is, and is just as it was.
pub fn Ledger.keeps_past_of(self, before: Ledger) -> Bool {
  // A new table won't compile until it's listed here.
  Ledger { settled, names, prices, splits, dividends, tickers } = self
  settled >= before.settled
    and names.all_changes(before.names, ((_, at), was, _) => was is none and at > before.settled)
    and timeline.only_grew(prices, before.prices, before.settled)
    and timeline.only_grew(splits, before.splits, before.settled)
    and timeline.only_grew(dividends, before.dividends, before.settled)
    and timeline.only_grew(tickers, before.tickers, before.settled)
}

pub fn Ledger.has_same_facts(self, before: Ledger) -> Bool {
  Ledger { settled: _, names, prices, splits, dividends, tickers } = self
  names.all_changes(before.names, (_, _, _) => false)
    and prices.all_changes(before.prices, (_, _, _) => false)
    and splits.all_changes(before.splits, (_, _, _) => false)
    and dividends.all_changes(before.dividends, (_, _, _) => false)
    and tickers.all_changes(before.tickers, (_, _, _) => false)
}

// Returns true if each fact that has changed since `before` is dated `released_at`.
pub fn Ledger.has_changed_only_at(self, released_at: Moment, before: Ledger) -> Bool {
  Ledger { settled: _, names, prices, splits, dividends, tickers } = self
  names.all_changes(before.names, ((_, at), _, _) => at == released_at)
    and prices.all_changes(before.prices, ((_, _, at), _, _) => at == released_at)
    and splits.all_changes(before.splits, ((_, _, at), _, _) => at == released_at)
    and dividends.all_changes(before.dividends, ((_, _, at), _, _) => at == released_at)
    and tickers.all_changes(before.tickers, ((_, _, at), _, _) => at == released_at)
}
