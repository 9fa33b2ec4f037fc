// The proofs assume that memory and time don't run out. These test that corrections, which are kept
// for good, don't pile up until they do, and that an old day is as cheap to correct as the latest.
// A test measures CPU time in steps, so the limits don't depend on the machine.
import json
import random
import tasks
import ./answers { Subject, companies, comparison_of, history_of, ticker_listings }
import ./changes { Change, CompanyDay, CompanyName, NewDividend, NewPrice, NewSplit, NewTicker }
import ./ledger { Ledger, View }
import ./market { Day, Period, Price, Shares }
import ./review { Review }

fn day(number: Int) -> Day {
  Day(market.first_day.plus_days(number) else panic("that's a date"))
}

fn add_acme() -> Change { :add_company(CompanyName { company: "acme", name: "Acme" }) }

// These take a day's number, and are all about Acme.
fn on(number: Int) -> CompanyDay { CompanyDay { company: "acme", date: day(number) } }

fn price(number: Int, close: Price) -> Change {
  :price(NewPrice { company: "acme", date: day(number), close })
}

fn split(number: Int, new_shares: Shares, old_shares: Shares) -> Change {
  :split(NewSplit { company: "acme", date: day(number), new_shares, old_shares })
}

fn dividend(number: Int, amount: Price) -> Change {
  :dividend(NewDividend { company: "acme", date: day(number), amount })
}

fn ticker(number: Int) -> Change {
  :ticker(NewTicker { company: "acme", date: day(number), ticker: "ACM" })
}

fn prices(close: Price) -> List<Change> { List.filled_by(100, i => price(i, close)) }

fn withdrawals(first: Int, count: Size) -> List<Change> {
  List.filled_by(count, i => Change.remove_price(on(first + i)))
}

// Reviews a draft that has just been saved.
fn review_of(ledger: Ledger, changes: [Change]) -> Review {
  review.of(ledger, changes, saved_after: ledger.settled)
}

test "a history can still be read after its prices have been reloaded many times" {
  var ledger = Ledger.new()
  first = ledger.publish(prices(100) + [add_acme()], Moment.epoch())
  for _ in 0..1_000 { _ = ledger.publish(prices(101), Moment.epoch()) }

  reply = tasks.isolated(limits: tasks.Limits { memory: 1 << 20 }, () => {
    view = ledger.view(first)
    history_of(view, :company("acme"), market.all_days, has_dividends: false, is_filled: false)
  })

  expect reply.prices.size == 100 and reply.prices.all(row => row.close == 100)
}

type Fact = name | price | split | dividend | ticker

// Returns changes that set a kind of fact for each of 100 days, or else take them all back.
fn reload(fact: Fact, removes: Bool) -> List<Change> {
  if fact is :name {
    return [:rename_company(CompanyName { company: "acme", name: "Acme" })]
  }

  List.filled_by(100, i => match (fact, removes) {
    (:split, false) => split(i, 1, 1)
    (:split, true) => Change.remove_split(on(i))
    (:dividend, false) => dividend(i, 0.5)
    (:dividend, true) => Change.remove_dividend(on(i))
    (:ticker, false) => ticker(i)
    (:ticker, true) => Change.remove_ticker(on(i))
    (_, false) => price(i, 100)
    (_, true) => Change.remove_price(on(i))
  })
}

// Returns each of a researcher's answers, without the moment that it names.
fn every_answer(view: View, has_dividends: Bool) -> Text {
  after_prices = Period { from: day(200), to: day(210) }
  var replies = List<Text>()
  replies.push(json.encode(companies(view, "", 50)))
  replies.push(json.encode(ticker_listings(view, "ACM")))
  for subject in [Subject.company("acme"), Subject.ticker("ACM")] {
    plain = history_of(view, subject, market.all_days, has_dividends, is_filled: false)
    replies.push(json.encode(plain))
    replies.push(
      json.encode(history_of(view, subject, after_prices, has_dividends, is_filled: true))
    )
    replies.push(json.encode(comparison_of(view, view, subject, market.all_days, has_dividends)))
  }

  replies.join("\n").replace("{view.known_at}", "")
}

fn every_fact() -> List<Change> {
  reload(:price, false) + reload(:split, false) + reload(:dividend, false) + reload(:ticker, false)
}

// Releases the same changes until there are 50,000 versions.
fn pile_up(edit ledger: Ledger, changes: [Change]) {
  for _ in 0..50_000 / changes.size { _ = ledger.publish(changes, Moment.epoch()) }
}

test "no answer needs memory for the versions that came after it, or that it replaced" {
  var ledger = Ledger.new()
  first = ledger.publish(every_fact() + [add_acme()], Moment.epoch())
  expected = [false, true].map(flag => (flag, every_answer(ledger.view(first), flag)))

  pile_up(edit ledger, reload(each(Fact.all), removes: each(false, true)))
  last = ledger.publish(every_fact(), Moment.epoch())
  for known_at in [first, last] {
    limits = tasks.Limits { memory: 512 << 10 }
    for (has_dividends, answers) in expected {
      view = ledger.view(known_at)
      expect tasks.isolated(limits: limits, () => every_answer(view, has_dividends)) == answers
    }
  }
}

test "prices that have been reloaded many times can still be withdrawn" {
  var ledger = Ledger.new()
  _ = ledger.publish([add_acme()], Moment.epoch())
  for _ in 0..2_000 { _ = ledger.publish(prices(100), Moment.epoch()) }

  limits = tasks.Limits { cpu: :total(3s) }
  found = tasks.isolated(limits: limits, () => review_of(ledger, reload(:price, removes: true)))
  expect found.conflicts.is_empty() and found.unexplained_jumps.is_empty()
}

test "no review or answer goes through a day's versions more than a few times" {
  var ledger = Ledger.new()
  first = ledger.publish(every_fact() + [add_acme()], Moment.epoch())
  pile_up(edit ledger, reload(each(Fact.all), removes: each(false, true)))

  limits = tasks.Limits { cpu: :total(500ms) }
  for has_dividends in [false, true] {
    _ = tasks.isolated(limits: limits, () => every_answer(ledger.view(first), has_dividends))
  }

  // The first draft has to look back over all of the days for its previous close.
  var drafts: List<List<Change>> = [[price(100, 1)]]
  for fact in Fact.all {
    drafts += [reload(fact, removes: false), reload(fact, removes: true)]
  }

  // Each was saved before the versions piled up.
  for draft in drafts {
    found = tasks.isolated(limits: limits, () => review.of(ledger, draft, saved_after: first))
    expect found.companies == ["acme"]
  }
}

test "dividends that share a base don't each search for it" {
  var ledger = Ledger.new()
  _ = ledger.publish([add_acme()] + prices(100), Moment.epoch())
  _ = ledger.publish(withdrawals(100, 10_000), Moment.epoch())
  draft = List.filled_by(1_000, i => dividend(20_000 + i, 0.01))

  limits = tasks.Limits { cpu: :total(500ms) }
  expect tasks.isolated(limits: limits, () => review_of(ledger, draft)).conflicts.is_empty()
}

test "filled days don't each search the withdrawn prices, or the delistings" {
  var ledger = Ledger.new()
  _ = ledger.publish([add_acme()] + prices(100), Moment.epoch())
  statuses = List.filled_by(10_000, i => Change.delist(on(i))) + [ticker(10_000)]
  view = ledger.view(ledger.publish(withdrawals(100, 10_000) + statuses, Moment.epoch()))
  period = Period { from: day(9_000), to: day(16_999) }
  reply = tasks.isolated(limits: tasks.Limits { cpu: :total(500ms) }, () => {
    history_of(view, :company("acme"), period, has_dividends: true, is_filled: true)
  })

  expect reply.prices.size == 5_000 and reply.prices.all(row => row.filled_from == day(99))
}

const period_count = 200
const period_days = 50

// Each period has a close on its first day, and a dividend on its last. The prices in between were
// withdrawn, so that each search for a base counts, as it does on a disk.
fn long_history() -> Ledger {
  var changes: List<Change> = [add_acme()]
  for first in 0..period_count * period_days by period_days {
    changes.push(price(first, 100))
    changes.append(withdrawals(first + 1, period_days - 1))
    changes.push(dividend(first + period_days - 1, 1))
  }

  var ledger = Ledger.new()
  _ = ledger.publish(changes, Moment.epoch())
  ledger
}

type Kind = price | remove_price | split | dividend | remove_dividend

fn correction(kind: Kind, period: Int) -> Change {
  (first, last) = (period * period_days, (period + 1) * period_days - 1)
  match kind {
    :price => price(first, 101)
    :remove_price => :remove_price(on(first))
    :split => split(first, 11, 10)
    :dividend => dividend(last, 2)
    :remove_dividend => :remove_dividend(on(last))
  }
}

// The latest day needs under a quarter of this limit.
fn expect_quick(ledger: Ledger, changes: [Change]) {
  limits = tasks.Limits { cpu: :total(4ms) }
  expect tasks.isolated(limits: limits, () => review_of(ledger, changes)).conflicts.is_empty()
}

test "a correction of the first close doesn't search for every later dividend's base" {
  ledger = long_history()
  (first, last) = (correction(:price, 0), correction(:price, period_count - 1))
  for changes in [[last][..], [first][..], [first, last][..]] { expect_quick(ledger, changes) }
}

test "a review's cost doesn't depend on where its changes fall, or how far apart" (seed: u64) {
  var rng = random.new(seed)
  ledger = long_history()
  for _ in 0..20 {
    periods = Set.of(List.filled_by(1 + rng.below(3), _ => rng.below(period_count))).keys()

    expect_quick(
      ledger,
      periods.map(period => correction(Kind.all[rng.below(Kind.all.size)], period)),
    )
  }
}
