// The changes that a steward can draft.
import error
import json { Json }
import time { Date }
import ./market { CompanyId, Day, Label, Price, Shares, Ticker }

pub type Change =
  | add_company(CompanyName)
  | rename_company(CompanyName)
  | price(NewPrice)
  | remove_price(CompanyDay)
  | split(NewSplit)
  | remove_split(CompanyDay)
  | dividend(NewDividend)
  | remove_dividend(CompanyDay)
  | ticker(NewTicker)
  | delist(CompanyDay)
  | remove_ticker(CompanyDay)  // This takes back a `ticker` or a `delist`.
  | explain_jump(Explanation)

pub Change is Json { tag = :member("type") }

// These are stored just as a steward sends them, so give them no field that a steward may not set.
pub data CompanyName { company: CompanyId, name: Label }
pub data CompanyDay { company: CompanyId, date: Day }
pub data NewPrice { company: CompanyId, date: Day, close: Price }
pub data NewSplit { company: CompanyId, date: Day, new_shares: Shares, old_shares: Shares }
pub data NewDividend { company: CompanyId, date: Day, amount: Price }
pub data NewTicker { company: CompanyId, date: Day, ticker: Ticker }
pub data Explanation { company: CompanyId, date: Day, reason: Label }

pub CompanyName is Json
pub CompanyDay is Json
pub NewPrice is Json
pub NewSplit is Json
pub NewDividend is Json
pub NewTicker is Json
pub Explanation is Json

// A release saves all of a draft at once, and other writers wait for it.
pub const max_changes = 10_000

pub type Changes = List<Change> where 1 <= it.size <= max_changes, "must have 1 to 10,000 changes"

// What a change is about. Setting a fact and removing it have the same target.
pub data Target { company: Str, topic: Topic }
pub type Topic = name | price(Day) | split(Day) | dividend(Day) | status(Day) | explanation(Day)

fn Target.new(company: Str, topic: Topic) -> Target { Target { company, topic } }

pub fn Change.target(self) -> Target {
  match self {
    :add_company(it) | :rename_company(it) => Target(it.company, :name)
    :price(it) => Target(it.company, :price(it.date))
    :remove_price(it) => Target(it.company, :price(it.date))
    :split(it) => Target(it.company, :split(it.date))
    :remove_split(it) => Target(it.company, :split(it.date))
    :dividend(it) => Target(it.company, :dividend(it.date))
    :remove_dividend(it) => Target(it.company, :dividend(it.date))
    :ticker(it) => Target(it.company, :status(it.date))
    :delist(it) | :remove_ticker(it) => Target(it.company, :status(it.date))
    :explain_jump(it) => Target(it.company, :explanation(it.date))
  }
}

pub fn Change.company(self) -> Str { @target().company }

// Returns the days whose price, split or dividend is set or removed.
pub fn changed_days(changes: [Change]) -> List<Date> {
  claim every change in changes, day: Date {
    if is_trading_of(change, change.company(), day) { result.has(day) }
  }

  var days = List<Date>()
  for change in changes {
    match change.target().topic {
      :price(day) | :split(day) | :dividend(day) => days.push(day)
      :name | :status(_) | :explanation(_) => {}
    }
  }

  days
}

// Whether a change sets or removes one company's price, split, dividend or ticker status on one
// day. Claims use these and not `target`, so that a slip in one can't be in both.
pub spec fn is_price_of(change: Change, company: Str, date: Date) -> Bool {
  (change is :price(new) and new.company == company and new.date == date)
    or (change is :remove_price(day) and day.company == company and day.date == date)
}

pub spec fn is_split_of(change: Change, company: Str, date: Date) -> Bool {
  (change is :split(new) and new.company == company and new.date == date)
    or (change is :remove_split(day) and day.company == company and day.date == date)
}

pub spec fn is_dividend_of(change: Change, company: Str, date: Date) -> Bool {
  (change is :dividend(new) and new.company == company and new.date == date)
    or (change is :remove_dividend(day) and day.company == company and day.date == date)
}

pub spec fn is_status_of(change: Change, company: Str, date: Date) -> Bool {
  (change is :ticker(new) and new.company == company and new.date == date)
    or (change is :delist(day) | :remove_ticker(day)
      and day.company == company
      and day.date == date)
}

// The same, for any of the three that an adjusted price depends on.
pub spec fn is_trading_of(change: Change, company: Str, day: Date) -> Bool {
  is_price_of(change, company, day)
    or is_split_of(change, company, day)
    or is_dividend_of(change, company, day)
}

// Fails if a price can't be known yet, or if two changes are about the same thing. So the order of
// a draft's changes never matters.
pub fn check(changes: [Change], today: Date) {
  var seen = Map<Target, Int>()
  for at, change in changes {
    if change is :price(new) and new.date > today {
      fail error.bad_request("changes[{at}] is a price for a future day", code: "future_price")
    }

    target = change.target()
    if seen.get(target) is some(earlier) {
      fail error.bad_request("changes[{at}] repeats changes[{earlier}]", code: "repeated_change")
    }

    seen[target] = at
  }
}
