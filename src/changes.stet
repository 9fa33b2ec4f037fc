// The changes that a steward can draft.
import error
import json { Json }
import time { Date }
import ./market { CompanyId, Day, Label, Price, Shares, Ticker }

pub type Change =
  | add_company(CompanyName)
  | rename_company(CompanyName)
  | price(NewPrice)
  | remove_price(CompanyDay)
  | split(NewSplit)
  | remove_split(CompanyDay)
  | dividend(NewDividend)
  | remove_dividend(CompanyDay)
  | ticker(NewTicker)
  | delist(CompanyDay)
  | remove_ticker(CompanyDay)  // This takes back a `ticker` or a `delist`.
  | explain_jump(Explanation)

pub Change is Json { tag = :member("type") }

// These are stored just as a steward sends them, so give them no field that a steward may not set.
pub data CompanyName { company: CompanyId, name: Label }
pub data CompanyDay { company: CompanyId, date: Day }
pub data NewPrice { company: CompanyId, date: Day, close: Price }
pub data NewSplit { company: CompanyId, date: Day, new_shares: Shares, old_shares: Shares }
pub data NewDividend { company: CompanyId, date: Day, amount: Price }
pub data NewTicker { company: CompanyId, date: Day, ticker: Ticker }
pub data Explanation { company: CompanyId, date: Day, reason: Label }

pub CompanyName is Json
pub CompanyDay is Json
pub NewPrice is Json
pub NewSplit is Json
pub NewDividend is Json
pub NewTicker is Json
pub Explanation is Json

// A release saves all of a draft at once, and other writers wait for it.
pub const max_changes = 10_000

pub type Changes = List<Change> where 1 <= it.size <= max_changes, "must have 1 to 10,000 changes"

pub fn Change.company(self) -> Str {
  match self {
    :add_company(it) | :rename_company(it) => it.company
    :price(it) => it.company
    :split(it) => it.company
    :dividend(it) => it.company
    :ticker(it) => it.company
    :explain_jump(it) => it.company
    :remove_price(it) | :remove_split(it) | :remove_dividend(it) => it.company
    :delist(it) | :remove_ticker(it) => it.company
  }
}

// Whether a change sets or removes one company's price, split, dividend or ticker status on one
// day.
pub spec fn is_price_of(change: Change, company: Str, date: Date) -> Bool {
  (change is :price(new) and new.company == company and new.date == date)
    or (change is :remove_price(day) and day.company == company and day.date == date)
}

pub spec fn is_split_of(change: Change, company: Str, date: Date) -> Bool {
  (change is :split(new) and new.company == company and new.date == date)
    or (change is :remove_split(day) and day.company == company and day.date == date)
}

pub spec fn is_dividend_of(change: Change, company: Str, date: Date) -> Bool {
  (change is :dividend(new) and new.company == company and new.date == date)
    or (change is :remove_dividend(day) and day.company == company and day.date == date)
}

pub spec fn is_status_of(change: Change, company: Str, date: Date) -> Bool {
  (change is :ticker(new) and new.company == company and new.date == date)
    or (change is :delist(day) | :remove_ticker(day)
      and day.company == company
      and day.date == date)
}

// The same, for any of the three that an adjusted price depends on.
pub spec fn is_trading_of(change: Change, company: Str, day: Date) -> Bool {
  is_price_of(change, company, day)
    or is_split_of(change, company, day)
    or is_dividend_of(change, company, day)
}

// What a change sets or removes.
type Subject =
  | name(CompanyId)
  | price(CompanyId, Day)
  | split(CompanyId, Day)
  | dividend(CompanyId, Day)
  | ticker(CompanyId, Day)
  | jump(CompanyId, Day)

fn Change.subject(self) -> Subject {
  match self {
    :add_company(it) | :rename_company(it) => :name(it.company)
    :price(it) => :price(it.company, it.date)
    :remove_price(it) => :price(it.company, it.date)
    :split(it) => :split(it.company, it.date)
    :remove_split(it) => :split(it.company, it.date)
    :dividend(it) => :dividend(it.company, it.date)
    :remove_dividend(it) => :dividend(it.company, it.date)
    :ticker(it) => :ticker(it.company, it.date)
    :delist(it) | :remove_ticker(it) => :ticker(it.company, it.date)
    :explain_jump(it) => :jump(it.company, it.date)
  }
}

// Fails if a price can't be known yet, or if two changes are about the same thing. So the order of
// a draft's changes never matters.
pub fn check(changes: [Change], today: Date) {
  var seen = Map<Subject, Int>()
  for at, change in changes {
    if change is :price(new) and new.date > today {
      fail error.bad_request("changes[{at}] is a price for a future day", code: "future_price")
    }

    subject = change.subject()
    if seen.get(subject) is some(earlier) {
      fail error.bad_request("changes[{at}] repeats changes[{earlier}]", code: "repeated_change")
    }

    seen[subject] = at
  }
}
