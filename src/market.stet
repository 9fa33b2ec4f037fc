// The values that the rest of the service talks about.
import error
import time

// A company's permanent name in this service. Unlike a ticker, it's never given to another.
pub type CompanyId = Text where is_company_id(it), "must be 1 to 40 of a-z, 0-9 and -"

const company_id_bytes = ascii_set_where(c => c is 'a'..='z' | '0'..='9' | '-')

fn is_company_id(text: Str) -> Bool {
  1 <= text.size <= 40 and text.bytes.all(byte => company_id_bytes.has(byte))
}

// A ticker starts with a letter or a digit, so that it's never "." or ".." in a path.
pub type Ticker = Text where is_ticker(it), "must be 1 to 20 of A-Z, 0-9, . and -"

const ticker_bytes = ascii_set_where(c => c is 'A'..='Z' | '0'..='9' | '.' | '-')

fn is_ticker(text: Str) -> Bool {
  1 <= text.size <= 20
    and text[0] is not '.' | '-'
    and text.bytes.all(byte => ticker_bytes.has(byte))
}

// A name, a title or a reason.
pub type Label = Text where 1 <= it.size <= 500

// A trading day. The range catches a mistyped year, and bounds the length of a history.
pub type Day = time.Date where 1900 <= it.year <= 2199, "must be in the years 1900 to 2199"

// The price of one share. It has at most 15 digits, so any JSON reader keeps them all.
pub type Amount = Decimal(6)
pub type Price = Amount where 0 < it < 1_000_000_000

pub type Shares = Int where 1 <= it <= 1_000_000

// A split turns each `old_shares` into `new_shares`. In a consolidation, that's fewer.
pub data Ratio { new_shares: Shares, old_shares: Shares }

// The days from one to another, including both.
pub data Period { from: time.Date, to: time.Date } where from <= to

// Checks a period that came in a request.
pub fn period(from: Day, to: Day) -> Period {
  if from > to {
    fail error.bad_request("`from` is after `to`.", code: "bad_period")
  }

  Period { from, to }
}

pub const first_day: Day = time.Date { year: 1900, month: 1, day: 1 }
pub const last_day: Day = time.Date { year: 2199, month: 12, day: 31 }
pub const all_days = Period { from: first_day, to: last_day }

pub data Dated<T> { date: time.Date, value: T }

// Whether these are in order of date, with no day twice.
pub spec fn is_by_date<T: Owned>(facts: [Dated<T>]) -> Bool {
  every i in 0..facts.size, j in 0..facts.size {
    if i < j { facts[i].date < facts[j].date }
  }
}
