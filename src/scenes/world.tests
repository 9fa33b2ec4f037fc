// A plain model of what's known at one moment, and of the replies that follow from it. It's written
// from the rules in README.md, and calls none of the server's code.
import json { Json }
import random
import time { Date }
import ./helpers {
  delist, dividend, name_company, price, remove_dividend, remove_price, remove_split, remove_ticker,
  split, ticker,
}

// With so few values, the edits often meet. One company's id begins with another's.
pub type Company = a | ab | b
pub type Symbol = x | y
type Close = Int where 3 <= it <= 10
type Shares = Int where 1 <= it <= 3
type Amount = Int where 1 <= it <= 3
type Status = listed(Symbol) | delisted

pub fn Symbol.ticker(self) -> Text { @name.upper_ascii() }

// The days are numbered from 1. Days 4 and 5 are a weekend, in which London's clocks go forward.
pub const last_day = 8
pub data Days { from: Int, to: Int }
pub const all_days = Days { from: 1, to: last_day }

pub fn Days.list(self) -> List<Int> { List.filled_by(@to - @from + 1, i => @from + i) }

pub fn date(day: Int) -> Date { Date.of(2027, 3, 23 + day) else panic("that's a date") }

pub fn london_day(moment: Moment) -> Int {
  is_summer = moment >= date(5).start_of_day() + 1h
  time.date(if is_summer { moment + 1h } else { moment }).day - 23
}

pub data World {
  names: Map<Company, Text> = Map(),
  prices: Map<(Company, Int), Close?> = Map(),
  splits: Map<(Company, Int), (Shares, Shares)?> = Map(),
  dividends: Map<(Company, Int), Amount?> = Map(),
  statuses: Map<(Company, Int), Status?> = Map(),
}

fn World.close(self, company: Company, day: Int) -> Close? { try @prices.get((company, day)) }

fn World.ratio(self, company: Company, day: Int) -> (Shares, Shares)? {
  try @splits.get((company, day))
}

fn World.amount(self, company: Company, day: Int) -> Amount? { try @dividends.get((company, day)) }

fn World.status(self, company: Company, day: Int) -> Status? { try @statuses.get((company, day)) }

fn World.latest_status(self, company: Company, day: Int) -> Status? {
  var latest: Status? = none
  for earlier in 1..=day { latest = @status(company, earlier) else latest }
  latest
}

fn World.last_priced_before(self, company: Company, day: Int) -> Int? {
  all_days.list().last_where(it => it < day and @close(company, it) is not none)
}

// Sets or removes one fact. A company that isn't there yet is only sometimes added, so that some
// are unknown for a long time.
pub fn World.edit_at_random(edit self, edit rng: random.Rng, today: Int) {
  company = Company.all[rng.below(3)]
  if not @names.has(company) {
    if rng.below(5) > 0 { return }
    @names[company] = "First"
  }

  key = (company, 1 + rng.below(last_day))
  match rng.below(16) {
    0..=4 => @prices[(company, 1 + rng.below(min(today, last_day)))] = Close(3 + rng.below(8))
    5 => @prices[key] = none
    6 => @splits[key] = (Shares(1 + rng.below(3)), Shares(1 + rng.below(3)))
    7 => @splits[key] = none
    8 | 9 => @statuses[key] = Status.listed(Symbol.all[rng.below(2)])
    10 => @statuses[key] = Status.delisted
    11 => @statuses[key] = none
    12 | 13 => @dividends[key] = Amount(1 + rng.below(3))
    14 => @dividends[key] = none
    else => @names[company] = "Name {rng.below(100)}"
  }
}

// Returns the changes that turn one world into another.
pub fn changes_between(before: World, after: World) -> List<Text> {
  var changes = List<Text>()
  for company in Company.all {
    id = company.name
    if after.names.get(company) is some(name) and before.names.get(company) != name {
      kind = if before.names.has(company) { "rename_company" } else { "add_company" }
      changes.push(name_company(kind, id, name))
    }

    for day in 1..=last_day {
      on = "{date(day)}"
      if after.close(company, day) != before.close(company, day) {
        changes.push(match after.close(company, day) {
          some(close) => price(id, on, "{close}.000000")
          none => remove_price(id, on)
        })
      }

      if after.ratio(company, day) != before.ratio(company, day) {
        changes.push(match after.ratio(company, day) {
          some((new_shares, old_shares)) => split(id, on, new_shares, old_shares)
          none => remove_split(id, on)
        })
      }

      if after.amount(company, day) != before.amount(company, day) {
        changes.push(match after.amount(company, day) {
          some(amount) => dividend(id, on, "{amount}.000000")
          none => remove_dividend(id, on)
        })
      }

      if after.status(company, day) != before.status(company, day) {
        changes.push(match after.status(company, day) {
          some(:listed(symbol)) => ticker(id, on, symbol.ticker())
          some(:delisted) => delist(id, on)
          none => remove_ticker(id, on)
        })
      }
    }
  }

  changes
}

pub fn has_same_trading(one: World, other: World, company: Company, day: Int) -> Bool {
  one.close(company, day) == other.close(company, day)
    and one.ratio(company, day) == other.ratio(company, day)
    and one.amount(company, day) == other.amount(company, day)
}

// Returns the days on which `after` has a new split, of the same ratio as another of its splits.
// No two of the model's days are more than 30 apart.
pub fn repeated_splits(before: World, after: World, company: Company) -> List<Int> {
  all_days.list().filter(day => {
    after.ratio(company, day) is not none
      and after.ratio(company, day) != before.ratio(company, day)
      and all_days.list().any(other => {
        other != day
          and after.ratio(company, other) is not none
          and after.shares(company, other - 1, other) == after.shares(company, day - 1, day)
      })
  })
}

// Returns how many old shares became how many new ones, after one day and up to another.
fn World.shares(self, company: Company, after: Int, through: Int) -> (Int, Int) {
  var old_count = 1, new_count = 1
  for day in after + 1..=through {
    if @ratio(company, day) is some((new_shares, old_shares)) {
      old_count *= old_shares
      new_count *= new_shares
    }
  }

  divisor = old_count.gcd(new_count)
  (old_count / divisor, new_count / divisor)
}

// Returns the base of a dividend on this day, as a numerator and a denominator.
fn World.base(self, company: Company, day: Int) -> (Int, Int)? {
  last = try @last_priced_before(company, day)
  var top: Int = try @close(company, last), bottom = 1
  for between in last + 1..day {
    if @amount(company, between) is some(amount) { top -= amount * bottom }
    if @ratio(company, between) is some((new_shares, old_shares)) {
      top *= old_shares
      bottom *= new_shares
    }
  }

  (top, bottom)
}

// Returns the first day whose dividend is at or above its base.
pub fn World.too_large(self, company: Company) -> Int? {
  all_days.list().first_where(day => {
    @amount(company, day) is some(amount)
      and @base(company, day) is some((top, bottom))
      and amount * bottom >= top
  })
}

// Returns the splits' factor times each dividend's ratio, after one day and up to another.
fn World.total_factor(self, company: Company, after: Int, through: Int) -> (Int, Int) {
  var factor = @shares(company, after, through)
  for day in after + 1..=through {
    amount = @amount(company, day) else continue
    (top, bottom) = @base(company, day) else continue
    (numerator, denominator) = (factor.0 * (top - amount * bottom), factor.1 * top)
    divisor = numerator.gcd(denominator)
    factor = (numerator / divisor, denominator / divisor)
  }

  factor
}

type Money = Decimal(6)

fn times(close: Int, factor: (Int, Int)) -> Money {
  Money.units((close * 1_000_000).mul_div(factor.0, factor.1, :half_even) else panic("it's small"))
}

pub data Row is Json {
  date: Date,
  close: Money,
  factor: Text,
  adjusted_close: Money,
  total_return_close: Money?,
  filled_from: Date? = none,
}

pub fn World.row(self, company: Company, day: Int, adjusted_to: Int, has_dividends: Bool) -> Row? {
  close = try @close(company, day)
  (old_count, new_count) = @shares(company, day, adjusted_to)
  total = times(close, @total_factor(company, day, adjusted_to))
  Row {
    date: date(day),
    close: Money(close),
    factor: "{old_count}/{new_count}",
    adjusted_close: times(close, (old_count, new_count)),
    total_return_close: if has_dividends { total } else { none },
  }
}

// Returns the row of a day that has no price, if it's filled.
pub fn World.filled_row(
  self,
  company: Company,
  day: Int,
  adjusted_to: Int,
  has_dividends: Bool,
) -> Row? {
  if day is 4 | 5 or day > adjusted_to or @latest_status(company, day) == :delisted { return none }
  last = try @last_priced_before(company, day)
  repeated = try @row(company, last, adjusted_to, has_dividends)
  Row { ..repeated, date: date(day), filled_from: date(last) }
}

pub data Listing { company: Text, ticker: Text, from: Date, until: Date? }
pub Listing is Json { writes_null = true }

// Returns the listing that begins on this day, if one does.
fn World.listing(self, company: Company, day: Int) -> Listing? {
  :listed(symbol) = try @status(company, day) else return none
  end = all_days.list().first_where(later => later > day and @status(company, later) is not none)
  until = end.map(later => date(later))
  Listing { company: company.name, ticker: symbol.ticker(), from: date(day), until }
}

pub fn World.listings_of(self, symbol: Symbol) -> List<Listing> {
  all_days.list()
    .flat_map(day => Company.all.filter_map(company => @listing(company, day)))
    .filter(listing => listing.ticker == symbol.ticker())
}

pub fn World.holders(self, symbol: Symbol, day: Int) -> List<Company> {
  Company.all.filter(company => @latest_status(company, day) == :listed(symbol))
}

pub data Split { date: Date, new_shares: Int, old_shares: Int }
pub data Dividend { date: Date, amount: Money }

pub data Profile {
  name: Text,
  adjusted_to: Date,
  tickers: List<Listing>,
  splits: List<Split>,
  dividends: List<Dividend>?,
}

pub Profile is Json

pub fn World.profile(self, company: Company, adjusted_to: Date, has_dividends: Bool) -> Profile? {
  name = try @names.get(company)
  tickers = all_days.list().filter_map(day => @listing(company, day))
  splits = all_days.list().filter_map(day => {
    (new_shares, old_shares) = try @ratio(company, day)
    Split { date: date(day), new_shares, old_shares }
  })

  paid = all_days.list().filter_map(day => {
    Dividend { date: date(day), amount: Money(try @amount(company, day)) }
  })

  Profile { name, adjusted_to, tickers, splits, dividends: if has_dividends { paid } else { none } }
}

pub data Jump {
  company: Text,
  previous_date: Date,
  previous_close: Money,
  factor: Text,
  date: Date,
  close: Money,
  explanation: Text? = none,
}

pub Jump is Json { writes_null = true }

// Returns each jump in a company's whole history, with the days that it spans.
pub fn World.jumps(self, company: Company) -> List<(Days, Jump)> {
  var jumps = List<(Days, Jump)>(), previous: (Int, Int)? = none
  for day in 1..=last_day {
    close = @close(company, day) else continue
    if previous is some((earlier, earlier_close)) {
      (numerator, denominator) = @total_factor(company, earlier, day)
      (was, now) = (earlier_close * numerator, close * denominator)
      jump = Jump {
        company: company.name,
        previous_date: date(earlier),
        previous_close: Money(earlier_close),
        factor: "{numerator}/{denominator}",
        date: date(day),
        close: Money(close),
      }

      if 100 * now >= 125 * was or 100 * now <= 80 * was {
        jumps.push((Days { from: earlier, to: day }, jump))
      }
    }

    previous = (day, close)
  }

  jumps
}
