// Carries a close forward through the splits and dividends that follow it. That gives each
// dividend its base.
part proofs/bases

import big { Integer }
import time { Date }
import ./adjust { Split }
import ./changes { Change, is_trading_of }
import ./fraction { Fraction }
import ./ledger { View }
import ./market { Dated, Period, Price, Ratio }

// A dividend is cash for each share.
pub type Kind = dividend(Price) | split(Ratio)
pub type Action = Dated<Kind>

// A dividend comes before a split on the same date, since it's paid on the old shares.
spec fn precedes(one: Action, other: Action) -> Bool {
  one.date < other.date
    or (one.date == other.date and one.value is :dividend(_) and other.value is :split(_))
}

pub spec fn is_in_order(actions: [Action]) -> Bool {
  every i in 0..actions.size, j in 0..actions.size {
    if i < j { precedes(actions[i], actions[j]) }
  }
}

// Whether these are just the splits and the dividends, once each and in order.
pub spec fn lists_all(actions: [Action], splits: [Split], dividends: [Dated<Price>]) -> Bool {
  is_in_order(actions)
    and (every action in actions {
      match action.value {
        :dividend(amount) => any it in dividends { it.date == action.date and it.value == amount }
        :split(ratio) => any it in splits { it.date == action.date and it.value == ratio }
      }
    })
    and (every it in dividends {
      any action in actions {
        action.date == it.date and action.value == :dividend(it.value)
      }
    })
    and every it in splits {
      any action in actions { action.date == it.date and action.value == :split(it.value) }
    }
}

pub spec fn actions_of(splits: [Split], dividends: [Dated<Price>]) -> List<Action> {
  opaque

  claim if market.is_by_date(splits) and market.is_by_date(dividends) {
    lists_all(result, splits, dividends)
  }

  decreases splits.size + dividends.size

  if dividends.last() is some(paid)
      and (splits.last() is not some(split) or split.date < paid.date) {
    return actions_of(splits, dividends[..dividends.size - 1])
      + [Dated { date: paid.date, value: Kind.dividend(paid.value) }]
  }

  split = splits.last() else return []
  actions_of(splits[..splits.size - 1], dividends)
    + [Dated { date: split.date, value: Kind.split(split.value) }]
}

pub spec fn known_actions(view: View, company: Str) -> List<Action> {
  actions_of(view.known_splits(company), view.known_dividends(company))
}

// Returns a company's splits and dividends in the order in which they apply.
pub fn in_order(splits: [Split], dividends: [Dated<Price>]) -> List<Action> {
  proved require market.is_by_date(splits) and market.is_by_date(dividends)
  claim is_in_order(result) and identical(result, actions_of(splits, dividends))

  actions = dividends.map(it => Dated { date: it.date, value: Kind.dividend(it.value) })
    + splits.map(it => Dated { date: it.date, value: Kind.split(it.value) })
  sorted = actions.sorted_by(action => (action.date, action.value is :split(_)))
  prove lists_all(sorted, splits, dividends)
  proof same_members_sorted(sorted, actions_of(splits, dividends), precedes)
  sorted
}

// Where the actions after this day begin.
pub spec fn first_after(actions: [Action], date: Date) -> Int {
  opaque

  claim 0 <= result <= actions.size
  claim if is_in_order(actions) {
    every i in 0..actions.size { (i < result) == (actions[i].date <= date) }
  }

  actions.find_where(action => action.date > date) else actions.size
}

// Returns how many of the actions are on or before this day.
fn count_through(actions: [Action], date: Date) -> Int {
  proved require is_in_order(actions)
  claim result == first_after(actions, date)

  actions.partition_point(action => action.date <= date)
}

// A close after `actions[start..end]`, as what some shares are worth and how many they are.
pub spec fn carried(close: Price, actions: [Action], start: Int, end: Int) -> (Int, Int) {
  claim result.1 >= 1
  decreases end

  if end <= max(start, 0) or end > actions.size { return (close.units, 1) }
  (worth, shares) = carried(close, actions, start, end - 1)
  match actions[end - 1].value {
    :dividend(amount) => (worth - amount.units * shares, shares)
    :split(ratio) => (worth * ratio.old_shares, shares * ratio.new_shares)
  }
}

// The same, for the actions after the close's day and up to another.
pub spec fn carried_through(close: Dated<Price>, actions: [Action], day: Date) -> (Int, Int) {
  carried(close.value, actions, first_after(actions, close.date), first_after(actions, day))
}

// An exact price, as what some shares are worth in millionths.
data Holding { worth: Integer, shares: Integer }

fn Holding.new(close: Price) -> Holding {
  Holding { worth: Integer.from_int(close.units), shares: Integer.from_int(1) }
}

spec fn Holding.value(self) -> (Int, Int) { (@worth.value(), @shares.value()) }

// A split rescales the price, and a dividend is taken off it.
fn Holding.apply(edit self, kind: Kind) {
  match kind {
    :dividend(amount) => @worth = @worth.sub(@shares.mul_int(amount.units))
    :split(ratio) => {
      @worth = @worth.mul_int(ratio.old_shares)
      @shares = @shares.mul_int(ratio.new_shares)
    }
  }
}

// Returns what the close is multiplied by, to compare it with a price on `through`. There must be
// no close in between. Each dividend's base is then what the action before it left, so their
// ratios and the splits' multiply to the carried price over the close.
pub fn factor(close: Dated<Price>, actions: [Action], through: Date) -> Fraction {
  proved require is_in_order(actions)
  spec left = carried_through(close, actions, through)
  claim left.0 > 0
  claim result.numerator.value() * (left.1 * close.value.units)
    == result.denominator.value() * left.0

  var holding = Holding(close.value)
  start = count_through(actions, close.date)
  for at in start..count_through(actions, through) {
    invariant holding.value() == carried(close.value, actions, start, at)

    holding.apply(actions[at].value)
  }

  if holding.worth.sign() <= 0 { panic("every dividend has been checked against its base") }
  Fraction(holding.worth, holding.shares.mul_int(close.value.units))
}

// Whether `actions[at]` is a dividend that's at or above the close, once that has been carried
// through `actions[start..at]`.
spec fn uses_up(close: Price, actions: [Action], start: Int, at: Int) -> Bool {
  (worth, shares) = carried(close, actions, start, at)
  actions.get(at)?.value is some(:dividend(amount)) and amount.units * shares >= worth
}

// Whether the company's action at this position is a dividend that's at or above its base.
pub spec fn is_too_large(view: View, company: Str, at: Int) -> Bool {
  actions = known_actions(view, company)
  action = actions.get(at) else return false
  close = view.known_price_before(company, action.date) else return false
  uses_up(close.value, actions, first_after(actions, close.date), at)
}

// Whether a change to `day` could alter a dividend on `date`, or its base. A close in between would
// be the base in its place.
pub spec fn reaches(view: View, company: Str, day: Date, date: Date) -> Bool {
  day <= date and (view.known_price_before(company, date) is not some(close) or close.date <= day)
}

// Returns the date of the company's earliest dividend that's at or above its base. It needn't look
// at those that none of the changed `days` reaches, so that a day's prices for the whole market
// don't mean finding every base.
pub fn first_too_large(view: View, company: Str, days: [Date]) -> Date? {
  spec known = known_actions(view, company)
  claim if result is some(date) {
    any at in 0..known.size { known[at].date == date and is_too_large(view, company, at) }
  }

  claim every at in 0..known.size, day in days {
    if reaches(view, company, day, known[at].date) and is_too_large(view, company, at) {
      result is some(date) and date <= known[at].date
    }
  }

  if days.is_empty() { return none }
  actions = in_order(view.splits(company), view.dividends(company))
  sorted_days = days.sorted()
  var earliest: Date? = none

  // Going backward, each close is looked up once, however many dividends follow it.
  var end = actions.size
  while end > 0 {
    invariant every at in end..known.size, day in days {
      if reaches(view, company, day, known[at].date) and is_too_large(view, company, at) {
        earliest is some(date) and date <= known[at].date
      }
    }

    action = actions[end - 1]
    changed = last_through(sorted_days, action.date) else break
    if action.value is :split(_) {
      end -= 1
      continue
    }

    close = view.price_before(company, action.date) else break
    start = count_through(actions, close.date)

    // All of these have that close as their base.
    prove every at in start..end {
      view.known_price_before(company, actions[at].date) == some(close)
    }

    earliest = first_to_use_up(close.value, actions, start, end) else earliest
    end = start

    // No change reaches past the first close that follows it.
    if changed < close.date and view.price_after(company, changed) is some(next) {
      end = count_through(actions, next.date)
    }
  }

  earliest
}

// Returns the last of the days that's on or before `date`.
fn last_through(days: [Date], date: Date) -> Date? {
  proved require days.is_sorted()
  claim every day in days {
    if day <= date { result is some(last) and day <= last }
  }

  days[..days.partition_point(day => day <= date)].last()
}

// Returns the date of the first of `actions[start..end]` that leaves nothing of the close.
fn first_to_use_up(close: Price, actions: [Action], start: Int, end: Int) -> Date? {
  proved require is_in_order(actions) and 0 <= start <= end <= actions.size
  claim if result is some(date) {
    any at in start..end {
      actions[at].date == date and uses_up(close, actions, start, at)
    }
  }

  claim every at in start..end {
    if uses_up(close, actions, start, at) { result is some(date) and date <= actions[at].date }
  }

  var holding = Holding(close)
  for at in start..end {
    invariant holding.value() == carried(close, actions, start, at) and holding.worth.value() > 0
    invariant every earlier in start..at { not uses_up(close, actions, start, earlier) }

    holding.apply(actions[at].value)
    if holding.worth.sign() <= 0 { return actions[at].date }
  }

  none
}
