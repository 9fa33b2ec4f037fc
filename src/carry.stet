// Carries a close forward through the splits and dividends that follow it. That gives each
// dividend its base.
import big { Integer }
import time { Date }
import ./adjust { Split }
import ./fraction { Fraction }
import ./ledger { View }
import ./market { Dated, Price, Ratio }

// A dividend is cash for each share.
pub type Kind = dividend(Price) | split(Ratio)
pub type Action = Dated<Kind>

// Returns a company's splits and dividends in the order in which they apply. A dividend comes
// before a split on the same date, since it's paid on the old shares.
pub fn in_order(splits: [Split], dividends: [Dated<Price>]) -> List<Action> {
  actions = dividends.map(it => Dated { date: it.date, value: Kind.dividend(it.value) })
    + splits.map(it => Dated { date: it.date, value: Kind.split(it.value) })
  actions.sorted_by(action => (action.date, action.value is :split(_)))
}

pub spec fn known_actions(view: View, company: Str) -> List<Action> {
  in_order(view.known_splits(company), view.known_dividends(company))
}

// Returns how many of the actions are on or before this day.
fn count_through(actions: [Action], date: Date) -> Int {
  actions.partition_point(action => action.date <= date)
}

// A close after `actions[start..end]`, as what some shares are worth and how many they are.
pub spec fn carried(close: Price, actions: [Action], start: Int, end: Int) -> (Int, Int) {
  decreases end

  if end <= max(start, 0) or end > actions.size { return (close.units, 1) }
  (worth, shares) = carried(close, actions, start, end - 1)
  match actions[end - 1].value {
    :dividend(amount) => (worth - amount.units * shares, shares)
    :split(ratio) => (worth * ratio.old_shares, shares * ratio.new_shares)
  }
}

// The same, for the actions after the close's day and up to another.
pub spec fn carried_through(close: Dated<Price>, actions: [Action], day: Date) -> (Int, Int) {
  carried(close.value, actions, count_through(actions, close.date), count_through(actions, day))
}

// An exact price, as what some shares are worth in millionths.
data Holding { worth: Integer, shares: Integer }

fn Holding.new(close: Price) -> Holding {
  Holding { worth: Integer.from_int(close.units), shares: Integer.from_int(1) }
}

// A split rescales the price, and a dividend is taken off it.
fn Holding.apply(edit self, kind: Kind) {
  match kind {
    :dividend(amount) => @worth = @worth.sub(@shares.mul_int(amount.units))
    :split(ratio) => {
      @worth = @worth.mul_int(ratio.old_shares)
      @shares = @shares.mul_int(ratio.new_shares)
    }
  }
}

// Returns what the close is multiplied by, to compare it with a price on `through`. There must be
// no close in between. Each dividend's base is then what the action before it left, so their
// ratios and the splits' multiply to the carried price over the close.
pub fn factor(close: Dated<Price>, actions: [Action], through: Date) -> Fraction {
  var holding = Holding(close.value)
  for at in count_through(actions, close.date)..count_through(actions, through) {
    holding.apply(actions[at].value)
  }

  if holding.worth.sign() <= 0 { panic("every dividend has been checked against its base") }
  Fraction(holding.worth, holding.shares.mul_int(close.value.units))
}

// Returns the date of the company's earliest dividend that's at or above its base. It needn't look
// at those before `from`, so that a day's prices for the whole market don't mean finding every
// base.
pub fn first_too_large(view: View, company: Str, from: Date) -> Date? {
  actions = in_order(view.splits(company), view.dividends(company))
  var earliest: Date? = none

  // Going backward, each close is looked up once, however many dividends follow it.
  var end = actions.size
  while end > 0 and actions[end - 1].date >= from {
    if actions[end - 1].value is :split(_) {
      end -= 1
      continue
    }

    close = view.price_before(company, actions[end - 1].date) else break
    start = count_through(actions, close.date)
    earliest = first_to_use_up(close.value, actions, start, end) else earliest
    end = start
  }

  earliest
}

// Returns the date of the first of `actions[start..end]` that leaves nothing of the close.
fn first_to_use_up(close: Price, actions: [Action], start: Int, end: Int) -> Date? {
  var holding = Holding(close)
  for at in start..end {
    holding.apply(actions[at].value)
    if holding.worth.sign() <= 0 { return actions[at].date }
  }

  none
}
