// Restates old prices in today's shares. It always starts from the prices as traded, and nothing
// adjusted is ever stored, so no split can be applied on top of itself.
import big { Integer }
import time { Date }
import ./fraction { Fraction }
import ./market { Dated, Price, Ratio }

// A split's date is its ex-date, the first day that trades in the new shares.
pub type Split = Dated<Ratio>

fn is_between(split: Split, traded_on: Date, basis: Date) -> Bool {
  traded_on < split.date <= basis
}

// Returns what a price from `traded_on` is multiplied by, to be a price for the shares of `basis`.
pub fn factor(splits: [Split], traded_on: Date, basis: Date) -> Fraction {
  var old_shares = Integer.from_int(1), new_shares = Integer.from_int(1)
  for split in splits {
    if is_between(split, traded_on, basis) {
      old_shares = old_shares.mul_int(split.value.old_shares)
      new_shares = new_shares.mul_int(split.value.new_shares)
    }
  }

  Fraction(old_shares, new_shares)
}

// The exact adjusted price is `close` times `factor`.
pub data Adjusted { date: Date, close: Price, factor: Fraction }

pub fn prices(closes: [Dated<Price>], splits: [Split], basis: Date) -> List<Adjusted> {
  var adjusted = List<Adjusted>()
  for close in closes {
    // A factor is slow to work out, and only changes at a split.
    day_factor = if adjusted.last() is some(last)
        and has_same_splits(splits, last.date, close.date, basis) {
      last.factor
    } else {
      factor(splits, close.date, basis)
    }

    adjusted.push(Adjusted { date: close.date, close: close.value, factor: day_factor })
  }

  adjusted
}

fn has_same_splits(splits: [Split], one: Date, other: Date, basis: Date) -> Bool {
  splits.all(split => is_between(split, one, basis) == is_between(split, other, basis))
}

// Returns the adjusted price in millionths. This is the only place where anything is rounded.
pub fn Adjusted.millionths(self) -> Integer { @factor.of_amount(@close.units) }
