// Restates old prices in a later day's shares. It always starts from the prices as traded, and
// nothing adjusted is ever stored, so no split can be applied on top of itself.
import big { Integer }
import time { Date }
import ./fraction { Fraction }
import ./market { Dated, Price, Ratio }

// A split's date is its ex-date, the first day that trades in the new shares.
pub type Split = Dated<Ratio>

fn is_between(split: Split, traded_on: Date, adjusted_to: Date) -> Bool {
  traded_on < split.date <= adjusted_to
}

// What a holding on `traded_on` has become by `adjusted_to`: every `old_count` shares are
// `new_count`. Each split in between counts once.
pub spec fn old_count(splits: [Split], traded_on: Date, adjusted_to: Date) -> Int {
  claim result >= 1

  last = splits.last() else return 1
  earlier = old_count(splits[..splits.size - 1], traded_on, adjusted_to)
  if traded_on < last.date <= adjusted_to { earlier * last.value.old_shares } else { earlier }
}

pub spec fn new_count(splits: [Split], traded_on: Date, adjusted_to: Date) -> Int {
  claim result >= 1

  last = splits.last() else return 1
  earlier = new_count(splits[..splits.size - 1], traded_on, adjusted_to)
  if traded_on < last.date <= adjusted_to { earlier * last.value.new_shares } else { earlier }
}

// Whether the holding is worth just as much in new shares at the adjusted price as it was in old.
pub spec fn keeps_value(
  factor: Fraction,
  splits: [Split],
  traded_on: Date,
  adjusted_to: Date,
) -> Bool {
  factor.numerator.value() * new_count(splits, traded_on, adjusted_to)
    == factor.denominator.value() * old_count(splits, traded_on, adjusted_to)
}

// Returns what a price from `traded_on` is multiplied by, to be a price for the shares of
// `adjusted_to`.
pub fn factor(splits: [Split], traded_on: Date, adjusted_to: Date) -> Fraction {
  claim keeps_value(result, splits, traded_on, adjusted_to)

  // A price that's already in the new shares is left alone.
  claim if splits.all(split => split.date <= traded_on) {
    result.numerator.value() == result.denominator.value()
  }

  var old_shares = Integer.from_int(1), new_shares = Integer.from_int(1)
  for at, split in splits {
    invariant old_shares.value() == old_count(splits[..at], traded_on, adjusted_to)
    invariant new_shares.value() == new_count(splits[..at], traded_on, adjusted_to)
    invariant if splits.all(it => it.date <= traded_on) { old_shares.value() == new_shares.value() }

    if is_between(split, traded_on, adjusted_to) {
      old_shares = old_shares.mul_int(split.value.old_shares)
      new_shares = new_shares.mul_int(split.value.new_shares)
    }
  }

  Fraction(old_shares, new_shares)
}

// The exact adjusted price is `close` times `factor`. `total_return` is in millionths, and is only
// there if dividends were asked for. A filled day has the figures of the day `filled_from`.
pub data Adjusted {
  date: Date,
  close: Price,
  factor: Fraction,
  total_return: Integer? = none,
  filled_from: Date? = none,
}

pub spec fn is_by_date(prices: [Adjusted]) -> Bool {
  every i in 0..prices.size, j in 0..prices.size {
    if i < j { prices[i].date < prices[j].date }
  }
}

pub fn prices(closes: [Dated<Price>], splits: [Split], adjusted_to: Date) -> List<Adjusted> {
  claim result.size == closes.size
  claim every i in 0..closes.size {
    result[i].date == closes[i].date
      and result[i].close == closes[i].value
      and result[i].filled_from is none
      and keeps_value(result[i].factor, splits, closes[i].date, adjusted_to)
  }

  var adjusted = List<Adjusted>()
  for close in closes {
    // A factor is slow to work out, and only changes at a split.
    day_factor = if adjusted.last() is some(last)
        and has_same_splits(splits, last.date, close.date, adjusted_to) {
      last.factor
    } else {
      factor(splits, close.date, adjusted_to)
    }

    adjusted.push(Adjusted { date: close.date, close: close.value, factor: day_factor })
  }

  adjusted
}

fn has_same_splits(splits: [Split], one: Date, other: Date, adjusted_to: Date) -> Bool {
  claim if result {
    old_count(splits, one, adjusted_to) == old_count(splits, other, adjusted_to)
      and new_count(splits, one, adjusted_to) == new_count(splits, other, adjusted_to)
  }

  splits.all(split => is_between(split, one, adjusted_to) == is_between(split, other, adjusted_to))
}

// Returns the adjusted price in millionths. Nothing is rounded before this.
pub fn Adjusted.millionths(self) -> Integer {
  claim @rounds_to(result.value())

  @factor.of_amount(@close.units)
}

// Whether this is the close times the factor, to the nearest millionth, with a tie going to even.
pub spec fn Adjusted.rounds_to(self, millionths: Int) -> Bool {
  exact = @close.units * @factor.numerator.value()
  big.is_rounded_quotient(millionths, exact, @factor.denominator.value(), :half_even)
}
