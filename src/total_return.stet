// Restates old prices for the dividends that followed them, as well as the splits. As in
// adjust.stet, it always starts from the prices as traded, and nothing adjusted is ever stored.
import big { Integer }
import time { Date }
import ./carry { Action }
import ./market { Dated, Price }

// Returns the total return of each of the first `count` closes, in millionths. `closes` has to go
// on up to `basis`, since the later ones are the bases of the later dividends.
pub fn millionths(
  closes: [Dated<Price>],
  count: Size,
  actions: [Action],
  basis: Date,
) -> List<Integer> {
  // This is the product of the ratios after `reached`. It can have thousands of digits, so it isn't
  // reduced, and isn't kept for each day.
  var numerator = Integer.from_int(1), denominator = Integer.from_int(1), reached = basis
  var totals = List<Integer>()
  for at, close in reverse closes {
    if close.date < reached {
      factor = carry.factor(close, actions, reached)
      numerator = numerator.mul(factor.numerator)
      denominator = denominator.mul(factor.denominator)
      reached = close.date
    }

    if at < count {
      total = numerator.mul_int(close.value.units).div_rounded(denominator, :half_even)
      totals.push(total else panic("a denominator isn't 0"))
    }
  }

  totals.reverse()
  totals
}
