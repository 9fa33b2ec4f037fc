// Restates old prices for the dividends that followed them, as well as the splits. As in
// adjust.stet, it always starts from the prices as traded, and nothing adjusted is ever stored.
part proofs/ratios

import big { Integer }
import time { Date }
import ./carry { Action, carried, first_after }
import ./market { Dated, Price }

// Returns the total return of each of the first `count` closes, in millionths. `closes` has to go
// on up to `adjusted_to`, since the later ones are the bases of the later dividends.
pub fn millionths(
  closes: [Dated<Price>],
  count: Size,
  actions: [Action],
  adjusted_to: Date,
) -> List<Integer> {
  proved require market.is_by_date(closes) and carry.is_in_order(actions) and count <= closes.size
  claim result.size == count
  claim every i in 0..count {
    result[i].value() >= 0 and is_total(result[i].value(), closes[i], closes, actions, adjusted_to)
  }

  // This is the product of the ratios after `reached`. It can have thousands of digits, so it isn't
  // reduced, and isn't kept for each day.
  var numerator = Integer.from_int(1), denominator = Integer.from_int(1), reached = adjusted_to
  var totals = List<Integer>()
  for at, close in reverse closes {
    invariant reached
      == if at == closes.size { adjusted_to } else { min(closes[at].date, adjusted_to) }
    invariant is_same(
      (numerator.value(), denominator.value()),
      product_between(closes, actions, reached, adjusted_to),
    )
    invariant totals.size == max(count - at, 0)
    invariant every k, total in totals {
      total.value() >= 0
        and is_total(total.value(), closes[count - 1 - k], closes, actions, adjusted_to)
    }

    if close.date < reached {
      factor = carry.factor(close, actions, reached)
      proof steps_back(
        closes,
        actions,
        at,
        reached,
        adjusted_to,
        (factor.numerator.value(), factor.denominator.value()),
        (numerator.value(), denominator.value()),
      )
      numerator = numerator.mul(factor.numerator)
      denominator = denominator.mul(factor.denominator)
      reached = close.date
    } else {
      proof is_no_earlier(actions, adjusted_to, close.date)
    }

    if at < count {
      total = numerator.mul_int(close.value.units).div_rounded(denominator, :half_even)
        else panic("a denominator isn't 0")
      spec so_far = (numerator.value(), denominator.value())
      proof is_total_by(so_far, total.value(), close, closes, actions, adjusted_to)
      totals.push(total)
    }
  }

  totals.reverse()
  totals
}
