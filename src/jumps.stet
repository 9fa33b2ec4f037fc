// Finds the moves in a price that are too large to pass without a look.
import json { Json }
import time { Date }
import ./adjust
import ./fraction { Fraction }
import ./ledger { View }
import ./market { Dated, Price }

// A move from one close to the next. `factor` is that of the splits between the two.
pub data Jump {
  company: Text,
  previous_date: Date,
  previous_close: Price,
  factor: Text,
  date: Date,
  close: Price,
  explanation: Text? = none,
}

pub Jump is Json { writes_null = true }

// Returns true for a rise of 25% or more, or a fall of 20% or more, once `previous` is adjusted by
// `factor`. Each is the other in reverse, and is what a missing 5-for-4 split would look like.
fn is_jump(previous: Price, factor: Fraction, close: Price) -> Bool {
  // Both prices are multiplied by the factor's denominator, so that nothing is rounded.
  spec adjusted = previous.units * factor.numerator.value()
  spec scaled = close.units * factor.denominator.value()
  claim result == (100 * scaled >= 125 * adjusted or 100 * scaled <= 80 * adjusted)

  // A move that the splits account for is never flagged.
  claim if scaled == adjusted { not result }

  was = factor.numerator.mul_int(previous.units)
  now = factor.denominator.mul_int(close.units)
  now.mul_int(4).compare(was.mul_int(5)) >= 0 or now.mul_int(5).compare(was.mul_int(4)) <= 0
}

// Returns a company's jumps that start on, end on or pass over one of these days, earliest first.
// No other move can be affected by the prices and splits of those days.
pub fn around(view: View, company: Str, days: [Date]) -> List<Jump> {
  splits = view.splits(company)
  moves_around(view, company, days).filter_map(((previous, next)) => {
    factor = adjust.factor(splits, previous.date, next.date)
    if not is_jump(previous.value, factor, next.value) { return none }
    Jump {
      company,
      previous_date: previous.date,
      previous_close: previous.value,
      factor: "{factor}",
      date: next.date,
      close: next.value,
    }
  })
}

// This reads only the neighbouring closes, since a day's prices for the whole market would
// otherwise mean reading every history.
fn moves_around(view: View, company: Str, days: [Date]) -> List<(Dated<Price>, Dated<Price>)> {
  var moves = List<(Dated<Price>, Dated<Price>)>()
  var reached: Dated<Price>? = none  // The moves up to this close have been listed.
  for date in days.sorted() {
    if reached is some(close) and date < close.date { continue }

    var previous = reached
    if reached?.date != date {
      previous = view.price_before(company, date)
      if view.price_on(company, date) is some(value) {
        close = Dated { date, value }
        if previous is some(earlier) { moves.push((earlier, close)) }
        previous = close
      }
    }

    next = view.price_after(company, date) else break
    if previous is some(earlier) { moves.push((earlier, next)) }
    reached = next
  }

  moves
}
