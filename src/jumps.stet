// Finds the moves in a price that are too large to pass without a look.
import json { Json }
import time { Date }
import ./carry { Action }
import ./fraction { Fraction }
import ./ledger { View }
import ./market { Dated, Price }

// A move from one close to the next. `factor` is that of the splits and dividends between the two.
pub data Jump {
  company: Text,
  previous_date: Date,
  previous_close: Price,
  factor: Text,
  date: Date,
  close: Price,
  explanation: Text? = none,
}

pub Jump is Json { writes_null = true }

// Returns true for a rise of 25% or more, or a fall of 20% or more, once `previous` is adjusted by
// `factor`. Each is the other in reverse, and is what a missing 5-for-4 split would look like.
fn is_jump(previous: Price, factor: Fraction, close: Price) -> Bool {
  // Both prices are multiplied by the factor's denominator, so that nothing is rounded.
  spec adjusted = previous.units * factor.numerator.value()
  spec scaled = close.units * factor.denominator.value()
  claim result == (100 * scaled >= 125 * adjusted or 100 * scaled <= 80 * adjusted)

  // A move that the splits and dividends account for is never flagged.
  claim if scaled == adjusted { not result }

  was = factor.numerator.mul_int(previous.units)
  now = factor.denominator.mul_int(close.units)
  now.mul_int(4).compare(was.mul_int(5)) >= 0 or now.mul_int(5).compare(was.mul_int(4)) <= 0
}

// Whether the company has a close on each of these days, and none between them.
spec fn is_move(view: View, company: Str, first: Date, last: Date) -> Bool {
  first < last
    and view.known_price(company, first) is not none
    and view.known_price(company, last) is not none
    and every day: Date {
      if first < day < last { view.known_price(company, day) is none }
    }
}

spec fn has_any_of(days: [Date], first: Date, last: Date) -> Bool {
  any day in days { first <= day <= last }
}

// Whether the second day's close is a jump from the first's, once that has been carried through the
// splits and dividends between them.
pub spec fn jumps_between(view: View, company: Str, first: Date, last: Date) -> Bool {
  previous = view.known_price(company, first) else return false
  close = view.known_price(company, last) else return false
  actions = carry.known_actions(view, company)
  (worth, shares) = carry.carried_through(Dated { date: first, value: previous }, actions, last)
  is_move(view, company, first, last) and is_large(worth, close.units * shares)
}

spec fn is_large(was: Int, now: Int) -> Bool { 100 * now >= 125 * was or 100 * now <= 80 * was }

// Returns a company's jumps that start on, end on or pass over one of these days, earliest first.
// No other move can be affected by the prices, splits and dividends of those days.
pub fn around(view: View, company: Str, days: [Date]) -> List<Jump> {
  claim every jump in result {
    jump.company == company
      and jumps_between(view, company, jump.previous_date, jump.date)
      and has_any_of(days, jump.previous_date, jump.date)
  }

  claim every first: Date, last: Date {
    if jumps_between(view, company, first, last) and has_any_of(days, first, last) {
      any jump in result { jump.previous_date == first and jump.date == last }
    }
  }

  actions = carry.in_order(view.splits(company), view.dividends(company))
  moves = moves_around(view, company, days)
  var found = List<Jump>()
  for done, (previous, next) in moves {
    invariant every (first, last) in moves[..done] {
      if jumps_between(view, company, first.date, last.date) {
        any jump in found { jump.previous_date == first.date and jump.date == last.date }
      }
    }

    if jump_in(company, actions, previous, next) is some(jump) { found.push(jump) }
  }

  found
}

fn jump_in(company: Str, actions: [Action], previous: Dated<Price>, next: Dated<Price>) -> Jump? {
  proved require carry.is_in_order(actions)
  spec carried = carry.carried_through(previous, actions, next.date)
  claim (result is not none) == is_large(carried.0, next.value.units * carried.1)
  claim if result is some(jump) {
    jump.company == company and jump.previous_date == previous.date and jump.date == next.date
  }

  factor = carry.factor(previous, actions, next.date)
  proof is_large_alike(
    previous.value.units,
    next.value.units,
    (factor.numerator.value(), factor.denominator.value()),
    carried,
  )
  if not is_jump(previous.value, factor, next.value) { return none }
  Jump {
    company,
    previous_date: previous.date,
    previous_close: previous.value,
    factor: "{factor}",
    date: next.date,
    close: next.value,
  }
}

// It makes no difference whether the close is carried, or multiplied by the factor.
proof fn is_large_alike(was: Int, now: Int, factor: (Int, Int), carried: (Int, Int)) {
  require factor.1 > 0 and carried.1 > 0 and factor.0 * (carried.1 * was) == factor.1 * carried.0
  claim is_large(was * factor.0, now * factor.1) == is_large(carried.0, now * carried.1)
}

// This reads only the neighbouring closes, since a day's prices for the whole market would
// otherwise mean reading every history.
fn moves_around(view: View, company: Str, days: [Date]) -> List<(Dated<Price>, Dated<Price>)> {
  // It lists just the moves that meet one of the days, once each, with the closes that were known.
  claim every (previous, next) in result {
    is_move(view, company, previous.date, next.date)
      and has_any_of(days, previous.date, next.date)
      and view.known_price(company, previous.date) == some(previous.value)
      and view.known_price(company, next.date) == some(next.value)
  }

  claim every first: Date, last: Date {
    if is_move(view, company, first, last) and has_any_of(days, first, last) {
      any (previous, next) in result { previous.date == first and next.date == last }
    }
  }

  claim every i in 1..result.size { result[i - 1].1.date < result[i].1.date }

  var moves = List<(Dated<Price>, Dated<Price>)>()
  var reached: Dated<Price>? = none  // The moves up to this close have been listed.
  in_order = days.sorted()
  for done, date in in_order {
    invariant every (previous, next) in moves {
      is_move(view, company, previous.date, next.date)
        and has_any_of(days, previous.date, next.date)
        and view.known_price(company, previous.date) == some(previous.value)
        and view.known_price(company, next.date) == some(next.value)
    }

    invariant every i in 0..done, first: Date, last: Date {
      if is_move(view, company, first, last) and first <= in_order[i] <= last {
        any (previous, next) in moves { previous.date == first and next.date == last }
      }
    }

    invariant every i in 1..moves.size { moves[i - 1].1.date < moves[i].1.date }
    invariant if reached is some(close) {
      done > 0
        and in_order[done - 1] < close.date
        and view.known_price(company, close.date) == some(close.value)
        and (every day: Date {
          if in_order[done - 1] < day < close.date { view.known_price(company, day) is none }
        })
        and every (_, next) in moves { next.date <= close.date }
    } else {
      done == 0 and moves.is_empty()
    }

    if reached is some(close) and date < close.date { continue }

    var previous = reached
    if reached?.date != date {
      previous = view.price_before(company, date)
      if view.price_on(company, date) is some(value) {
        close = Dated { date, value }
        if previous is some(earlier) { moves.push((earlier, close)) }
        previous = close
      }
    }

    next = view.price_after(company, date) else break
    if previous is some(earlier) { moves.push((earlier, next)) }
    reached = next
  }

  moves
}
