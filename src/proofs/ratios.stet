// Says what a total return is, with a ratio for each split and dividend, and proves what follows.
// A pair here is a numerator and a denominator.
part of total_return

// Where the last close before this day is, or -1 if there's none.
spec fn last_before(closes: [Dated<Price>], date: Date) -> Int {
  opaque

  claim -1 <= result < closes.size
  claim if market.is_by_date(closes) {
    every i in 0..closes.size { (i <= result) == (closes[i].date < date) }
  }

  closes.find_last_where(close => close.date < date) else -1
}

// A dividend's ratio is (base - amount) / base, or 1 if there's no earlier close.
spec fn ratio(closes: [Dated<Price>], actions: [Action], at: Int) -> (Int, Int) {
  opaque

  action = actions.get(at) else return (1, 1)
  match action.value {
    :split(it) => (it.old_shares, it.new_shares)
    :dividend(amount) => {
      close = closes.get(last_before(closes, action.date)) else return (1, 1)
      (worth, shares) = carried(close.value, actions, first_after(actions, close.date), at)
      (worth - amount.units * shares, worth)
    }
  }
}

// The product of the ratios of `actions[start..end]`, each counted once.
spec fn product(closes: [Dated<Price>], actions: [Action], start: Int, end: Int) -> (Int, Int) {
  decreases end - start

  if end <= start { return (1, 1) }
  (earlier, last) = (product(closes, actions, start, end - 1), ratio(closes, actions, end - 1))
  (earlier.0 * last.0, earlier.1 * last.1)
}

// The same, for the actions after one day and up to another.
spec fn product_between(
  closes: [Dated<Price>],
  actions: [Action],
  day: Date,
  adjusted_to: Date,
) -> (Int, Int) {
  product(closes, actions, first_after(actions, day), first_after(actions, adjusted_to))
}

// Whether this is the close times the ratio of every later action up to `adjusted_to`, to the
// nearest millionth, with a tie going to even.
pub spec fn is_total(
  total: Int,
  close: Dated<Price>,
  closes: [Dated<Price>],
  actions: [Action],
  adjusted_to: Date,
) -> Bool {
  opaque

  (top, bottom) = product_between(closes, actions, close.date, adjusted_to)
  top > 0
    and bottom > 0
    and big.is_rounded_quotient(total, close.value.units * top, bottom, :half_even)
}

// Whether these are the same fraction, and all of their parts are positive.
spec fn is_same(one: (Int, Int), other: (Int, Int)) -> Bool {
  one.0 > 0 and one.1 > 0 and other.0 > 0 and other.1 > 0 and one.0 * other.1 == one.1 * other.0
}

spec fn times(one: (Int, Int), other: (Int, Int)) -> (Int, Int) {
  (one.0 * other.0, one.1 * other.1)
}

// If a price moves by just its dividends and splits, the two days have the same total return.
pub proof fn shows_no_gain_or_loss(
  closes: [Dated<Price>],
  actions: [Action],
  adjusted_to: Date,
  at: Int,
  total: Int,
  next_total: Int,
) {
  require market.is_by_date(closes) and carry.is_in_order(actions)
  require 0 <= at < closes.size - 1 and closes[at + 1].date <= adjusted_to
  require is_total(total, closes[at], closes, actions, adjusted_to)
  require is_total(next_total, closes[at + 1], closes, actions, adjusted_to)

  spec left = carry.carried_through(closes[at], actions, closes[at + 1].date)

  require closes[at + 1].value.units * left.1 == left.0

  claim total == next_total

  (close, next) = (closes[at], closes[at + 1])
  own = product_between(closes, actions, close.date, adjusted_to)
  later = product_between(closes, actions, next.date, adjusted_to)
  step = (next.value.units, close.value.units)
  steps_back(closes, actions, at, next.date, adjusted_to, step, later)
  (exact, next_exact) = ((close.value.units * own.0, own.1), (next.value.units * later.0, later.1))
  rounds_alike(total, exact, next_exact)
}

// One close's product is the next one's, times the move from the first to the second.
proof fn steps_back(
  closes: [Dated<Price>],
  actions: [Action],
  at: Int,
  reached: Date,
  adjusted_to: Date,
  step: (Int, Int),
  later: (Int, Int),
) {
  require market.is_by_date(closes) and carry.is_in_order(actions) and 0 <= at < closes.size
  require closes[at].date < reached <= adjusted_to
  require at == closes.size - 1 or reached <= closes[at + 1].date

  spec left = carry.carried_through(closes[at], actions, reached)

  require is_same(step, (left.0, left.1 * closes[at].value.units))
  require is_same(later, product_between(closes, actions, reached, adjusted_to))

  claim is_same(times(step, later), product_between(closes, actions, closes[at].date, adjusted_to))

  start = first_after(actions, closes[at].date)
  (middle, end) = (first_after(actions, reached), first_after(actions, adjusted_to))
  cancels_out(closes, actions, at, middle)
  splits_at(closes, actions, start, middle, end)
  is_transitive(
    step,
    (left.0, left.1 * closes[at].value.units),
    product(closes, actions, start, middle),
  )
  multiplies(
    step,
    product(closes, actions, start, middle),
    later,
    product(closes, actions, middle, end),
  )
}

proof fn is_no_earlier(actions: [Action], day: Date, later: Date) {
  require carry.is_in_order(actions) and day <= later
  claim first_after(actions, day) <= first_after(actions, later)
}

// The ratios of the actions that share a close multiply to the carried price over that close.
proof fn cancels_out(closes: [Dated<Price>], actions: [Action], at: Int, end: Int) {
  require 0 <= at < closes.size

  spec start = first_after(actions, closes[at].date)

  require start <= end <= actions.size
  require every k in start..end { last_before(closes, actions[k].date) == at }

  spec left = carried(closes[at].value, actions, start, end)

  require left.0 > 0

  claim is_same((left.0, left.1 * closes[at].value.units), product(closes, actions, start, end))

  decreases end

  if end > start {
    before = carried(closes[at].value, actions, start, end - 1)
    cancels_out(closes, actions, at, end - 1)
    last = ratio(closes, actions, end - 1)
    was = (before.0, before.1 * closes[at].value.units)
    now = (left.0, left.1 * closes[at].value.units)
    prove last.0 > 0 and last.1 > 0 and is_same(now, times(was, last))

    multiplies(was, product(closes, actions, start, end - 1), last, last)
  }
}

proof fn splits_at(closes: [Dated<Price>], actions: [Action], start: Int, middle: Int, end: Int) {
  require start <= middle <= end
  claim product(closes, actions, start, end)
    == times(product(closes, actions, start, middle), product(closes, actions, middle, end))
  decreases end - middle

  if end > middle { splits_at(closes, actions, start, middle, end - 1) }
}

proof fn is_transitive(a: (Int, Int), b: (Int, Int), c: (Int, Int)) {
  require is_same(a, b) and is_same(b, c)
  claim is_same(a, c)
}

proof fn multiplies(a: (Int, Int), b: (Int, Int), c: (Int, Int), d: (Int, Int)) {
  require is_same(a, b) and is_same(c, d)
  claim is_same(times(a, c), times(b, d))
}

proof fn rounds_alike(rounded: Int, one: (Int, Int), other: (Int, Int)) {
  require is_same(one, other) and big.is_rounded_quotient(rounded, one.0, one.1, :half_even)
  claim big.is_rounded_quotient(rounded, other.0, other.1, :half_even)

  prove (rounded * one.1 - one.0) * other.1 == (rounded * other.1 - other.0) * one.1
}

// Any fraction that equals the product gives the total.
proof fn is_total_by(
  factor: (Int, Int),
  total: Int,
  close: Dated<Price>,
  closes: [Dated<Price>],
  actions: [Action],
  adjusted_to: Date,
) {
  spec exact = product_between(closes, actions, close.date, adjusted_to)

  require is_same(factor, exact)
  require big.is_rounded_quotient(total, factor.0 * close.value.units, factor.1, :half_even)

  claim total >= 0 and is_total(total, close, closes, actions, adjusted_to)
}

// A total needs only the closes from its own day up to `adjusted_to`, so a period never changes it.
pub proof fn needs_only_later_closes(
  total: Int,
  at: Int,
  used: [Dated<Price>],
  all: [Dated<Price>],
  actions: [Action],
  adjusted_to: Date,
) {
  require market.is_by_date(used) and market.is_by_date(all) and carry.is_in_order(actions)
  require 0 <= at < used.size and is_total(total, used[at], used, actions, adjusted_to)
  require every close in used { all.has(close) }
  require every close in all {
    if used[at].date <= close.date <= adjusted_to { used.has(close) }
  }

  claim is_total(total, used[at], all, actions, adjusted_to)

  (start, end) = (first_after(actions, used[at].date), first_after(actions, adjusted_to))
  prove every k in start..end { ratio(used, actions, k) == ratio(all, actions, k) } by {
    prove all.has(used[last_before(used, actions[k].date)])
    prove used.has(all[last_before(all, actions[k].date)])
  }
}
