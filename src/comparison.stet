// How two versions of one company's history differ.
import error
import json { Json }
import time { Date }
import ./adjust { Adjusted }
import ./history { History, Profile }
import ./rows { Row }

// What a request for a comparison may use. In the largest, both sides of every day have a factor,
// an adjusted close and a total return of 600 digits each, which is too much for the usual limit.
pub const max_memory = 512 << 20

// A side is null if it doesn't know the company.
pub data Comparison { before: Profile?, after: Profile?, differences: List<Difference> }
pub Comparison is Json { writes_null = true }

// A day whose close, exact factor or rounded total return differs. A side is null if it has no
// price for the day.
pub data Difference { date: Date, before: Row?, after: Row? }
pub Difference is Json { writes_null = true }

// Fails with 404 if neither side knows the company.
pub fn of(before: History?, after: History?) -> Comparison {
  claim fails == (before is none and after is none)
  claim if succeeds {
    (was, now) = (before?.prices else [], after?.prices else [])
    identical(result.before, before?.profile)
      and identical(result.after, after?.profile)
      and lists_changed_days(result.differences, was, now)
  }

  if before is none and after is none { fail error.not_found() }

  differences = differences_between(before?.prices else [], after?.prices else [])
  Comparison { before: before?.profile, after: after?.profile, differences }
}

spec fn price_on(prices: [Adjusted], date: Date) -> Adjusted? {
  opaque

  claim if result is some(price) {
    price.date == date and any it in prices { identical(it, price) }
  }

  claim if result is none {
    every price in prices { price.date != date }
  }

  at = prices.find_where(price => price.date == date) else return none
  prices[at]
}

// Whether the day differs, and each side is shown as it is.
spec fn shows(difference: Difference, before: [Adjusted], after: [Adjusted]) -> Bool {
  (was, now) = (price_on(before, difference.date), price_on(after, difference.date))
  was != now and shows_side(difference.before, was) and shows_side(difference.after, now)
}

spec fn shows_side(side: Row?, price: Adjusted?) -> Bool {
  match (side, price) {
    (some(row), some(adjusted)) => row.shows(adjusted)
    (none, none) => true
    _ => false
  }
}

// Whether these are just the days that differ, once each and in order.
spec fn lists_changed_days(listed: [Difference], before: [Adjusted], after: [Adjusted]) -> Bool {
  opaque
  (every difference in listed { shows(difference, before, after) })
    and (every date: Date {
      if price_on(before, date) != price_on(after, date) {
        any it in listed { it.date == date }
      }
    })
    and every k in 1..listed.size { listed[k - 1].date < listed[k].date }
}

fn differences_between(before: [Adjusted], after: [Adjusted]) -> List<Difference> {
  proved require adjust.is_by_date(before) and adjust.is_by_date(after)
  claim lists_changed_days(result, before, after)

  var differences = List<Difference>(), i = 0, j = 0
  while i < before.size or j < after.size {
    invariant 0 <= i <= before.size and 0 <= j <= after.size
    invariant every a in 0..i, b in j..after.size { before[a].date < after[b].date }
    invariant every b in 0..j, a in i..before.size { after[b].date < before[a].date }
    invariant every it in differences {
      (i == before.size or it.date < before[i].date)
        and (j == after.size or it.date < after[j].date)
    }

    invariant every date: Date {
      if (i == before.size or date < before[i].date)
          and (j == after.size or date < after[j].date)
          and price_on(before, date) != price_on(after, date) {
        any it in differences { it.date == date }
      }
    }

    if j == after.size or (i < before.size and before[i].date < after[j].date) {
      differences.push(Difference { date: before[i].date, before: rows.of(before[i]), after: none })

      i += 1
    } else if i == before.size or after[j].date < before[i].date {
      differences.push(Difference { date: after[j].date, before: none, after: rows.of(after[j]) })

      j += 1
    } else {
      if before[i] != after[j] {
        (was, now) = (rows.of(before[i]), rows.of(after[j]))
        differences.push(Difference { date: now.date, before: was, after: now })
      }

      i += 1
      j += 1
    }
  }

  differences
}
