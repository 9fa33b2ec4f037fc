// A company hasn't too many splits, and a draft doesn't repeat one without a reason.
import time { Date }
import ../adjust { Split }
import ../changes { Change }
import ../market
import ./conflict { BadCompany, BadDay, Conflict }
import ./reasons { Reasons, explains }

// Each split lengthens the exact factor of every earlier price.
const max_splits = 100

// Two equal splits this many days apart, or fewer, are likely to be one split with two dates.
const repeat_days = 30

// `splits` has all that the company would have after the draft.
pub fn too_many(company: Str, splits: [Split]) -> List<Conflict> {
  claim result.is_empty() == (splits.size <= max_splits)

  if splits.size > max_splits { [:too_many_splits(BadCompany { company })] } else { [] }
}

// Whether there's a split on this date, and another of equal ratio at most 30 days away.
pub spec fn repeats_split(splits: [Split], date: Date) -> Bool {
  opaque
  any one in splits, other in splits {
    one.date == date
      and other.date != date
      and -30 <= other.date.day_number() - date.day_number() <= 30
      and one.value.new_shares * other.value.old_shares
        == other.value.new_shares * one.value.old_shares
  }
}

pub spec fn repeats_unexplained(changes: [Change], splits: [Split], change: Change) -> Bool {
  change is :split(it)
    and repeats_split(splits, it.date)
    and not explains(changes, it.company, it.date)
}

// Takes one company's changes, and returns a conflict for each split that would repeat another.
pub fn repeats(company: Str, changes: [Change], splits: [Split], given: Reasons) -> List<Conflict> {
  proved require every change in changes { change.company() == company }
  proved require market.is_by_date(splits) and reasons.are_given(given, changes, company)
  claim if result.is_empty() {
    every change in changes { not repeats_unexplained(changes, splits, change) }
  }

  // No split is named unless it's a repeat that has no reason.
  claim every conflict in result {
    conflict is :repeated_split(it)
      and repeats_split(splits, it.date)
      and not explains(changes, company, it.date)
  }

  var found = List<Conflict>()
  for done, change in changes {
    invariant if found.is_empty() {
      every earlier in changes[..done] { not repeats_unexplained(changes, splits, earlier) }
    }

    if change is :split(it) and is_repeated(splits, it.date) and not given.has(it.date) {
      found.push(:repeated_split(BadDay { company, date: it.date }))
    }
  }

  found
}

fn is_repeated(splits: [Split], date: Date) -> Bool {
  proved require market.is_by_date(splits)
  claim result == repeats_split(splits, date)

  split = splits.first_where(it => it.date == date) else return false
  splits.any(other => {
    1 <= (other.date.day_number() - date.day_number()).abs() <= repeat_days
      and other.value.new_shares * split.value.old_shares
        == split.value.new_shares * other.value.old_shares
  })
}
