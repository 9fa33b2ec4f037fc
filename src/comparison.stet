// How two versions of one company's history differ.
import error
import json { Json }
import time { Date }
import ./adjust { Adjusted }
import ./history { History, Profile, Row }

// A side is null if it doesn't know the company.
pub data Comparison { before: Profile?, after: Profile?, differences: List<Difference> }
pub Comparison is Json { writes_null = true }

// A day whose close or exact factor differs. A side is null if it has no price for the day.
pub data Difference { date: Date, before: Row?, after: Row? }
pub Difference is Json { writes_null = true }

// Fails with 404 if neither side knows the company.
pub fn of(before: History?, after: History?) -> Comparison {
  if before is none and after is none { fail error.not_found() }

  differences = differences_between(before?.prices else [], after?.prices else [])
  Comparison { before: before?.profile, after: after?.profile, differences }
}

// Each list is in order of date, and so is the result.
fn differences_between(before: [Adjusted], after: [Adjusted]) -> List<Difference> {
  var differences = List<Difference>(), i = 0, j = 0
  while i < before.size or j < after.size {
    if j == after.size or (i < before.size and before[i].date < after[j].date) {
      differences.push(Difference {
        date: before[i].date,
        before: history.row(before[i]),
        after: none,
      })

      i += 1
    } else if i == before.size or after[j].date < before[i].date {
      differences.push(Difference {
        date: after[j].date,
        before: none,
        after: history.row(after[j]),
      })

      j += 1
    } else {
      if before[i] != after[j] {
        (was, now) = (history.row(before[i]), history.row(after[j]))
        differences.push(Difference { date: now.date, before: was, after: now })
      }

      i += 1
      j += 1
    }
  }

  differences
}
