// The reasons that a draft gives for its jumps and its repeated splits. One counts only in its own
// draft, so that an old one can't excuse a new mistake.
import time { Date }
import ../changes { Change }

pub type Reasons = Map<Date, Text>

pub spec fn explains(changes: [Change], company: Str, date: Date) -> Bool {
  any change in changes {
    change is :explain_jump(it)
      and it.company == company
      and it.date == date
      and not it.reason.is_blank()
  }
}

// Whether these are the reasons that the changes give for this company.
pub spec fn are_given(given: Reasons, changes: [Change], company: Str) -> Bool {
  every date: Date { given.has(date) == explains(changes, company, date) }
}

// Takes one company's changes.
pub fn of(changes: [Change]) -> Reasons {
  claim every date: Date {
    result.has(date) == any change in changes {
      change is :explain_jump(it) and it.date == date and not it.reason.is_blank()
    }
  }

  var reasons = Map<Date, Text>()
  for change in changes {
    if change is :explain_jump(it) and not it.reason.is_blank() { reasons[it.date] = it.reason }
  }

  reasons
}
