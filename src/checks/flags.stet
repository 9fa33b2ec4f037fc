// A review flags each jump that a draft could have caused, with any reason that the draft gives.
import time { Date }
import ../changes { Change, changed_days, is_trading_of }
import ../jumps { Jump }
import ../ledger { View }
import ./reasons { Reasons, explains }

// Whether the draft sets or removes one of the company's prices, splits or dividends from `first`
// to `last`.
pub spec fn touches(changes: [Change], company: Str, first: Date, last: Date) -> Bool {
  any change in changes, day: Date { first <= day <= last and is_trading_of(change, company, day) }
}

pub spec fn has_jump(found: [Jump], company: Str, first: Date, last: Date) -> Bool {
  any jump in found {
    jump.company == company and jump.previous_date == first and jump.date == last
  }
}

// Takes one company's changes. Its splits and dividends must have passed their checks.
pub fn jumps_of(company: Str, changes: [Change], after: View, given: Reasons) -> List<Jump> {
  proved require every change in changes { change.company() == company }
  proved require reasons.are_given(given, changes, company)
  claim every first: Date, last: Date {
    if jumps.jumps_between(after, company, first, last) and touches(changes, company, first, last) {
      has_jump(result, company, first, last)
    }
  }

  claim every jump in result {
    jump.explanation is none or explains(changes, jump.company, jump.date)
  }

  jumps.around(after, company, changed_days(changes))
    .map(jump => Jump { ..jump, explanation: given.get(jump.date) })
}
