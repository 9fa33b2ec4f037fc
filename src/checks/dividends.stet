// A company hasn't too many dividends, and a draft leaves none at or above its base.
import time { Date }
import ../carry
import ../changes { Change, changed_days, is_trading_of }
import ../ledger { View }
import ./conflict { BadCompany, BadDay, Conflict }

// Each dividend lengthens the exact total return of every earlier price.
const max_dividends = 1_000

// Whether one of the company's dividends is too large, and the draft could have altered it or its
// base. src/proofs/bases.stet shows that a draft can't make any other too large.
pub spec fn spoils(changes: [Change], after: View, company: Str, at: Int) -> Bool {
  action = carry.known_actions(after, company).get(at) else return false
  carry.is_too_large(after, company, at) and any change in changes, day: Date {
    carry.reaches(after, company, day, action.date) and is_trading_of(change, company, day)
  }
}

// Takes one company's changes, and returns one conflict at most.
pub fn conflicts(company: Str, changes: [Change], after: View) -> List<Conflict> {
  claim if result.is_empty() {
    every at: Int { not spoils(changes, after, company, at) }
  }

  // No dividend is named unless it's too large.
  spec actions = carry.known_actions(after, company)
  claim every conflict in result {
    if conflict is :dividend_too_large(it) {
      any at in 0..actions.size {
        actions[at].date == it.date and carry.is_too_large(after, company, at)
      }
    }
  }

  if after.dividends(company).size > max_dividends {
    return [:too_many_dividends(BadCompany { company })]
  }

  // A dividend that no change reaches has the base that it was released with.
  date = carry.first_too_large(after, company, changed_days(changes)) else return []
  [:dividend_too_large(BadDay { company, date })]
}
