// Works out what a draft would do, by releasing it on a copy of the ledger.
import json { Json }
import time { Date }
import ./adjust { Split }
import ./carry
import ./changes { Change, changed_days, is_trading_of }
import ./checks/conflict { BadCompany, BadDay, Conflict }
import ./checks/single_changes
import ./checks/tickers
import ./jumps { Jump }
import ./ledger { Ledger, View }
import ./market

// Each split lengthens the exact factor of every earlier price.
const max_splits = 100

// Two equal splits this many days apart, or fewer, are likely to be one split with two dates.
const repeat_days = 30

// Each dividend lengthens the exact total return of every earlier price.
const max_dividends = 1_000

pub data Review {
  companies: List<Text>,
  conflicts: List<Conflict>,
  unexplained_jumps: List<Jump>,
  explained_jumps: List<Jump>,
}

pub Review is Json

// Returns the ledger as it would be with these changes.
pub fn rehearse(ledger: Ledger, changes: [Change]) -> Ledger {
  var rehearsal = copy ledger
  _ = rehearsal.publish(changes, ledger.settled)
  rehearsal
}

// `saved_after` is the draft's.
pub fn of(ledger: Ledger, changes: [Change], saved_after: Moment?) -> Review {
  rehearsal = rehearse(ledger, changes)
  between(ledger.latest(), rehearsal.latest(), changes, saved_after)
}

// Whether the draft sets or removes one of the company's prices, splits or dividends from `first`
// to `last`.
spec fn touches(changes: [Change], company: Str, first: Date, last: Date) -> Bool {
  any change in changes, day: Date { first <= day <= last and is_trading_of(change, company, day) }
}

// Whether one of the company's dividends is too large, and the draft could have altered it or its
// base. proofs/bases.stet shows that a draft can't make any other too large.
spec fn spoils(changes: [Change], after: View, company: Str, at: Int) -> Bool {
  action = carry.known_actions(after, company).get(at) else return false
  carry.is_too_large(after, company, at) and any change in changes, day: Date {
    carry.reaches(after, company, day, action.date) and is_trading_of(change, company, day)
  }
}

spec fn explains(changes: [Change], company: Str, date: Date) -> Bool {
  any change in changes {
    change is :explain_jump(it)
      and it.company == company
      and it.date == date
      and not it.reason.is_blank()
  }
}

// Whether there's a split on this date, and another of equal ratio at most 30 days away.
spec fn repeats_split(splits: [Split], date: Date) -> Bool {
  opaque
  any one in splits, other in splits {
    one.date == date
      and other.date != date
      and -30 <= other.date.day_number() - date.day_number() <= 30
      and one.value.new_shares * other.value.old_shares
        == other.value.new_shares * one.value.old_shares
  }
}

spec fn repeats_unexplained(changes: [Change], after: View, change: Change) -> Bool {
  change is :split(it)
    and repeats_split(after.known_splits(it.company), it.date)
    and not explains(changes, it.company, it.date)
}

spec fn has_jump(found: [Jump], company: Str, first: Date, last: Date) -> Bool {
  any jump in found {
    jump.company == company and jump.previous_date == first and jump.date == last
  }
}

// `after` is `before` with the changes.
fn between(before: View, after: View, changes: [Change], saved_after: Moment?) -> Review {
  // A draft that can be released has no jump that's neither flagged nor explained by the draft.
  claim every company: Text, first: Date, last: Date {
    if result.conflicts.is_empty()
        and jumps.jumps_between(after, company, first, last)
        and touches(changes, company, first, last) {
      has_jump(result.unexplained_jumps, company, first, last) or explains(changes, company, last)
    }
  }

  // Nor does it leave a dividend at or above its base, if it could have altered either.
  claim every company: Text, at: Int {
    if result.conflicts.is_empty() { not spoils(changes, after, company, at) }
  }

  // Nor does it repeat a split without a reason.
  claim every change in changes {
    if result.conflicts.is_empty() { not repeats_unexplained(changes, after, change) }
  }

  // Nor does it replace anything that was released after it was last saved.
  claim every change in changes {
    if result.conflicts.is_empty() { not single_changes.is_overtaken(change, before, saved_after) }
  }

  by_company = changes.group_by(change => Text(change.company()))
  companies = by_company.keys()

  var conflicts = single_changes.conflicts(changes, before, after, saved_after)
  var found = List<Jump>()
  for company, own_changes in by_company {
    invariant every done: Text, first: Date, last: Date {
      if conflicts.is_empty()
          and not _rest.has(done)
          and jumps.jumps_between(after, done, first, last)
          and touches(changes, done, first, last) {
        has_jump(found, done, first, last)
      }
    }

    invariant every done: Text, at: Int {
      if conflicts.is_empty() and not _rest.has(done) { not spoils(changes, after, done, at) }
    }

    invariant every change in changes {
      if conflicts.is_empty() and not _rest.has(change.company()) {
        not repeats_unexplained(changes, after, change)
      }
    }

    invariant every jump in found {
      jump.explanation is none or explains(changes, jump.company, jump.date)
    }

    prove every change in own_changes { changes.has(change) and change.company() == company }
    prove every first: Date, last: Date {
      if touches(changes, company, first, last) { touches(own_changes, company, first, last) }
    }

    prove every at: Int {
      if spoils(changes, after, company, at) { spoils(own_changes, after, company, at) }
    }

    prove every change in changes {
      if change.company() == company and repeats_unexplained(changes, after, change) {
        own_changes.has(change) and repeats_unexplained(own_changes, after, change)
      }
    }

    obstacles = adjustment_conflicts(company, own_changes, after)
    if obstacles.is_empty() {
      found.append(jumps_of(company, own_changes, after))
    } else {
      conflicts.append(obstacles)
    }

    conflicts.append(repeated_splits(company, own_changes, after))
  }

  Review {
    conflicts: conflicts + tickers.conflicts(companies, before, after),
    companies,
    unexplained_jumps: found.filter(jump => jump.explanation is none),
    explained_jumps: found.filter(jump => jump.explanation is not none),
  }
}

// Takes one company's changes, and returns the reasons why its prices couldn't be adjusted.
pub fn adjustment_conflicts(company: Str, changes: [Change], after: View) -> List<Conflict> {
  claim if result.is_empty() {
    every at: Int { not spoils(changes, after, company, at) }
  }

  claim if result.is_empty() { after.known_splits(company).size <= max_splits }

  // No dividend is named unless it's too large.
  spec actions = carry.known_actions(after, company)
  claim every conflict in result {
    if conflict is :dividend_too_large(it) {
      any at in 0..actions.size {
        actions[at].date == it.date and carry.is_too_large(after, company, at)
      }
    }
  }

  var conflicts = List<Conflict>()
  if after.splits(company).size > max_splits {
    conflicts.push(:too_many_splits(BadCompany { company }))
  }

  // A dividend that no change reaches has the base that it was released with.
  if after.dividends(company).size > max_dividends {
    conflicts.push(:too_many_dividends(BadCompany { company }))
  } else if carry.first_too_large(after, company, changed_days(changes)) is some(date) {
    conflicts.push(:dividend_too_large(BadDay { company, date }))
  }

  conflicts
}

// Takes one company's changes, and returns a conflict for each split that would repeat another.
fn repeated_splits(company: Str, changes: [Change], after: View) -> List<Conflict> {
  proved require every change in changes { change.company() == company }
  claim if result.is_empty() and after.known_splits(company).size <= max_splits {
    every change in changes { not repeats_unexplained(changes, after, change) }
  }

  // No split is named unless it's a repeat that has no reason.
  claim every conflict in result {
    conflict is :repeated_split(it)
      and repeats_split(after.known_splits(company), it.date)
      and not explains(changes, company, it.date)
  }

  if not changes.any(change => change is :split(_)) { return [] }
  splits = after.splits(company)
  if splits.size > max_splits { return [] }

  reasons = reasons_of(changes)
  prove every date: Date { reasons.has(date) == explains(changes, company, date) }
  var conflicts = List<Conflict>()
  for done, change in changes {
    invariant if conflicts.is_empty() {
      every earlier in changes[..done] { not repeats_unexplained(changes, after, earlier) }
    }

    if change is :split(it) and is_repeated(splits, it.date) and not reasons.has(it.date) {
      conflicts.push(:repeated_split(BadDay { company, date: it.date }))
    }
  }

  conflicts
}

fn is_repeated(splits: [Split], date: Date) -> Bool {
  proved require market.is_by_date(splits)
  claim result == repeats_split(splits, date)

  split = splits.first_where(it => it.date == date) else return false
  splits.any(other => {
    1 <= (other.date.day_number() - date.day_number()).abs() <= repeat_days
      and other.value.new_shares * split.value.old_shares
        == split.value.new_shares * other.value.old_shares
  })
}

// Takes one company's changes.
fn jumps_of(company: Str, changes: [Change], after: View) -> List<Jump> {
  proved require every change in changes { change.company() == company }
  claim every first: Date, last: Date {
    if jumps.jumps_between(after, company, first, last) and touches(changes, company, first, last) {
      has_jump(result, company, first, last)
    }
  }

  claim every jump in result {
    jump.explanation is none or explains(changes, jump.company, jump.date)
  }

  reasons = reasons_of(changes)
  jumps.around(after, company, changed_days(changes))
    .map(jump => Jump { ..jump, explanation: reasons.get(jump.date) })
}

// Takes one company's changes. An explanation counts only in its own draft, so that an old one
// can't excuse a new mistake.
fn reasons_of(changes: [Change]) -> Map<Date, Text> {
  claim every date: Date {
    result.has(date) == any change in changes {
      change is :explain_jump(it) and it.date == date and not it.reason.is_blank()
    }
  }

  var reasons = Map<Date, Text>()
  for change in changes {
    if change is :explain_jump(it) and not it.reason.is_blank() { reasons[it.date] = it.reason }
  }

  reasons
}
