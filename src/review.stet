// Works out what a draft would do, by releasing it on a copy of the ledger. Each rule that it's
// checked against is in checks/.
part proofs/companies

import json { Json }
import time { Date }
import ./changes { Change }
import ./checks/conflict { Conflict }
import ./checks/dividends { spoils }
import ./checks/flags { has_jump, touches }
import ./checks/reasons { explains }
import ./checks/single_changes
import ./checks/splits { repeats_unexplained }
import ./checks/tickers
import ./jumps { Jump }
import ./ledger { Ledger, View }

pub data Review {
  companies: List<Text>,
  conflicts: List<Conflict>,
  unexplained_jumps: List<Jump>,
  explained_jumps: List<Jump>,
}

pub Review is Json

// Returns the ledger as it would be with these changes.
pub fn rehearse(ledger: Ledger, changes: [Change]) -> Ledger {
  var rehearsal = copy ledger
  _ = rehearsal.publish(changes, ledger.settled)
  rehearsal
}

// `saved_after` is the draft's.
pub fn of(ledger: Ledger, changes: [Change], saved_after: Moment?) -> Review {
  rehearsal = rehearse(ledger, changes)
  between(ledger.latest(), rehearsal.latest(), changes, saved_after)
}

// `after` is `before` with the changes.
fn between(before: View, after: View, changes: [Change], saved_after: Moment?) -> Review {
  // A draft that can be released has no jump that's neither flagged nor explained by the draft.
  claim every company: Text, first: Date, last: Date {
    if result.conflicts.is_empty()
        and jumps.jumps_between(after, company, first, last)
        and touches(changes, company, first, last) {
      has_jump(result.unexplained_jumps, company, first, last) or explains(changes, company, last)
    }
  }

  // Nor does it leave a dividend at or above its base, if it could have altered either.
  claim every company: Text, at: Int {
    if result.conflicts.is_empty() { not spoils(changes, after, company, at) }
  }

  // Nor does it repeat a split without a reason.
  claim every change in changes {
    if result.conflicts.is_empty() {
      not repeats_unexplained(changes, after.known_splits(change.company()), change)
    }
  }

  // Nor does it replace anything that was released after it was last saved.
  claim every change in changes {
    if result.conflicts.is_empty() { not single_changes.is_overtaken(change, before, saved_after) }
  }

  by_company = changes.group_by(change => Text(change.company()))
  found = of_companies(changes, by_company, after)
  companies = by_company.keys()
  Review {
    conflicts: single_changes.conflicts(changes, before, after, saved_after)
      + found.conflicts
      + tickers.conflicts(companies, before, after),
    companies,
    unexplained_jumps: found.jumps.filter(jump => jump.explanation is none),
    explained_jumps: found.jumps.filter(jump => jump.explanation is not none),
  }
}

// What the checks on prices, splits and dividends find.
data Findings { conflicts: List<Conflict> = [], jumps: List<Jump> = [] }

fn of_companies(changes: [Change], by_company: Map<Text, List<Change>>, after: View) -> Findings {
  proved require is_grouped(changes, by_company)
  claim has_true_explanations(changes, result.jumps)
  claim every company: Text {
    if result.conflicts.is_empty() { passes(changes, after, company, result.jumps) }
  }

  var found = Findings {}
  for company, own_changes in by_company {
    invariant every done: Text {
      if found.conflicts.is_empty() and not _rest.has(done) {
        passes(changes, after, done, found.jumps)
      }
    }

    own = of_company(company, own_changes, after)
    proof own_changes_suffice(changes, own_changes, after, company, own.jumps)
    found.conflicts.append(own.conflicts)
    found.jumps.append(own.jumps)
  }

  found
}

// Takes one company's changes.
fn of_company(company: Str, changes: [Change], after: View) -> Findings {
  proved require every change in changes { change.company() == company }
  claim if result.conflicts.is_empty() { passes(changes, after, company, result.jumps) }
  claim has_true_explanations(changes, result.jumps)

  // A split is only called a repeat if it's one among the company's own, and has no reason.
  claim every conflict in result.conflicts {
    if conflict is :repeated_split(it) {
      splits.repeats_split(after.known_splits(company), it.date)
        and not explains(changes, company, it.date)
    }
  }

  all_splits = after.splits(company)
  too_many_splits = splits.too_many(company, all_splits)
  bad_dividends = dividends.conflicts(company, changes, after)
  if not too_many_splits.is_empty() {
    return Findings { conflicts: too_many_splits + bad_dividends }
  }

  // A close can't be carried through bad dividends, but a repeated split hides no jump.
  given = reasons.of(changes)
  repeats = splits.repeats(company, changes, all_splits, given)
  if not bad_dividends.is_empty() { return Findings { conflicts: bad_dividends + repeats } }
  Findings { conflicts: repeats, jumps: flags.jumps_of(company, changes, after, given) }
}
