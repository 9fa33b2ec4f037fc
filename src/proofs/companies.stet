// Proves that checking each company against its own changes checks the whole draft.
part of review

// Whether the draft keeps the rules on this company's dividends and repeated splits, and `found`
// has each of its jumps that the draft touches.
spec fn passes(changes: [Change], after: View, company: Str, found: [Jump]) -> Bool {
  (every first: Date, last: Date {
    if jumps.jumps_between(after, company, first, last) and touches(changes, company, first, last) {
      has_jump(found, company, first, last)
    }
  })
    and (every at: Int { not spoils(changes, after, company, at) })
    and every change in changes {
      if change.company() == company {
        not repeats_unexplained(changes, after.known_splits(company), change)
      }
    }
}

spec fn is_grouped(changes: [Change], by_company: Map<Text, List<Change>>) -> Bool {
  (every company, own_changes in by_company {
    every change in own_changes { changes.has(change) and change.company() == company }
  })
    and every change in changes {
      by_company.get(change.company()) is some(own_changes) and own_changes.has(change)
    }
}

spec fn has_true_explanations(changes: [Change], found: [Jump]) -> Bool {
  every jump in found {
    jump.explanation is none or explains(changes, jump.company, jump.date)
  }
}

proof fn own_changes_suffice(
  changes: [Change],
  own_changes: [Change],
  after: View,
  company: Str,
  found: [Jump],
) {
  require every change in own_changes { changes.has(change) and change.company() == company }
  require every change in changes {
    if change.company() == company { own_changes.has(change) }
  }

  claim if passes(own_changes, after, company, found) { passes(changes, after, company, found) }
  claim if has_true_explanations(own_changes, found) { has_true_explanations(changes, found) }
}
