// The rules on a write that are only proved, and aren't checked as the server runs.
part of state

// The releases up to a settled moment are final. This follows from the rules that are checked.
spec fn keeps_settled_releases(before: State, after: State) -> Bool {
  every number: Int {
    after.releases.row(number) == before.releases.row(number)
      or (before.releases.row(number) is none
        and after.releases.row(number) is some(release)
        and release.released_at > before.ledger.settled)
  }
}

// A release's facts are its draft's changes: all of them, and no others.
spec fn publishes_just_drafts(before: State, after: State) -> Bool {
  every number: Int {
    if before.releases.row(number) is none and after.releases.row(number) is some(release) {
      before.drafts.row(release.draft) is some(draft)
        and after.ledger.adds_just(draft.changes, release.released_at, before.ledger)
    }
  }
}

// No row on disk grows with a release. The ledger's rows are small by their types.
spec fn adds_only_small_rows(before: State, after: State) -> Bool {
  every key: archive.Key {
    if before.released_changes.row(key) is none and after.released_changes.row(key) is some(part) {
      part.size <= 16
    }
  }
}
