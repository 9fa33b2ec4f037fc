// The rules that every write has to keep. Each is checked as the server runs, and one with a
// `proved require` is also proved for every route. A refused write names the first rule that it
// breaks.
part of state

fn keep_what_was_released(before: State, after: State, edit tx: Tx) {
  past_is_fixed = after.ledger.keeps_past_of(before.ledger)
  kept_past_is_fixed =
    tx.keeps_rule("what was known at a settled moment never changes", past_is_fixed)
  proved require kept_past_is_fixed

  log_is_fixed = after.releases.all_old_rows(before.releases, _ => false)
    and after.released_changes.all_old_rows(before.released_changes, _ => false)
  kept_log_is_fixed = tx.keeps_rule("a release is never edited or removed", log_is_fixed)
  proved require kept_log_is_fixed
}

fn keep_publishing_rules(before: State, after: State, edit tx: Tx) {
  has_new_release = after.latest_release() > before.latest_release()
  by_lead = tx.role >= Role.lead.rank
    or (after.ledger.has_same_facts(before.ledger) and not has_new_release)
  kept_by_lead = tx.keeps_rule("only a lead publishes anything", by_lead)
  proved require kept_by_lead

  is_on_record = (has_new_release or after.ledger.has_same_facts(before.ledger))
    and after.released_changes.all_changes(before.released_changes, ((number, _), _, _) => {
      after.releases.has(number) and not before.releases.has(number)
    })

  kept_is_on_record = tx.keeps_rule("nothing is published without a release", is_on_record)
  proved require kept_is_on_record
}

fn keep_new_release_rules(before: State, after: State, edit tx: Tx) {
  is_dated = after.releases.all_changes(before.releases, (number, _, new_row) => {
    new_row is some(release)
      and number == before.latest_release() + 1
      and before.ledger.settled < release.released_at <= after.ledger.settled
      and after.ledger.has_changed_only_at(release.released_at, before.ledger)
  })

  kept_is_dated = tx.keeps_rule("a release has the next number, and its facts' moment", is_dated)
  proved require kept_is_dated

  // An earlier date would show it to a researcher who chose a moment before it was made.
  is_on_time = after.releases.all_changes(before.releases, (_, _, new_row) => {
    new_row is some(release)
      and tx.now <= release.released_at <= max(tx.now, before.ledger.settled + 1ms)
  })

  kept_is_on_time = tx.keeps_rule("a release is dated when it's made", is_on_time)
  proved require kept_is_on_time

  is_from_draft = after.releases.all_changes(before.releases, (number, _, new_row) => {
    new_row is some(release)
      and before.drafts.get(release.draft) is some(draft)
      and archive.changes_of(after.released_changes, number) == draft.changes
      and not after.drafts.has(release.draft)
  })

  kept_is_from_draft =
    tx.keeps_rule("a release uses up a draft, and has its changes", is_from_draft)
  proved require kept_is_from_draft
}

fn keep_draft_rules(before: State, after: State, edit tx: Tx) {
  by_author = after.drafts.all_changes(before.drafts, (_, old_row, new_row) => {
    match (old_row, new_row) {
      (none, some(draft)) => draft.author == tx.user_id
      (some(earlier), some(draft)) => earlier.author == tx.user_id and draft.author == tx.user_id
      (some(earlier), none) => earlier.author == tx.user_id or tx.role >= Role.lead.rank
      (none, none) => true
    }
  })

  kept_by_author =
    tx.keeps_rule("only its author edits a draft, and only they or a lead remove it", by_author)
  proved require kept_by_author

  is_revised = after.drafts.all_changes(before.drafts, (_, old_row, new_row) => {
    match (old_row, new_row) {
      (some(earlier), some(draft)) => draft.revision > earlier.revision
      _ => true
    }
  })

  kept_is_revised = tx.keeps_rule("an edited draft has a new revision", is_revised)
  proved require kept_is_revised

  is_marked = after.drafts.all_changes(before.drafts, (_, _, new_row) => {
    new_row is not some(draft) or draft.saved_after == before.ledger.settled
  })

  kept_is_marked = tx.keeps_rule("a saved draft notes what had been released", is_marked)
  proved require kept_is_marked

  within_quota = after.drafts.all_new_values(
    before.drafts,
    draft => draft.author,
    author => after.drafts.count_by(it => it.author, author) <= 100,
  )
  tx.guard_rule(
    "a steward has at most 100 drafts",
    within_quota,
    message: "You have too many drafts.",
  )
}

fn keep_an_admin(edit tx: Tx) {
  // Only an admin can take access away, so nobody else's write pays for the search.
  keeps_admin = tx.role < Role.admin.rank or access.has_enabled_admin(tx.members)
  tx.guard_rule("there's always an enabled admin", keeps_admin)
}
