// The stored data, and the rules that every change to it has to follow.
import server/saved_state { Tx }
import server/store
import ./access { Role }
import ./archive { Archive }
import ./changes { Changes }
import ./ledger { Ledger }
import ./market { Label }

// Changes that are waiting for a lead. `author` is a member's id, and `revision` counts from 1.
pub data Draft {
  title: Label,
  author: Text,
  revision: Int,
  changes: Changes,

  // The ledger's settled moment when this was last saved. Just the later releases are dated after
  // that, whatever the clock has done. It's none in a draft from a build that didn't record it.
  saved_after: Moment? = none,
}

pub data DraftIndexes { author: store.Index<Text> }

pub DraftIndexes is store.Indexes<Text, Draft> {
  fn add_keys(edit self, _id: Text, draft: Draft) { @author.add(draft.author) }
}

// `draft` is the id that it had as a draft, and the two people are given by name.
pub data Release {
  released_at: Moment,
  title: Label,
  draft: Text,
  drafted_by: Text,
  released_by: Text,
  unexplained_jumps: Int,  // The lead accepted these.
}

pub data ReleaseIndexes { draft: store.Index<Text> }

pub ReleaseIndexes is store.Indexes<Int, Release> {
  fn add_keys(edit self, _number: Int, release: Release) { @draft.add_unique(release.draft) }
}

pub type State {
  pub drafts: store.Table<Text, Draft, store.InMemory, DraftIndexes> = store.Table(),
  pub ledger: Ledger = Ledger.new(),

  // Releases are numbered from 1.
  pub releases: store.Table<Int, Release, store.InMemory, ReleaseIndexes> = store.Table(),
  pub released_changes: Archive = store.Table(),
}

pub State is store.Tables {
  released_changes as store.key_version(2, by: archive.key_of_whole)
}

// Returns the number of the latest release, or 0 before the first.
pub fn State.latest_release(self) -> Int { @releases.size() }

pub const database = saved_state.Database<State>.new()

pub State is saved_state.Stored {
  keeps_members = true

  fn rules(before: State, after: State, edit tx: Tx) {
    // A new table won't compile until it's listed here.
    State { drafts, ledger, releases, released_changes } = after

    past_is_fixed = ledger.keeps_past_of(before.ledger)
    kept_past_is_fixed =
      tx.keeps_rule("what was known at a settled moment never changes", past_is_fixed)
    proved require kept_past_is_fixed

    log_is_fixed = releases.all_old_rows(before.releases, _ => false)
      and released_changes.all_old_rows(before.released_changes, _ => false)
    kept_log_is_fixed = tx.keeps_rule("a release is never edited or removed", log_is_fixed)
    proved require kept_log_is_fixed

    has_new_release = after.latest_release() > before.latest_release()
    by_lead =
      tx.role >= Role.lead.rank or (ledger.has_same_facts(before.ledger) and not has_new_release)
    kept_by_lead = tx.keeps_rule("only a lead publishes anything", by_lead)
    proved require kept_by_lead

    is_on_record = (has_new_release or ledger.has_same_facts(before.ledger))
      and released_changes.all_changes(before.released_changes, ((number, _), _, _) => {
        releases.has(number) and not before.releases.has(number)
      })

    kept_is_on_record = tx.keeps_rule("nothing is published without a release", is_on_record)
    proved require kept_is_on_record

    is_dated = releases.all_changes(before.releases, (number, _, now) => {
      now is some(release)
        and number == before.latest_release() + 1
        and before.ledger.settled < release.released_at <= ledger.settled
        and ledger.has_changed_only_at(release.released_at, before.ledger)
    })

    kept_is_dated = tx.keeps_rule("a release has the next number, and its facts' moment", is_dated)
    proved require kept_is_dated

    // An earlier date would show it to a researcher who chose a moment before it was made.
    is_on_time = releases.all_changes(before.releases, (_, _, now) => {
      now is some(release)
        and tx.now <= release.released_at <= max(tx.now, before.ledger.settled + 1ms)
    })

    kept_is_on_time = tx.keeps_rule("a release is dated when it's made", is_on_time)
    proved require kept_is_on_time

    is_from_draft = releases.all_changes(before.releases, (number, _, now) => {
      now is some(release)
        and before.drafts.get(release.draft) is some(draft)
        and archive.changes_of(released_changes, number) == draft.changes
        and not drafts.has(release.draft)
    })

    kept_is_from_draft =
      tx.keeps_rule("a release uses up a draft, and has its changes", is_from_draft)
    proved require kept_is_from_draft

    // These are proved for every route, and aren't checked at each write.
    if not tx.skips_proof {
      // This is the first rule again, in the form that proofs/foresight.stet starts from.
      proved require ledger.has_past_of(before.ledger)

      // It follows from the rules above that the releases up to a settled moment are final too.
      proved require every number: Int {
        releases.row(number) == before.releases.row(number)
          or (before.releases.row(number) is none
            and releases.row(number) is some(release)
            and release.released_at > before.ledger.settled)
      }

      // A release's facts are its draft's changes: all of them, and no others.
      proved require every number: Int {
        if before.releases.row(number) is none and releases.row(number) is some(release) {
          before.drafts.row(release.draft) is some(draft)
            and ledger.adds_just(draft.changes, release.released_at, before.ledger)
        }
      }

      // No row on disk grows with a release. The ledger's rows are small by their types.
      proved require every key: archive.Key {
        if before.released_changes.row(key) is none and released_changes.row(key) is some(part) {
          part.size <= 16
        }
      }
    }

    by_author = drafts.all_changes(before.drafts, (_, was, now) => match (was, now) {
      (none, some(draft)) => draft.author == tx.user_id
      (some(earlier), some(draft)) => earlier.author == tx.user_id and draft.author == tx.user_id
      (some(earlier), none) => earlier.author == tx.user_id or tx.role >= Role.lead.rank
      (none, none) => true
    })

    kept_by_author =
      tx.keeps_rule("only its author edits a draft, and only they or a lead remove it", by_author)
    proved require kept_by_author

    is_revised = drafts.all_changes(before.drafts, (_, was, now) => match (was, now) {
      (some(earlier), some(draft)) => draft.revision > earlier.revision
      _ => true
    })

    kept_is_revised = tx.keeps_rule("an edited draft has a new revision", is_revised)
    proved require kept_is_revised

    is_marked = drafts.all_changes(before.drafts, (_, _, now) => {
      now is not some(draft) or draft.saved_after == before.ledger.settled
    })

    kept_is_marked = tx.keeps_rule("a saved draft notes what had been released", is_marked)
    proved require kept_is_marked

    within_quota = drafts.all_new_values(
      before.drafts,
      draft => draft.author,
      author => drafts.count_by(it => it.author, author) <= 100,
    )
    tx.guard_rule(
      "a steward has at most 100 drafts",
      within_quota,
      message: "You have too many drafts.",
    )

    // Only an admin can take access away, so nobody else's write pays for the search.
    keeps_admin = tx.role < Role.admin.rank or access.has_enabled_admin(tx.members)
    tx.guard_rule("there's always an enabled admin", keeps_admin)
  }
}
