// The stored data. The rules that every change to it has to follow are in rules.stet.
part rules, proofs/writes

import server/saved_state { Tx }
import server/store
import ./access { Role }
import ./archive { Archive }
import ./changes { Changes }
import ./ledger { Ledger }
import ./market { Label }

// Changes that are waiting for a lead. `author` is a member's id, and `revision` counts from 1.
pub data Draft {
  title: Label,
  author: Text,
  revision: Int,
  changes: Changes,

  // The ledger's settled moment when this was last saved. Just the later releases are dated after
  // that, whatever the clock has done. It's none in a draft from a build that didn't record it.
  saved_after: Moment? = none,
}

pub data DraftIndexes { author: store.Index<Text> }

pub DraftIndexes is store.Indexes<Text, Draft> {
  fn add_keys(edit self, _id: Text, draft: Draft) { @author.add(draft.author) }
}

// `draft` is the id that it had as a draft, and the two people are given by name.
pub data Release {
  released_at: Moment,
  title: Label,
  draft: Text,
  drafted_by: Text,
  released_by: Text,
  unexplained_jumps: Int,  // The lead accepted these.
}

pub data ReleaseIndexes { draft: store.Index<Text> }

pub ReleaseIndexes is store.Indexes<Int, Release> {
  fn add_keys(edit self, _number: Int, release: Release) { @draft.add_unique(release.draft) }
}

pub type State {
  pub drafts: store.Table<Text, Draft, store.InMemory, DraftIndexes> = store.Table(),
  pub ledger: Ledger = Ledger.new(),

  // Releases are numbered from 1.
  pub releases: store.Table<Int, Release, store.InMemory, ReleaseIndexes> = store.Table(),
  pub released_changes: Archive = store.Table(),
}

pub State is store.Tables {
  released_changes as store.key_version(2, by: archive.key_of_whole)
}

// Returns the number of the latest release, or 0 before the first.
pub fn State.latest_release(self) -> Int { @releases.size() }

pub const database = saved_state.Database<State>.new()

pub State is saved_state.Stored {
  keeps_members = true

  fn rules(before: State, after: State, edit tx: Tx) {
    // A new table won't compile until it's listed here. Give it its rules too.
    State { drafts: _, ledger: _, releases: _, released_changes: _ } = after

    keep_what_was_released(before, after, edit tx)
    keep_publishing_rules(before, after, edit tx)
    keep_new_release_rules(before, after, edit tx)
    keep_draft_rules(before, after, edit tx)
    keep_an_admin(edit tx)

    // These aren't checked at each write. Because this function has such lines of its own, the
    // proofs of those in rules.stet are left to each route too.
    if not tx.skips_proof {
      // This is the first rule again, in the form that proofs/foresight.stet starts from.
      proved require after.ledger.has_past_of(before.ledger)
      proved require keeps_settled_releases(before, after)
      proved require publishes_just_drafts(before, after)
      proved require adds_only_small_rows(before, after)
    }
  }
}
