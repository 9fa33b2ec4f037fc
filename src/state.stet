// The stored data, and the rules that every change to it has to follow.
import server/saved_state { Tx }
import server/store
import ./access { Role }
import ./changes { Changes }
import ./market { Label }

// Changes that are waiting for a lead. `author` is a member's id.
pub data Draft { title: Label, author: Text, changes: Changes }

pub type State { pub drafts: store.Table<Text, Draft> = store.Table() }
pub State is store.Tables

pub const database = saved_state.Database<State>.new()

pub State is saved_state.Stored {
  keeps_members = true

  fn rules(before: State, after: State, edit tx: Tx) {
    State { drafts } = after  // A new table won't compile until it's listed here.

    by_author = drafts.all_changes(before.drafts, (_, _, new) => match new {
      some(draft) => draft.author == tx.user_id and tx.role >= Role.steward.rank
      none => true
    })

    tx.guard_rule("a draft is written by the steward whom it names", by_author)
  }
}
