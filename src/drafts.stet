// The routes by which stewards write drafts.
import json { Json }
import server/http { Created, Reply, Request, Response }
import server/verbs { Verbs }
import ./access { Steward }
import ./changes { Changes }
import ./market { Label }
import ./state { database, Draft }

pub fn add_routes(edit router: http.Router<Text>) {
  // There's room for the most changes that a draft may have, each with the longest label.
  router.with(http.Options { max_body: 8 << 20, cpu: 2s }, group => {
    group.write("POST /drafts", create)
  })
}

data NewDraft is Json { title: Label, changes: Changes }
data DraftSummary is Json { id: Text, title: Text, author: Text, change_count: Int }

fn summary(id: Str, draft: Draft) -> DraftSummary {
  DraftSummary { id, title: draft.title, author: draft.author, change_count: draft.changes.size }
}

fn create(steward: Steward, request: Request, new: NewDraft) -> Response {
  changes.check(new.changes)
  database.write(request, steward.caller, (state, tx) => {
    id = tx.new_id()
    draft = Draft { title: new.title, author: tx.user_id, changes: new.changes }
    state.drafts.insert(id, draft)
    Created(summary(id, draft)).respond()
  })
}
