// The routes by which stewards write drafts.
import error
import json { Json }
import server/http { Created, Reply, Request, Response }
import server/verbs { Verbs }
import ./access { Role, Steward }
import ./changes { Change, Changes }
import ./london
import ./market { Label }
import ./paging { Page, PageQuery }
import ./queries
import ./state { database, Draft }

pub fn add_routes(edit router: http.Router<Text>) {
  router.read("GET /drafts", list)
  router.read("GET /drafts/:id", show)
  router.write("DELETE /drafts/:id", discard)

  // There's room for the most changes that a draft may have, each with the longest label, unless
  // the labels are full of escapes.
  router.with(http.Options { max_body: 8 << 20, cpu: 2s }, group => {
    // allow(mass-assignment): every field of a change is the steward's to set.
    group.write("POST /drafts", create)

    // allow(mass-assignment): as above.
    group.write("PUT /drafts/:id", revise)
  })
}

data DraftSummary is Json { id: Text, title: Text, author: Text, revision: Int, change_count: Int }

fn summary(id: Str, draft: Draft) -> DraftSummary {
  Draft { title, author, revision, .. } = draft
  DraftSummary { id, title, author, revision, change_count: draft.changes.size }
}

fn list(_: Steward, request: Request, wanted: PageQuery) -> Page<DraftSummary> {
  queries.refuse_other_names(request, wanted)
  database.read(request, state => {
    paging.reply(
      state.drafts.all().page(wanted.cursor, wanted.limit, (id, draft) => summary(id, draft))
    )
  })
}

data DraftReply is Json {
  id: Text,
  title: Text,
  author: Text,
  revision: Int,
  changes: List<Change>,
}

fn show(_: Steward, request: Request, id: Str) -> DraftReply {
  queries.refuse_any_name(request)
  draft = database.read(request, state => error.found(state.drafts.get(id)))
  Draft { title, author, revision, .. } = draft
  DraftReply { id, title, author, revision, changes: draft.changes }
}

data NewDraft is Json { title: Label, changes: Changes }

fn create(steward: Steward, request: Request, new: NewDraft) -> Response {
  changes.check(new.changes, london.date_at(Clock.now()))
  database.write(request, steward.caller, (state, tx) => {
    id = tx.new_id()
    draft = Draft {
      title: new.title,
      author: tx.user_id,
      revision: 1,
      changes: new.changes,
      saved_after: state.ledger.settled,
    }

    state.drafts.insert(id, draft)
    Created(summary(id, draft)).respond()
  })
}

fn revise(steward: Steward, request: Request, id: Str, new: NewDraft) -> Response {
  changes.check(new.changes, london.date_at(Clock.now()))
  database.write(request, steward.caller, (state, tx) => {
    Draft { author, revision, .. } = error.found(state.drafts.get(id))
    if author != tx.user_id {
      fail error.forbidden("Only its author can edit a draft.", code: "not_author")
    }

    draft = Draft {
      title: new.title,
      author,
      revision: revision + 1,
      changes: new.changes,
      saved_after: state.ledger.settled,
    }

    state.drafts.put(id, draft)
    http.json_of(200, summary(id, draft))
  })
}

fn discard(steward: Steward, request: Request, id: Str) -> Response {
  database.write(request, steward.caller, (state, tx) => {
    draft = error.found(state.drafts.get(id))
    if draft.author != tx.user_id and tx.role < Role.lead.rank {
      fail error.forbidden("Only its author or a lead can discard a draft.", code: "not_author")
    }

    state.drafts.remove(id)
    http.empty(204)
  })
}
