// The routes by which a lead releases a draft, and anyone reads what was released.
import error
import format { Flat }
import json { Json }
import server/http { Created, Reply, Request, Response, SignedIn }
import server/saved_state { Tx }
import server/verbs { Verbs }
import ./access { Lead, Role }
import ./archive
import ./changes { Change }
import ./clock_behind
import ./ledger { Ledger }
import ./moments { Choice }
import ./paging { Page, PageSize }
import ./previews { Preview }
import ./queries
import ./state { database, Release, State }

pub fn add_routes(edit router: http.Router<Text>) {
  router.read_with_access("GET /releases", list)
  router.read_with_access("GET /releases/:number", show)
  router.with(http.Options { cpu: 5s }, group => group.write("POST /drafts/:id/release", release))
}

data ReleaseReply is Json {
  number: Int,
  released_at: Moment,
  title: Text,
  draft: Text,
  drafted_by: Text,
  released_by: Text,
  unexplained_jumps: Int,
  changes: List<Change>? = none,
}

fn describe(number: Int, release: Release) -> ReleaseReply {
  Release { released_at, title, draft, drafted_by, released_by, unexplained_jumps } = release
  ReleaseReply { number, released_at, title, draft, drafted_by, released_by, unexplained_jumps }
}

// A reply, and the moment that it's for if one was chosen.
data AsKnown<T> { known_at: Moment?, reply: Flat<T> }
AsKnown<T: Json> is Json

// A `known_at` that's empty is refused, and isn't taken for one that was left out.
data ListQuery { known_at: Choice?, cursor: Text = "", limit: PageSize = 50 }
ListQuery is http.Query { null_is_none = false }

data ReleaseQuery { known_at: Choice? }
ReleaseQuery is http.Query { null_is_none = false }

fn list(caller: SignedIn<Text>, request: Request, query: ListQuery) -> AsKnown<Page<ReleaseReply>> {
  claim before page_of(_, at, _, _) { settle_if_chosen(_, query.known_at) returned at }

  queries.refuse_other_names(request, query)
  known_at = settle_if_chosen(caller, query.known_at)
  page = database.read(request, state => page_of(state, known_at, query.cursor, query.limit))
  AsKnown { known_at, reply: Flat(page) }
}

fn show(
  caller: SignedIn<Text>,
  request: Request,
  number: Int,
  query: ReleaseQuery,
) -> AsKnown<ReleaseReply> {
  claim before in_full(_, at, _) { settle_if_chosen(_, query.known_at) returned at }

  queries.refuse_other_names(request, query)
  known_at = settle_if_chosen(caller, query.known_at)
  found = database.read(request, state => in_full(state, known_at, number))
  AsKnown { known_at, reply: Flat(found) }
}

// Most requests choose no moment and save nothing, so these routes are reads, and answer HEAD too.
// Settling is safe in a read, since it's safe to repeat and no cookie signs anyone in.
fn settle_if_chosen(caller: SignedIn<Text>, choice: Choice?) -> Moment? {
  claim if succeeds {
    match choice {
      none => result is none
      some(chosen) => result is some(at) and moments.settle(_, chosen) returned at
    }
  }

  var chosen = try choice
  http.any_write_in_read(edit chosen, it => moments.settle(caller, it))
}

// With no moment, every release is known.
fn is_known(release: Release, known_at: Moment?) -> Bool {
  if known_at is some(moment) { release.released_at <= moment } else { true }
}

// A cursor only names the last release on its page, so it gives away nothing that came later.
fn page_of(state: State, known_at: Moment?, cursor: Str, limit: PageSize) -> Page<ReleaseReply> {
  // Whatever the cursor is, a page has only releases that had been made by then.
  claim every item in result.items {
    state.releases.row(item.number) is some(release)
      and identical(item, describe(item.number, release))
      and if known_at is some(moment) { release.released_at <= moment }
  }

  newest_first = state.releases.all().reversed()
  paging.reply(newest_first.page<ReleaseReply>(cursor, limit, (number, release) => {
    if is_known(release, known_at) { describe(number, release) } else { none }
  }))
}

// Returns none for a later release, just as for a number that has never been used.
fn known_release(state: State, known_at: Moment?, number: Int) -> Release? {
  release = try state.releases.get(number)
  if is_known(release, known_at) { release } else { none }
}

fn in_full(state: State, known_at: Moment?, number: Int) -> ReleaseReply {
  // A release is shown just if it had been made by then.
  claim succeeds
    == (state.releases.row(number) is some(made)
      and if known_at is some(moment) { made.released_at <= moment })

  release = error.found(known_release(state, known_at, number))
  changes = archive.changes_of(state.released_changes, number)
  if changes.is_empty() { panic("a release is saved with its changes") }
  ReleaseReply { ..describe(number, release), changes }
}

// The lead copies `revision` and `based_on` from the preview that they looked at.
data Approval is Json { revision: Int, based_on: Int, accept_unexplained_jumps: Bool = false }

fn release(lead: Lead, request: Request, id: Str, approval: Approval) -> Response {
  // A preview can be too slow for a change, which holds up every other writer. So it's made first,
  // and the change checks that it still applies.
  previewed = database.read(request, state => previews.of(state, id))
  database.write(request, lead.caller, (state, tx) => {
    // Nothing is published until the check has passed for this draft, as it and the history are
    // now.
    claim before Ledger.publish(_, changes, _) {
      any check_approval(approved, preview, revision, latest) returned _ {
        approved == approval
          and previewed == some(preview)
          and (old state).drafts.row(id) is some(draft)
          and changes == draft.changes
          and revision == draft.revision
          and latest == (old state).latest_release()
      }
    }

    claim before Ledger.publish(_, _, now) {
      any clock_behind.check(settled, checked, _) returned _ {
        settled == (old state).ledger.settled and checked == now
      }
    }

    if tx.role < Role.lead.rank { fail error.forbidden() }
    if state.releases.find(it => it.draft, id) is some((number, _)) {
      fail error.conflict("That draft became release {number}.", code: "already_released")
    }

    draft = error.found(state.drafts.get(id))
    preview = error.found(previewed)
    clock_behind.check(state.ledger.settled, tx.now, clock_behind.given_policy())
    check_approval(approval, preview, draft.revision, state.latest_release())

    number = state.latest_release() + 1
    released = Release {
      released_at: state.ledger.publish(draft.changes, tx.now),
      title: draft.title,
      draft: id,
      drafted_by: name_of(tx, draft.author),
      released_by: name_of(tx, tx.user_id),
      unexplained_jumps: preview.review.unexplained_jumps.size,
    }

    state.releases.insert(number, released)
    archive.add(edit state.released_changes, number, draft.changes)
    state.drafts.remove(id)
    Created(describe(number, released)).respond()
  })
}

// Fails unless the lead approved just what would be released now, and that's fit to be.
fn check_approval(approval: Approval, preview: Preview, revision: Int, latest_release: Int) {
  claim succeeds
    == (approval.revision == revision
      and approval.based_on == latest_release
      and preview.revision == revision
      and preview.based_on == latest_release
      and preview.review.conflicts.is_empty()
      and (preview.review.unexplained_jumps.is_empty() or approval.accept_unexplained_jumps))

  current = (revision, latest_release)
  if (approval.revision, approval.based_on) != current
      or (preview.revision, preview.based_on) != current {
    fail error.conflict(
      "The draft or the history has changed. Preview it again.",
      code: "stale_preview",
    )
  }

  if not preview.review.conflicts.is_empty() {
    fail error.conflict("The draft's preview lists conflicts.", code: "conflicts")
  }

  if not preview.review.unexplained_jumps.is_empty() and not approval.accept_unexplained_jumps {
    fail error.conflict("Explain the preview's jumps, or accept them.", code: "unexplained_jumps")
  }
}

fn name_of(tx: Tx, id: Str) -> Text {
  tx.members.get(id)?.name else panic("no member is ever removed")
}
