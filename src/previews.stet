// The routes that show what a draft would do.
import error
import format { Flat }
import json { Json }
import server/http { Request, Response }
import server/verbs { Verbs }
import ./access { Steward }
import ./changes { Change }
import ./checks/dividends
import ./checks/splits
import ./comparison { Comparison }
import ./history
import ./ledger { View }
import ./market { CompanyId, Day }
import ./queries
import ./review { Review }
import ./state { database, State }

pub fn add_routes(edit router: http.Router<Text>) {
  router.read("GET /drafts/:id/preview", show)
  router.with(http.Options { memory: comparison.max_memory }, group => {
    group.read("GET /drafts/:id/preview/:company", show_effect)
  })
}

// It's true of one revision of a draft, for as long as release `based_on` is the latest.
pub data Preview { revision: Int, based_on: Int, review: Review }

// Returns none if there's no such draft.
pub fn of(state: State, id: Str) -> Preview? {
  draft = try state.drafts.get(id)
  found = review.of(state.ledger, draft.changes, draft.saved_after)
  Preview { revision: draft.revision, based_on: state.latest_release(), review: found }
}

data PreviewReply is Json { revision: Int, based_on: Int, review: Flat<Review> }

fn show(_: Steward, request: Request, id: Str) -> PreviewReply {
  queries.refuse_any_name(request)
  preview = database.read(request, state => error.found(of(state, id)))
  PreviewReply {
    revision: preview.revision,
    based_on: preview.based_on,
    review: Flat(preview.review),
  }
}

data EffectQuery is http.Query { from: Day = market.first_day, to: Day = market.last_day }
data Effect is Json { revision: Int, based_on: Int, company: Text, comparison: Flat<Comparison> }

fn show_effect(
  _: Steward,
  request: Request,
  id: Str,
  company: CompanyId,
  query: EffectQuery,
) -> Response {
  queries.refuse_other_names(request, query)
  period = market.period(query.from, query.to)
  database.read(request, state => {
    draft = error.found(state.drafts.get(id))
    changes = draft.changes.filter(it => it.company() == company)
    rehearsal = review.rehearse(state.ledger, changes)
    check_adjustable(company, changes, rehearsal.latest())

    // Both sides apply every split and dividend, or one that's still to come would seem to have no
    // effect.
    found = comparison.of(
      history.of(state.ledger.latest(), company, period, market.last_day, has_dividends: true),
      history.of(rehearsal.latest(), company, period, market.last_day, has_dividends: true),
    )
    (revision, based_on) = (draft.revision, state.latest_release())
    http.json_of(200, Effect { revision, based_on, company, comparison: Flat(found) })
  })
}

// Fails if the draft would leave prices that can't be adjusted. If both its splits and its
// dividends are at fault, the refusal names the splits, which come first among its conflicts too.
fn check_adjustable(company: Str, changes: [Change], after: View) {
  if not splits.too_many(company, after.splits(company)).is_empty() {
    fail error.conflict("The draft gives that company too many splits.", code: "conflicts")
  }

  if not dividends.conflicts(company, changes, after).is_empty() {
    fail error.conflict("The draft conflicts with that company's dividends.", code: "conflicts")
  }
}
