// The routes that show what a draft would do.
import error
import json { Json }
import server/http { Request }
import server/verbs { Verbs }
import ./access { Steward }
import ./review { Conflict }
import ./state { database, State }

pub fn add_routes(edit router: http.Router<Text>) { router.read("GET /drafts/:id/preview", show) }

// It's true of one revision of a draft, for as long as release `based_on` is the latest.
pub data Preview { revision: Int, based_on: Int, conflicts: List<Conflict> }
pub Preview is Json

// Returns none if there's no such draft.
pub fn of(state: State, id: Str) -> Preview? {
  draft = try state.drafts.get(id)
  found = review.of(state.ledger, draft.changes)
  Preview { revision: draft.revision, based_on: state.latest_release(), conflicts: found.conflicts }
}

fn show(_: Steward, request: Request, id: Str) -> Preview {
  database.read(request, state => error.found(of(state, id)))
}
