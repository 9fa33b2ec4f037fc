// The routes by which researchers read what was known at a moment.
import error
import json { Json }
import time { Date }
import server/http { Request, SignedIn }
import server/verbs { Verbs }
import ./history
import ./ledger { View }
import ./market { CompanyId, Day, Period }
import ./moments { Choice }
import ./state { database }

// These are writes only because they may have to settle a moment, which is safe to repeat.
pub fn add_routes(edit router: http.Router<Text>) {
  router.write("GET /companies/:company/history", company_history)
}

// `known_at` has no default, or a misspelling of it would give a backtest today's knowledge.
data HistoryQuery is http.Query {
  known_at: Choice,
  from: Day = market.first_day,
  to: Day = market.last_day,
}

data SplitReply { date: Date, new_shares: Int, old_shares: Int }

data HistoryReply is Json {
  company: Text,
  name: Text,
  known_at: Moment,
  adjusted_to: Date,
  splits: List<SplitReply>,
  prices: List<history.Row>,
}

fn company_history(
  caller: SignedIn<Text>,
  request: Request,
  company: CompanyId,
  query: HistoryQuery,
) -> HistoryReply {
  period = market.period(query.from, query.to)
  known_at = moments.settle(caller, query.known_at)
  database.read(request, state => history_reply(state.ledger.view(known_at), company, period))
}

// A company that was added later gets the same 404 as one that never was.
fn history_reply(view: View, company: Str, period: Period) -> HistoryReply {
  name = error.found(view.name(company))
  adjusted_to = history.basis(view)
  splits = view.splits(company).map(it => {
    SplitReply { date: it.date, new_shares: it.value.new_shares, old_shares: it.value.old_shares }
  })

  prices = history.adjusted(view, company, period, adjusted_to).map(history.row)
  HistoryReply { company, name, known_at: view.known_at, adjusted_to, splits, prices }
}
