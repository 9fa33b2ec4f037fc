// The routes by which researchers read what was known at a moment.
import error
import json { Json }
import time { Date }
import server/http { Request, SignedIn }
import server/verbs { Verbs }
import ./history
import ./ledger { View }
import ./listings { Listing }
import ./market { CompanyId, Day, Period, Ticker }
import ./moments { Choice }
import ./state { database }

// These are writes only because they may have to settle a moment, which is safe to repeat.
pub fn add_routes(edit router: http.Router<Text>) {
  router.write("GET /companies/:company/history", company_history)
  router.write("GET /tickers/:ticker", ticker_listings)
  router.write("GET /tickers/:ticker/history", ticker_history)
}

// `known_at` has no default, or a misspelling of it would give a backtest today's knowledge.
data HistoryQuery is http.Query {
  known_at: Choice,
  from: Day = market.first_day,
  to: Day = market.last_day,
}

data SplitReply { date: Date, new_shares: Int, old_shares: Int }

data HistoryReply is Json {
  company: Text,
  name: Text,
  known_at: Moment,
  adjusted_to: Date,
  tickers: List<Listing>,
  splits: List<SplitReply>,
  prices: List<history.Row>,
}

fn company_history(
  caller: SignedIn<Text>,
  request: Request,
  company: CompanyId,
  query: HistoryQuery,
) -> HistoryReply {
  period = market.period(query.from, query.to)
  known_at = moments.settle(caller, query.known_at)
  database.read(request, state => history_reply(state.ledger.view(known_at), company, period))
}

fn ticker_history(
  caller: SignedIn<Text>,
  request: Request,
  ticker: Ticker,
  query: HistoryQuery,
) -> HistoryReply {
  period = market.period(query.from, query.to)
  known_at = moments.settle(caller, query.known_at)
  database.read(request, state => {
    view = state.ledger.view(known_at)
    history_reply(view, sole_holder(view.listings_of_ticker(ticker), period), period)
  })
}

fn sole_holder(held: [Listing], period: Period) -> Text {
  match listings.holder(held, period) {
    :one(company) => company
    :nobody => fail error.not_found()
    :several => fail error.conflict(
      "Several companies had that ticker in the period. Ask for one of them.",
      code: "ambiguous_ticker",
    )
  }
}

// A company that was added later gets the same 404 as one that never was.
fn history_reply(view: View, company: Str, period: Period) -> HistoryReply {
  name = error.found(view.name(company))
  adjusted_to = history.basis(view)
  splits = view.splits(company).map(it => {
    SplitReply { date: it.date, new_shares: it.value.new_shares, old_shares: it.value.old_shares }
  })

  prices = history.adjusted(view, company, period, adjusted_to).map(history.row)
  HistoryReply {
    company,
    name,
    known_at: view.known_at,
    adjusted_to,
    tickers: view.listings(company),
    splits,
    prices,
  }
}

data TickerQuery is http.Query { known_at: Choice }
data TickerReply is Json { known_at: Moment, listings: List<Listing> }

fn ticker_listings(
  caller: SignedIn<Text>,
  request: Request,
  ticker: Ticker,
  query: TickerQuery,
) -> TickerReply {
  known_at = moments.settle(caller, query.known_at)
  held = database.read(request, state => state.ledger.view(known_at).listings_of_ticker(ticker))
  if held.is_empty() { fail error.not_found() }
  TickerReply { known_at, listings: held }
}
