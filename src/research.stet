// The routes by which researchers read what was known at a moment. Each only settles its moments
// and passes their views to answers.stet.
import server/http { Request, Response, SignedIn }
import server/verbs { Verbs }
import ./answers { CompaniesReply, Subject, TickerReply }
import ./comparison
import ./ledger { Ledger }
import ./market { CompanyId, Day, Ticker }
import ./moments { Choice }
import ./paging { PageSize }
import ./queries { Flag }
import ./state { database }

// These are writes only because they may have to settle a moment, which is safe to repeat.
pub fn add_routes(edit router: http.Router<Text>) {
  router.write("GET /companies", companies)
  router.write("GET /companies/:company/history", company_history)
  router.write("GET /tickers/:ticker", ticker_listings)
  router.write("GET /tickers/:ticker/history", ticker_history)
  router.with(http.Options { memory: comparison.max_memory }, group => {
    group.write("GET /companies/:company/comparison", company_comparison)
    group.write("GET /tickers/:ticker/comparison", ticker_comparison)
  })
}

// A query's moment has no default, or a misspelling would give a backtest today's knowledge.
data CompaniesQuery is http.Query { known_at: Choice, cursor: Text = "", limit: PageSize = 50 }

fn companies(caller: SignedIn<Text>, request: Request, query: CompaniesQuery) -> CompaniesReply {
  claim before Ledger.view(_, at) { moments.settle(_, query.known_at) returned at }

  queries.refuse_other_names(request, query)
  known_at = moments.settle(caller, query.known_at)
  database.read(request, state => {
    answers.companies(state.ledger.view(known_at), query.cursor, query.limit)
  })
}

data TickerQuery is http.Query { known_at: Choice }

fn ticker_listings(
  caller: SignedIn<Text>,
  request: Request,
  ticker: Ticker,
  query: TickerQuery,
) -> TickerReply {
  claim before Ledger.view(_, at) { moments.settle(_, query.known_at) returned at }

  queries.refuse_other_names(request, query)
  known_at = moments.settle(caller, query.known_at)
  database.read(request, state => answers.ticker_listings(state.ledger.view(known_at), ticker))
}

data HistoryQuery is http.Query {
  known_at: Choice,
  from: Day = market.first_day,
  to: Day = market.last_day,
  dividends: Flag = Flag { is_set: false },
  fill: Flag = Flag { is_set: false },
}

fn company_history(
  caller: SignedIn<Text>,
  request: Request,
  company: CompanyId,
  query: HistoryQuery,
) -> Response {
  show_history(caller, request, :company(company), query)
}

fn ticker_history(
  caller: SignedIn<Text>,
  request: Request,
  ticker: Ticker,
  query: HistoryQuery,
) -> Response {
  show_history(caller, request, :ticker(ticker), query)
}

// The reply can be long, so it's encoded inside the read, where it holds up no other request.
fn show_history(
  caller: SignedIn<Text>,
  request: Request,
  subject: Subject,
  query: HistoryQuery,
) -> Response {
  claim before Ledger.view(_, at) { moments.settle(_, query.known_at) returned at }

  queries.refuse_other_names(request, query)
  period = market.period(query.from, query.to)
  known_at = moments.settle(caller, query.known_at)
  database.read(request, state => {
    view = state.ledger.view(known_at)
    reply = answers.history_of(view, subject, period, query.dividends.is_set, query.fill.is_set)
    http.json_of(200, reply)
  })
}

data ComparisonQuery is http.Query {
  before: Choice,
  after: Choice,
  from: Day = market.first_day,
  to: Day = market.last_day,
  dividends: Flag = Flag { is_set: false },
}

fn company_comparison(
  caller: SignedIn<Text>,
  request: Request,
  company: CompanyId,
  query: ComparisonQuery,
) -> Response {
  compare(caller, request, :company(company), query)
}

fn ticker_comparison(
  caller: SignedIn<Text>,
  request: Request,
  ticker: Ticker,
  query: ComparisonQuery,
) -> Response {
  compare(caller, request, :ticker(ticker), query)
}

fn compare(
  caller: SignedIn<Text>,
  request: Request,
  subject: Subject,
  query: ComparisonQuery,
) -> Response {
  claim before Ledger.view(_, at) {
    moments.settle(_, query.before) returned at or moments.settle(_, query.after) returned at
  }

  queries.refuse_other_names(request, query)
  period = market.period(query.from, query.to)
  before_known_at = moments.settle(caller, query.before)
  after_known_at = moments.settle(caller, query.after)
  database.read(request, state => {
    (before, after) = (state.ledger.view(before_known_at), state.ledger.view(after_known_at))
    http.json_of(200, answers.comparison_of(before, after, subject, period, query.dividends.is_set))
  })
}
