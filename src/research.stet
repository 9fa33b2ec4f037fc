// The routes by which researchers read what was known at a moment.
import error
import format { Flat }
import json { Json }
import server/http { Request, Response, SignedIn }
import server/verbs { Verbs }
import ./comparison { Comparison }
import ./history { History, Profile, Row }
import ./ledger { View }
import ./listings { Listing }
import ./market { CompanyId, Day, Period, Ticker }
import ./moments { Choice }
import ./paging { PageSize }
import ./state { database }

// These are writes only because they may have to settle a moment, which is safe to repeat.
pub fn add_routes(edit router: http.Router<Text>) {
  router.write("GET /companies", companies)
  router.write("GET /companies/:company/history", company_history)
  router.write("GET /companies/:company/comparison", company_comparison)
  router.write("GET /tickers/:ticker", ticker_listings)
  router.write("GET /tickers/:ticker/history", ticker_history)
  router.write("GET /tickers/:ticker/comparison", ticker_comparison)
}

// A query's moment has no default, or a misspelling would give a backtest today's knowledge.
data CompaniesQuery is http.Query { known_at: Choice, cursor: Text = "", limit: PageSize = 50 }

data CompanyRow { company: Text, name: Text }
data CompaniesReply { known_at: Moment, items: List<CompanyRow>, next: Text? }
CompaniesReply is Json { writes_null = true }

// This doesn't use the store's pages, whose cursors could give away a company that was added later.
fn companies(caller: SignedIn<Text>, request: Request, query: CompaniesQuery) -> CompaniesReply {
  known_at = moments.settle(caller, query.known_at)
  database.read(request, state => {
    view = state.ledger.view(known_at)
    var items = List<CompanyRow>(), cursor = query.cursor
    while view.company_after(cursor) is some((company, name)) {
      if items.size == query.limit { return CompaniesReply { known_at, items, next: cursor } }
      items.push(CompanyRow { company, name })
      cursor = company
    }

    CompaniesReply { known_at, items, next: none }
  })
}

data TickerQuery is http.Query { known_at: Choice }
data TickerReply is Json { known_at: Moment, listings: List<Listing> }

fn ticker_listings(
  caller: SignedIn<Text>,
  request: Request,
  ticker: Ticker,
  query: TickerQuery,
) -> TickerReply {
  known_at = moments.settle(caller, query.known_at)
  held = database.read(request, state => state.ledger.view(known_at).listings_of_ticker(ticker))
  if held.is_empty() { fail error.not_found() }
  TickerReply { known_at, listings: held }
}

// How a request says which company it's about.
type Subject = company(CompanyId) | ticker(Ticker)

// A ticker has to mean one company throughout the period and in every view, or the answer would
// join two.
fn Subject.company_in(self, views: [View], period: Period) -> Text {
  match self {
    :company(company) => company
    :ticker(ticker) => match listings.holder(
      views.flat_map(it => it.listings_of_ticker(ticker)),
      period,
    ) {
      :one(company) => company
      :nobody => fail error.not_found()
      :several => fail error.conflict(
        "Several companies had that ticker in the period. Ask for one of them.",
        code: "ambiguous_ticker",
      )
    }
  }
}

fn history_in(view: View, company: Str, period: Period) -> History? {
  history.of(view, company, period, history.basis(view))
}

data HistoryQuery is http.Query {
  known_at: Choice,
  from: Day = market.first_day,
  to: Day = market.last_day,
}

data HistoryReply is Json {
  company: Text,
  known_at: Moment,
  profile: Flat<Profile>,
  prices: List<Row>,
}

fn company_history(
  caller: SignedIn<Text>,
  request: Request,
  company: CompanyId,
  query: HistoryQuery,
) -> Response {
  show_history(caller, request, :company(company), query)
}

fn ticker_history(
  caller: SignedIn<Text>,
  request: Request,
  ticker: Ticker,
  query: HistoryQuery,
) -> Response {
  show_history(caller, request, :ticker(ticker), query)
}

// The reply can be long, so it's encoded inside the read, where it holds up no other request.
fn show_history(
  caller: SignedIn<Text>,
  request: Request,
  subject: Subject,
  query: HistoryQuery,
) -> Response {
  period = market.period(query.from, query.to)
  known_at = moments.settle(caller, query.known_at)
  database.read(request, state => {
    view = state.ledger.view(known_at)
    company = subject.company_in([view], period)

    // A company that was added later gets the same 404 as one that never was.
    found = error.found(history_in(view, company, period))
    prices = found.prices.map(history.row)
    http.json_of(200, HistoryReply { company, known_at, profile: Flat(found.profile), prices })
  })
}

data ComparisonQuery is http.Query {
  before: Choice,
  after: Choice,
  from: Day = market.first_day,
  to: Day = market.last_day,
}

data ComparisonReply is Json {
  company: Text,
  before_known_at: Moment,
  after_known_at: Moment,
  comparison: Flat<Comparison>,
}

fn company_comparison(
  caller: SignedIn<Text>,
  request: Request,
  company: CompanyId,
  query: ComparisonQuery,
) -> Response {
  compare(caller, request, :company(company), query)
}

fn ticker_comparison(
  caller: SignedIn<Text>,
  request: Request,
  ticker: Ticker,
  query: ComparisonQuery,
) -> Response {
  compare(caller, request, :ticker(ticker), query)
}

fn compare(
  caller: SignedIn<Text>,
  request: Request,
  subject: Subject,
  query: ComparisonQuery,
) -> Response {
  period = market.period(query.from, query.to)
  before_known_at = moments.settle(caller, query.before)
  after_known_at = moments.settle(caller, query.after)
  database.read(request, state => {
    (before, after) = (state.ledger.view(before_known_at), state.ledger.view(after_known_at))
    company = subject.company_in([before, after], period)
    found = comparison.of(history_in(before, company, period), history_in(after, company, period))
    reply = ComparisonReply { company, before_known_at, after_known_at, comparison: Flat(found) }
    http.json_of(200, reply)
  })
}
