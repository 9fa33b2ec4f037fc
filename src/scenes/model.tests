// Runs generated drafts on the server and on the plain model in world.tests, and compares whole
// replies. The model keeps a copy of its world for each release.
import format { Flat }
import json { Json }
import random
import time { Date }
import server/scenarios { Reply, TestClient, kill, move_clock, start, wait }
import ./helpers { approval, column, draft, member, moment_at, with_server }
import ./world {
  Company, Days, Jump, Listing, Profile, Row, Symbol, World, all_days, date, last_day, london_day,
}

data View { known_at: Moment, world: World, release_count: Int }

// What a history or a comparison asks for.
data Scope { days: Days, has_dividends: Bool }

fn View.profile(self, company: Company, scope: Scope) -> Profile? {
  @world.profile(company, date(london_day(@known_at)), scope.has_dividends)
}

fn View.rows(self, company: Company, scope: Scope) -> List<Row?> {
  scope.days.list().map(day => @world.row(company, day, london_day(@known_at), scope.has_dividends))
}

// A reply's body, or else the status of its refusal.
type Answer = found(Text) | refused(Int)

fn answer_of(reply: Reply) -> Answer {
  if reply.status() == 200 { :found(reply.body) } else { :refused(reply.status()) }
}

data History is Json { company: Text, known_at: Moment, profile: Flat<Profile>, prices: List<Row> }

fn history(view: View, company: Company, scope: Scope, is_filled: Bool = false) -> Answer {
  profile = Flat(view.profile(company, scope) else return :refused(404))
  adjusted_to = london_day(view.known_at)
  prices = scope.days.list().filter_map(day => {
    own = view.world.row(company, day, adjusted_to, scope.has_dividends)
    if own is none and is_filled {
      view.world.filled_row(company, day, adjusted_to, scope.has_dividends)
    } else {
      own
    }
  })

  :found(json.encode(History { company: company.name, known_at: view.known_at, profile, prices }))
}

data Difference { date: Date, before: Row?, after: Row? }
Difference is Json { writes_null = true }

fn differences(days: Days, before: [Row?], after: [Row?]) -> List<Difference> {
  List
    .filled_by(before.size, i => Difference {
      date: date(days.from + i),
      before: before[i],
      after: after[i],
    })
    .filter(it => it.before != it.after)
}

data Sides { before: Profile?, after: Profile?, differences: List<Difference> }
Sides is Json { writes_null = true }

data Comparison is Json {
  company: Text,
  before_known_at: Moment,
  after_known_at: Moment,
  sides: Flat<Sides>,
}

fn comparison(before: View, after: View, company: Company, scope: Scope) -> Answer {
  sides = Sides {
    before: before.profile(company, scope),
    after: after.profile(company, scope),
    differences: differences(scope.days, before.rows(company, scope), after.rows(company, scope)),
  }

  if sides.before is none and sides.after is none { return :refused(404) }
  :found(json.encode(Comparison {
    company: company.name,
    before_known_at: before.known_at,
    after_known_at: after.known_at,
    sides: Flat(sides),
  }))
}

fn by_ticker(views: [View], symbol: Symbol, days: Days, answer: fn(Company) -> Answer) -> Answer {
  holders = views.flat_map(view => days.list().flat_map(day => view.world.holders(symbol, day)))
  match Set.of(holders).keys() {
    [] => :refused(404)
    [company] => answer(company)
    else => :refused(409)
  }
}

data Listings is Json { known_at: Moment, listings: List<Listing> }

fn listings(view: View, symbol: Symbol) -> Answer {
  held = view.world.listings_of(symbol)
  if held.is_empty() { return :refused(404) }
  :found(json.encode(Listings { known_at: view.known_at, listings: held }))
}

data Named { company: Text, name: Text }
data Page { known_at: Moment, items: List<Named>, next: Text? }
Page is Json { writes_null = true }

fn companies(view: View, cursor: Str, limit: Int) -> Answer {
  rest = Company.all.filter(company => company.name > cursor).filter_map(company => {
    Named { company: company.name, name: try view.world.names.get(company) }
  })

  next: Text? = if rest.size > limit { rest[limit - 1].company } else { none }
  :found(json.encode(Page { known_at: view.known_at, items: rest.first_items(limit), next }))
}

fn check_prices(client: TestClient, view: View, other: View, scope: Scope) {
  days = scope.days
  flag = if scope.has_dividends { "&dividends=true" } else { "" }
  query = "from={date(days.from)}&to={date(days.to)}{flag}"
  as_known = "history?known_at={view.known_at}&{query}"
  compared = "comparison?before={view.known_at}&after={other.known_at}&{query}"
  for company in Company.all {
    path = "/companies/{company}"
    expect answer_of(client.get("{path}/{as_known}")) == history(view, company, scope)
    expect answer_of(client.get("{path}/{as_known}&fill=true"))
      == history(view, company, scope, is_filled: true)
    expect answer_of(client.get("{path}/{compared}")) == comparison(view, other, company, scope)
  }

  for symbol in Symbol.all {
    path = "/tickers/{symbol.ticker()}"
    expect answer_of(client.get("{path}/{as_known}"))
      == by_ticker([view], symbol, days, company => history(view, company, scope))
    expect answer_of(client.get("{path}/{as_known}&fill=true"))
      == by_ticker([view], symbol, days, company => history(view, company, scope, is_filled: true))
    expect answer_of(client.get("{path}/{compared}"))
      == by_ticker([view, other], symbol, days, company => comparison(view, other, company, scope))
  }
}

// Asks each of the researchers' routes about `view`, and has it compared with `other`.
fn check_view(client: TestClient, view: View, other: View, edit rng: random.Rng) {
  from = 1 + rng.below(last_day)
  days = if rng.below(2) == 0 {
    all_days
  } else {
    Days { from, to: from + rng.below(last_day - from + 1) }
  }

  for has_dividends in [false, true] {
    check_prices(client, view, other, Scope { days, has_dividends })
  }

  for symbol in Symbol.all {
    reply = client.get("/tickers/{symbol.ticker()}?known_at={view.known_at}")
    expect answer_of(reply) == listings(view, symbol)
  }

  (cursor, limit) = (["", "a", "aa", "ab"][rng.below(4)], 1 + rng.below(3))
  page = client.get("/companies?known_at={view.known_at}&cursor={cursor}&limit={limit}")
  expect answer_of(page) == companies(view, cursor, limit)
}

// Pages through the releases that `view` knows, after skipping some of the `total` that there are
// today, and asks for the last that it knows and the one after.
fn check_releases(client: TestClient, view: View, total: Int, edit rng: random.Rng) {
  (skipped, limit) = (rng.below(total), 1 + rng.below(12))
  var cursor = if skipped == 0 {
    ""
  } else {
    client.get("/releases?limit={skipped}").text_at("next")
  }

  var left = min(view.release_count, total - skipped)
  loop {
    page = client.get("/releases?known_at={view.known_at}&cursor={cursor}&limit={limit}")
    expected = List.filled_by(min(left, limit), i => "{left - i}")
    expect column(page, "items", "number") == expected.join(" ")
    expect moment_at(page, "known_at") == view.known_at

    left -= expected.size
    expect (page.json_at("next") == "null") == (left == 0)
    if left == 0 { break }
    cursor = page.text_at("next")
  }

  for number in [view.release_count, view.release_count + 1] {
    expect client.get("/releases/{number}?known_at={view.known_at}").status()
      == if 1 <= number <= view.release_count { 200 } else { 404 }
  }
}

fn check_jumps(preview: Reply, before: World, after: World) {
  var expected = List<Jump>()
  for company in Company.all.filter(it => after.too_large(it) is none) {
    for (days, jump) in after.jumps(company) {
      is_touched = days.list().any(day => not world.has_same_trading(before, after, company, day))
      if is_touched { expected.push(jump) }

      // However the flags are chosen, no jump that's new goes without one.
      expect is_touched or before.jumps(company).has((days, jump))
    }
  }

  expect preview.json_at("unexplained_jumps") == json.encode(expected)
}

// Returns the company and the date of each of a preview's conflicts of this type.
fn dated_conflicts(preview: Reply, kind: Str) -> List<Text> {
  List
    .filled_by(preview.int_at("conflicts.size"), i => "conflicts.{i}")
    .filter(it => preview.text_at("{it}.type") == kind)
    .map(it => "{preview.text_at("{it}.company")} {preview.text_at("{it}.date")}")
}

// The model checks every dividend, and not just those that the draft could have affected.
fn check_dividends(preview: Reply, after: World) {
  expected = Company.all.filter_map(company => "{company} {date(try after.too_large(company))}")
  expect dated_conflicts(preview, "dividend_too_large") == expected
}

data Effect is Json { revision: Int, based_on: Int, company: Text, sides: Flat<Sides> }

// A preview applies every split and dividend, even one that's still to come.
fn effect(before: World, after: World, company: Company, based_on: Int) -> Answer {
  if not after.names.has(company) { return :refused(404) }
  if after.too_large(company) is not none { return :refused(409) }
  end = Date { year: 2199, month: 12, day: 31 }
  sides = Sides {
    before: before.profile(company, end, has_dividends: true),
    after: after.profile(company, end, has_dividends: true),
    differences: differences(
      all_days,
      all_days.list().map(day => before.row(company, day, last_day, has_dividends: true)),
      all_days.list().map(day => after.row(company, day, last_day, has_dividends: true)),
    ),
  }

  :found(json.encode(Effect { revision: 1, based_on, company: company.name, sides: Flat(sides) }))
}

// Previews a draft that turns one world into the next. Returns the moment of its release, or none
// if it's rightly refused.
fn release(lea: TestClient, known: World, next: World, based_on: Int) -> Moment? {
  changes = world.changes_between(known, next)
  if changes.is_empty() { return none }

  path = draft(lea, changes)
  preview = lea.get("{path}/preview")
  check_jumps(preview, known, next)
  check_dividends(preview, next)
  repeats = Company.all.flat_map(company => {
    world.repeated_splits(known, next, company).map(day => "{company} {date(day)}")
  })

  expect dated_conflicts(preview, "repeated_split") == repeats
  for company in Company.all {
    expect answer_of(lea.get("{path}/preview/{company}")) == effect(known, next, company, based_on)
  }

  reply = lea.post("{path}/release", approval(lea, path, accepts_jumps: true))
  if Symbol.all.any(symbol => all_days.list().any(day => next.holders(symbol, day).size > 1))
      or Company.all.any(company => next.too_large(company) is not none)
      or not repeats.is_empty() {
    expect reply.text_at("error") == "conflicts"
    return none
  }

  expect lea.get("/releases/{based_on + 1}").json_at("changes") == "[{changes.join(",")}]"
  moment_at(reply, "released_at")
}

// The drafts are written from day 4 to day 7 or so, and so splits take effect between them.
fn run_drafts(edit rng: random.Rng) {
  kill()
  move_clock(date(4).start_of_day() - Clock.now())
  start([])

  lea = member("lea", "lead")
  var known = World {}, views = List<View>(), release_count = 0
  for _ in 0..40 {
    // A view between two releases is first asked about when they're both long past.
    pause = 1m * (1 + rng.below(160))
    wait(pause)
    between = Clock.now() - pause / 2

    var next = copy known
    for _ in 0..=rng.below(12) { next.edit_at_random(edit rng, london_day(Clock.now())) }
    released_at = release(lea, known, next, release_count) else continue
    views.push(View {
      known_at: if rng.below(2) == 0 { between } else { released_at - 1us },
      world: known,
      release_count,
    })

    known = next
    release_count += 1
    views.push(View { known_at: released_at, world: known, release_count })

    if rng.below(10) == 0 {
      kill()
      start([])
    }
  }

  latest = View {
    known_at: moment_at(lea.get("/companies?known_at=latest"), "known_at"),
    world: known,
    release_count,
  }

  for company in Company.all {
    reply = lea.get("/companies/{company}/history?known_at=latest")
    expect answer_of(reply)
      == history(latest, company, Scope { days: all_days, has_dividends: false })
  }

  for view in views {
    other = if rng.below(2) == 0 { latest } else { views[rng.below(views.size)] }
    check_view(lea, view, other, edit rng)
    check_releases(lea, view, release_count, edit rng)
  }
}

// A scene is only tried on a few inputs, so each is a seed for a long run.
test "every past view, comparison and preview agrees with a plain model" (seed: u64)
    with scenarios {
  set_time_limit(5m)
  var rng = random.new(seed)
  with_server(() => run_drafts(edit rng))
}
