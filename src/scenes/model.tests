// Runs generated drafts on the server and on a plain model, which is written from the rules in
// README.md and calls none of the server's code. The model keeps a whole copy for each release.
import random
import server/scenarios { Reply, TestClient, kill, start }
import ./helpers {
  add_company, approval, column, delist, draft, member, price, publish, remove_price, remove_split,
  remove_ticker, split, ticker, with_server,
}

// With so few values, the edits often meet. One company's id begins with the other's.
type Company = a | ab
type Symbol = x | y
type Day = Int where 1 <= it <= 6
type Close = Int where 3 <= it <= 10
type Shares = Int where 1 <= it <= 3
type Status = listed(Symbol) | delisted

data World {
  prices: Map<(Company, Int), Close?> = Map(),
  splits: Map<(Company, Int), (Shares, Shares)?> = Map(),
  statuses: Map<(Company, Int), Status?> = Map(),
}

fn date(day: Int) -> Text { "2027-01-0{day}" }

fn World.close(self, company: Company, day: Int) -> Close? { try @prices.get((company, day)) }

fn World.ratio(self, company: Company, day: Int) -> (Shares, Shares)? {
  try @splits.get((company, day))
}

fn World.status(self, company: Company, day: Int) -> Status? { try @statuses.get((company, day)) }

// Sets or removes one fact.
fn World.edit_at_random(edit self, edit rng: random.Rng) {
  key = (Company.all[rng.below(2)], 1 + rng.below(6))
  match rng.below(12) {
    0..=4 => @prices[key] = Close(3 + rng.below(8))
    5 => @prices[key] = none
    6 => @splits[key] = (Shares(1 + rng.below(3)), Shares(1 + rng.below(3)))
    7 => @splits[key] = none
    8 | 9 => @statuses[key] = Status.listed(Symbol.all[rng.below(2)])
    10 => @statuses[key] = Status.delisted
    else => @statuses[key] = none
  }
}

// Returns how many old shares became how many new ones, after one day and up to another.
fn World.shares(self, company: Company, after: Int, through: Int) -> (Int, Int) {
  var old_count = 1, new_count = 1
  for day in after + 1..=through {
    if @ratio(company, day) is some((new_shares, old_shares)) {
      old_count *= old_shares
      new_count *= new_shares
    }
  }

  (old_count, new_count)
}

// Returns a day's close and factor, as a reply has them.
fn World.row(self, company: Company, day: Int) -> Text? {
  close = try @close(company, day)
  (old_count, new_count) = @shares(company, day, 6)
  divisor = old_count.gcd(new_count)
  "{date(day)} {close}.000000 {old_count / divisor}/{new_count / divisor}"
}

fn World.holders(self, symbol: Symbol, day: Int) -> List<Company> {
  Company.all.filter(company => {
    var latest: Status? = none
    for earlier in 1..=day { latest = @status(company, earlier) else latest }
    latest == :listed(symbol)
  })
}

// Returns each jump in a company's whole history, as its two days.
fn World.jumps(self, company: Company) -> List<(Int, Int)> {
  var jumps = List<(Int, Int)>(), previous: (Int, Int)? = none
  for day in 1..=6 {
    close = @close(company, day) else continue
    if previous is some((earlier, earlier_close)) {
      (old_count, new_count) = @shares(company, earlier, day)
      (was, now) = (earlier_close * old_count, close * new_count)
      if 100 * now >= 125 * was or 100 * now <= 80 * was { jumps.push((earlier, day)) }
    }

    previous = (day, close)
  }

  jumps
}

// Returns the changes that turn one world into another.
fn changes_between(before: World, after: World) -> List<Text> {
  var changes = List<Text>()
  for company in Company.all {
    for day in 1..=6 {
      (id, on) = (company.name, date(day))
      if after.close(company, day) != before.close(company, day) {
        changes.push(match after.close(company, day) {
          some(close) => price(id, on, "{close}")
          none => remove_price(id, on)
        })
      }

      if after.ratio(company, day) != before.ratio(company, day) {
        changes.push(match after.ratio(company, day) {
          some((new_shares, old_shares)) => split(id, on, new_shares, old_shares)
          none => remove_split(id, on)
        })
      }

      if after.status(company, day) != before.status(company, day) {
        changes.push(match after.status(company, day) {
          some(:listed(symbol)) => ticker(id, on, symbol.name.upper_ascii())
          some(:delisted) => delist(id, on)
          none => remove_ticker(id, on)
        })
      }
    }
  }

  changes
}

fn items(reply: Reply, list: Str, fields: [Str]) -> List<Text> {
  List.filled_by(
    reply.int_at("{list}.size"),
    i => fields.map(field => reply.text_at("{list}.{i}.{field}")).join(" "),
  )
}

fn check_jumps(preview: Reply, before: World, after: World) {
  var expected = List<Text>()
  for company in Company.all {
    for (first, last) in after.jumps(company) {
      is_touched = List.filled_by(last - first + 1, i => first + i).any(day => {
        after.close(company, day) != before.close(company, day)
          or after.ratio(company, day) != before.ratio(company, day)
      })

      if is_touched { expected.push("{company} {date(first)} {date(last)}") }

      // However the flags are chosen, no jump that's new goes without one.
      expect is_touched or before.jumps(company).has((first, last))
    }
  }

  expect items(preview, "unexplained_jumps", ["company", "previous_date", "date"]) == expected
}

fn check_view(client: TestClient, known_at: Str, world: World, latest: World) {
  days = [1, 2, 3, 4, 5, 6]
  for company in Company.all {
    history = client.get("/companies/{company}/history?known_at={known_at}")
    expect items(history, "prices", ["date", "close", "factor"])
      == days.filter_map(day => world.row(company, day))

    compared = client.get("/companies/{company}/comparison?before={known_at}&after=latest")
    changed = days.filter(day => world.row(company, day) != latest.row(company, day))
    expect items(compared, "differences", ["date"]) == changed.map(day => date(day))
  }

  reply = client.get("/tickers/X/history?known_at={known_at}&from={date(3)}&to={date(5)}")
  match Set.of([3, 4, 5].flat_map(day => world.holders(:x, day))).keys() {
    [] => expect reply.status() == 404
    [company] => {
      expect reply.text_at("company") == company.name
      expect items(reply, "prices", ["date", "close", "factor"])
        == [3, 4, 5].filter_map(day => world.row(company, day))
    }
    else => expect reply.status() == 409
  }
}

fn run_drafts(edit rng: random.Rng) {
  lea = member("lea", "lead")
  var world = World {}
  var views: List<(Text, World)> = [(publish(lea, [add_company("a"), add_company("ab")]), world)]
  for _ in 0..40 {
    var next = copy world
    for _ in 0..=rng.below(8) { next.edit_at_random(edit rng) }
    changes = changes_between(world, next)
    if changes.is_empty() { continue }

    path = draft(lea, changes)
    check_jumps(lea.get("{path}/preview"), world, next)
    reply = lea.post("{path}/release", approval(lea, path, accepts_jumps: true))
    if Symbol.all.any(symbol => [1, 2, 3, 4, 5, 6].any(day => next.holders(symbol, day).size > 1)) {
      expect reply.text_at("error") == "conflicts"
    } else {
      world = next
      views.push((reply.text_at("released_at"), world))
    }

    if rng.below(10) == 0 {
      kill()
      start([])
    }
  }

  for (known_at, known) in views { check_view(lea, known_at, known, world) }
}

// A scene is only tried on a few inputs, so each is a seed for a long run.
test "every past view, comparison and flag agrees with a plain model" (seed: u64) with scenarios {
  set_time_limit(5m)
  var rng = random.new(seed)
  with_server(() => run_drafts(edit rng))
}
