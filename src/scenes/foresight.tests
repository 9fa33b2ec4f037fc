// Rule 1, as a whole: asks every researcher's route about a moment, releases something, and asks
// again. This knows nothing of what the answers should be.
import server/scenarios { TestClient, power_loss, start, wait }
import ./helpers {
  add_company, delist, dividend, member, moment_at, name_company, price, publish, remove_dividend,
  remove_price, remove_split, remove_ticker, split, ticker, with_server,
}

with scenarios

// Acme gave up ABC to Cask. Bolt, Dart and DRT aren't known yet.
fn first_release() -> List<Text> {
  [
    add_company("acme"),
    ticker("acme", "2020-01-06", "ABC"),
    ticker("acme", "2027-01-06", "ACM"),
    price("acme", "2027-01-04", "100"),
    price("acme", "2027-01-06", "50"),
    split("acme", "2027-01-06", 2, 1),
    split("acme", "2027-03-03", 3, 1),
    dividend("acme", "2027-01-08", "5"),
    dividend("acme", "2027-03-02", "1"),
    add_company("cask"),
    ticker("cask", "2027-01-06", "ABC"),
    price("cask", "2027-01-06", "7"),
  ]
}

// Between them these have every kind of change, and turn each refusal into an answer or back.
fn later_releases() -> List<List<Text>> {
  [
    [price("acme", "2027-01-04", "99"), price("acme", "2027-01-05", "98")],
    [price("acme", "2027-01-07", "45")],  // This is a dividend's new base.
    [dividend("acme", "2027-01-08", "4"), dividend("cask", "2027-01-07", "1")],
    [remove_dividend("acme", "2027-03-02")],
    [remove_price("acme", "2027-01-06"), remove_price("cask", "2027-01-06")],
    [split("acme", "2027-01-06", 4, 1), split("cask", "2027-01-07", 1, 10)],
    [remove_split("acme", "2027-01-06"), remove_split("acme", "2027-03-03")],
    [name_company("rename_company", "acme", "Apex")],
    [add_company("bolt"), ticker("bolt", "2019-01-07", "ACM"), delist("bolt", "2020-01-06")],
    [add_company("dart"), ticker("dart", "2020-01-06", "DRT"), price("dart", "2027-01-04", "1")],
    [remove_ticker("cask", "2027-01-06")],
    [remove_ticker("acme", "2020-01-06"), delist("acme", "2027-01-06")],
  ]
}

fn market_questions(known_at: Str, earlier: Str) -> List<Text> {
  var paths = List<Text>()
  for cursor in ["", "acme", "bolt", "cask"] {
    for limit in [1, 2] {
      paths.push("/companies?known_at={known_at}&cursor={cursor}&limit={limit}")
    }
  }

  tickers = ["ABC", "ACM", "DRT"].map(symbol => "/tickers/{symbol}")
  for path in tickers { paths.push("{path}?known_at={known_at}") }
  for path in tickers + ["acme", "bolt", "cask", "dart"].map(id => "/companies/{id}") {
    for rest in ["", "&from=2027-01-06", "&to=2019-12-31", "&dividends=true&to=2027-01-06"] {
      paths.push("{path}/history?known_at={known_at}{rest}")
      paths.push("{path}/comparison?before={earlier}&after={known_at}{rest}")
    }

    // These run on past the moment, and begin with a close from before the period.
    for rest in ["&from=2027-01-05", "&from=2027-02-26&dividends=true"] {
      paths.push("{path}/history?known_at={known_at}&fill=true{rest}")
    }
  }

  paths
}

fn release_questions(known_at: Str) -> List<Text> {
  [1, 2, 50].map(limit => "/releases?known_at={known_at}&limit={limit}")
    + List.filled_by(later_releases().size + 1, i => "/releases/{i + 1}?known_at={known_at}")
}

fn questions(known_at: Str, earlier: Str) -> List<Text> {
  market_questions(known_at, earlier) + release_questions(known_at)
}

fn ask(ray: TestClient, path: Str) -> Text {
  reply = ray.get(path)
  "{path} {reply.status()} {reply.body}"
}

test "no later release changes any reply for a moment, even a refusal or a cursor" {
  set_time_limit(2m)
  with_server(() => {
    (lea, ray) = (member("lea", "lead"), member("ray", "researcher"))
    first = publish(lea, first_release())
    wait(24h)

    var answers = List<(Text, Text)>()
    for known_at in ["2027-02-28", first[..], "2027-03-01"] {
      for path in questions(known_at, "2027-02-28") { answers.push((path, ask(ray, path))) }
    }

    for changes in later_releases() {
      latest = moment_at(ray.get("/companies?known_at=latest"), "known_at")
      asked = questions("{latest}", first).map(path => (path, ask(ray, path)))
      released_at = publish(lea, changes)
      for (path, answer) in asked { expect ask(ray, path) == answer }

      // The questions are sharp enough to see this release, once they're about its moment.
      seen = market_questions(released_at, first)
        .map(path => ask(ray, path).replace(released_at, "{latest}"))
      expect seen != asked[..seen.size].map(it => it.1)

      answers.append(asked)
      wait(6h)
    }

    power_loss()
    start([])
    for (path, answer) in answers { expect ask(ray, path) == answer }
    for status in [200, 404, 409] { expect answers.any(it => it.1.contains(" {status} ")) }
  })
}
