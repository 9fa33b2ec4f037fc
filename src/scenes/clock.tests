// The server's clock is wrong, and is then put right. Most of the histories here are filled, since
// their days then depend on the moment's date too.
import random
import time
import server/scenarios { Reply, TestClient, kill, move_clock, start, wait }
import ./helpers {
  add_company, approval, closes, draft, filled_history, history, member, moment_at, price, publish,
  release, split, ticker, two_closes, with_server,
}

with scenarios

fn first_release(lea: TestClient) -> Text {
  publish(lea, [
    add_company("acme"),
    ticker("acme", "2020-01-02", "ACM"),
    price("acme", "2027-02-26", "100"),
    split("acme", "2027-03-05", 2, 1),
  ])
}

// Returns the history that's given for `known_at` while the clock is this far ahead.
fn ask_while_fast(client: TestClient, ahead: Duration, known_at: Str = "latest") -> Reply {
  move_clock(ahead)
  reply = filled_history(client, known_at)
  move_clock(-ahead)
  reply
}

fn correction(lea: TestClient) -> Text { draft(lea, [price("acme", "2027-02-26", "101")]) }

fn expect_behind(reply: Reply, newest: Str) {
  expect reply.status() == 503 and reply.text_at("error") == "clock_behind"
  expect reply.text_at("message").contains(newest) and reply.header("retry-after") == "1"
}

test "after the clock has run a week ahead, `latest` and releasing are refused" {
  restarts = each(false, true)
  with_server(() => {
    lea = member("lea", "lead")
    first = first_release(lea)
    (early, ahead) = (filled_history(lea, first), ask_while_fast(lea, 24h * 7))
    newest = ahead.text_at("known_at")
    if restarts {
      kill()
      start([])
    }

    var paths = ["/companies", "/tickers/ACM", "/releases", "/releases/1"].map(
      path => "{path}?known_at=latest"
    )
    for subject in ["/companies/acme", "/tickers/ACM"] {
      paths.push("{subject}/history?known_at=latest")
      paths.push("{subject}/comparison?before={first}&after=latest")
      paths.push("{subject}/comparison?before=latest&after={first}")
    }

    for path in paths { expect_behind(lea.get(path), newest) }

    path = correction(lea)
    expect lea.get("{path}/preview/acme").status() == 200
    expect_behind(release(lea, path), newest)
    expect lea.get(path).status() == 200 and lea.get("/releases").int_at("items.size") == 1

    expect filled_history(lea, first).body == early.body
      and filled_history(lea, newest).body == ahead.body
    expect filled_history(lea, "2027-03-02").text_at("adjusted_to") == "2027-03-02"
  })
}

test "the refusal can be turned off, and ends once the clock is within 24 hours" {
  way = each("setting", "waiting", "less ahead")
  with_server(() => {
    lea = member("lea", "lead")
    _ = first_release(lea)
    ahead = ask_while_fast(lea, if way == "less ahead" { 23h } else { 24h * 7 })
    newest = ahead.text_at("known_at")
    if way == "setting" {
      kill()
      start(["ALLOW_CLOCK_BEHIND=false"])
      expect_behind(filled_history(lea, "latest"), newest)
      kill()
      start(["ALLOW_CLOCK_BEHIND=true"])
    } else if way == "waiting" {
      expect_behind(filled_history(lea, "latest"), newest)
      move_clock((time.parse("2027-03-07T12:00:00Z") else panic("that's a time")) - Clock.now())
    }

    expect filled_history(lea, "latest").text_at("adjusted_to")
      == if way == "less ahead" { "2027-03-02" } else { "2027-03-08" }
    expect moment_at(release(lea, correction(lea)), "released_at") > moment_at(ahead, "known_at")
    expect filled_history(lea, newest).body == ahead.body
  })
}

test "a release on a fast clock counts too, and a refused one can be retried under its key" {
  with_server(() => {
    lea = member("lea", "lead")
    move_clock(25h)
    newest = first_release(lea)
    move_clock(-25h)

    path = correction(lea)
    (retrying, approved) = (lea.with_header("idempotency-key", "k"), approval(lea, path))
    wait(59m)
    expect_behind(filled_history(lea, "latest"), newest)
    expect_behind(retrying.post("{path}/release", approved), newest)

    wait(2m)
    expect filled_history(lea, "latest").text_at("known_at") == newest
    expect retrying.post("{path}/release", approved).status() == 201
  })
}

test "a time or a date that's asked for on a fast clock counts only as itself" {
  with_server(() => {
    lea = member("lea", "lead")
    _ = first_release(lea)
    expect ask_while_fast(lea, 24h * 7, "2027-03-01").status() == 200
    expect filled_history(lea, "latest").text_at("adjusted_to") == "2027-03-01"

    newest = ask_while_fast(lea, 24h * 7, "2027-03-03").text_at("known_at")
    expect_behind(filled_history(lea, "latest"), newest)
  })
}

test "a 404 settles its moment too, and a release is then refused before its preview is checked" {
  with_server(() => {
    lea = member("lea", "lead")
    stale = draft(lea, [add_company("bolt")])
    stale_approval = approval(lea, stale)
    released = draft(lea, [add_company("acme")])
    used_approval = approval(lea, released)
    expect lea.post("{released}/release", used_approval).status() == 201
    conflicting = draft(lea, [add_company("acme")])

    move_clock(24h * 7)
    expect lea.get("/companies/none/history?known_at=2027-03-04").status() == 404
    move_clock(-24h * 7)

    newest = "2027-03-04T23:59:59.999999Z"
    expect_behind(history(lea, "latest"), newest)
    expect_behind(lea.post("{stale}/release", stale_approval), newest)
    expect_behind(release(lea, conflicting), newest)

    again = lea.post("{released}/release", used_approval)
    expect again.status() == 409 and again.text_at("error") == "already_released"
    expect lea.post("/drafts/none/release", used_approval).status() == 404
    expect history(lea, "2027-03-04").status() == 200
    expect history(lea, "2027-03-05").text_at("error") == "future_moment"

    kill()
    start(["ALLOW_CLOCK_BEHIND=true"])
    expect lea.post("{stale}/release", stale_approval).text_at("error") == "stale_preview"
    expect release(lea, conflicting).text_at("error") == "conflicts"
  })
}

test "an answer stays the same after a restart with the clock set back" {
  with_server(() => {
    lea = member("lea", "lead")
    _ = publish(lea, two_closes())
    wait(3h)
    answer = history(lea, "2027-03-01T12:00:00Z")

    kill()
    move_clock(-2h)
    start([])
    _ = publish(lea, [price("acme", "2027-01-04", "99")])
    expect history(lea, "2027-03-01T12:00:00Z").body == answer.body
    expect closes(history(lea, "latest")) == "99.000000 101.000000"
  })
}

// The clock is set to drawn times within a few days, between questions, releases and restarts.
// `newest` is worked out from the replies alone.
fn run_wrong_clocks(edit rng: random.Rng) {
  lea = member("lea", "lead")
  began = Clock.now()
  var newest = moment_at(filled_history(lea, first_release(lea)), "known_at")
  var answers = List<Reply>()
  for step in 0..120 {
    // The times drift forward, or the newest moment would soon be out of their reach.
    move_clock(began + 1h * (step + 1) + 1m * rng.below(72 * 60) - Clock.now())
    is_behind = newest > Clock.now() + 24h
    match rng.below(8) {
      0 | 1 => {
        reply = filled_history(lea, "latest")
        if is_behind {
          expect_behind(reply, "{newest}")
        } else {
          expect newest <= moment_at(reply, "known_at") <= Clock.now() + 24h
          answers.push(reply)
        }
      }
      2 | 3 => {
        path = draft(lea, [price("acme", "2027-02-26", "{101 + step}")])
        reply = release(lea, path)
        if is_behind {
          expect_behind(reply, "{newest}")
          expect lea.delete(path).status() == 204
        } else {
          expect newest < moment_at(reply, "released_at") <= Clock.now() + 24h + 1ms
          newest = moment_at(reply, "released_at")
        }
      }
      4..=6 => {
        asked = began + 1s + (Clock.now() - began) * rng.below(100) / 100
        answers.push(filled_history(lea, "{asked}"))
      }
      else => {
        kill()
        start([])
      }
    }

    if answers.last() is some(last) { newest = max(newest, moment_at(last, "known_at")) }
  }

  move_clock(began - Clock.now())
  for answer in answers {
    expect filled_history(lea, answer.text_at("known_at")).body == answer.body
  }
}

test "whatever the clock does, nothing is dated over a day ahead, and no answer changes" (
  seed: u64,
) {
  set_time_limit(2m)
  var rng = random.new(seed)
  with_server(() => run_wrong_clocks(edit rng))
}
