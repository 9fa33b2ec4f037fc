// The moment that a researcher chooses.
import error
import time { Date }
import server/http { SignedIn }
import ./clock_behind
import ./london
import ./market { Day }
import ./state { database }

pub type Choice = latest | at(Moment) | end_of(Day)

pub Choice is Shown {
  fn text(self) -> Text {
    match self {
      :latest => "latest"
      :at(moment) => "{moment}"
      :end_of(date) => "{date}"
    }
  }
}

pub Choice is FromText {
  misfit = "must be a date, an RFC 3339 time or the word latest"

  fn read(text: Str) -> Choice? {
    if text == "latest" { return :latest }
    if Date.parse(text) is some(date) { return :end_of(try Day.of(date)) }
    :at(try time.parse(text))
  }
}

// Returns the chosen moment, once what was known at it is final.
//
// That a moment has passed isn't enough. A release that's dated before it may still be on its way
// to the disk, or the clock may yet go back. So the first request about a recent moment saves that
// it's settled. That waits for any release under way, and puts every later one after it.
pub fn settle(caller: SignedIn<Text>, choice: Choice) -> Moment {
  claim if succeeds and choice is :at(moment) { result == moment }
  claim if succeeds and choice is :end_of(date) { result == london.end_of(date) }
  claim if succeeds and choice is :latest { clock_behind.check(result, _, _) returned _ }

  match choice {
    :latest => settle_latest(caller)
    :at(moment) => settle_exactly(caller, moment)
    :end_of(date) => settle_exactly(caller, london.end_of(date))
  }
}

// No release is later than the settled moment, so that will do for `latest` once it's today's.
fn settle_latest(caller: SignedIn<Text>) -> Moment {
  claim if succeeds { clock_behind.check(result, _, _) returned _ }

  now = Clock.now()
  if london.start_of(london.date_at(now)) > settled() { save_settled(caller, now) }

  newest = settled()
  clock_behind.check(newest, now, clock_behind.given_policy())
  newest
}

// This settles no more than it answers for, in case the clock is ahead.
fn settle_exactly(caller: SignedIn<Text>, moment: Moment) -> Moment {
  now = Clock.now()
  if moment <= settled() { return moment }
  if moment > now {
    fail error.bad_request("That moment is still to come.", code: "future_moment")
  }

  save_settled(caller, moment)
  moment
}

fn settled() -> Moment { database.state().ledger.settled }

fn save_settled(caller: SignedIn<Text>, moment: Moment) {
  database.change(caller, (state, tx) => {
    tx.allow_when_full()
    state.ledger.settle(moment)
  })
}
