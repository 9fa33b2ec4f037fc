// Notices a clock that's far behind the ledger, which usually means that it once ran ahead. What
// was settled then can't be taken back, so `latest` and a new release would be dated in the future.
import error
import json
import settings
import server/http { Request, Response }
import ./state { database }

pub data Policy { is_allowed: Bool }

pub fn read_policy() -> Policy {
  Policy { is_allowed: settings.bool("ALLOW_CLOCK_BEHIND") else false }
}

// Returns what `main` read.
pub fn given_policy() -> Frozen<Policy> { settings.Given<Policy>.get() }

const max_lag = 24h

// Fails if the clock is too far behind the ledger's settled moment.
pub fn check(settled: Moment, now: Moment, policy: Policy) {
  claim fails == (settled - now > 24h and not policy.is_allowed)

  if settled - now > max_lag and not policy.is_allowed {
    fail error.unavailable("the clock is over 24 hours behind the ledger", code: "clock_behind")
  }
}

// The server's `errors` function. The library's own can only send fixed words with a 503.
pub fn errors(request: Request, failure: error.Error) -> Response {
  if failure.client_code() != "clock_behind" { return http.coded_errors(request, failure) }

  message = "The server's clock is more than 24 hours behind {database.state().ledger.settled}, "
    + "the newest moment that it has answered for or released at."
  http.json(503, json.object().put("error", "clock_behind").put("message", message).finish())
}
