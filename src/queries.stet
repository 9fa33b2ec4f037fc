// The library ignores a name that a query's record doesn't have, so a misspelt question would be
// answered as a different one. Each GET about companies, tickers, releases or drafts begins with
// one of these calls.
import error
import format
import url
import server/http { Request }

// Fails if the request's query has a name that isn't a field of Q, the record that it was read as.
pub fn refuse_other_names<Q: http.Query>(request: Request, _query: Q) {
  names = format.names_of<Q, http.InQuery>() catch _ { panic("a query is a plain record") }
  refuse_all_but(request, names)
}

// For a route that takes no query.
pub fn refuse_any_name(request: Request) { refuse_all_but(request, []) }

fn refuse_all_but(request: Request, names: [Str]) {
  query = request.target().cut('?').1 else return
  for param in url.parse_query(query) {
    if not names.has(param.name) {
      refusal = error.bad_request("This route doesn't take that name.", code: "unknown_name")
      fail error.with_field(refusal, param.name)
    }
  }
}

// A value that's exactly `true` or `false`. The library's Bool takes other spellings too.
pub data Flag { is_set: Bool }

pub Flag is Shown {
  fn text(self) -> Text { "{@is_set}" }
}

pub Flag is FromText {
  misfit = "must be true or false"

  fn read(text: Str) -> Flag? {
    match text {
      "true" => Flag { is_set: true }
      "false" => Flag { is_set: false }
      else => none
    }
  }
}
