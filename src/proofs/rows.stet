// Proves what the rows of a researcher's history are. Nothing calls this code. These aren't claims
// on `history_of` itself, since they'd crowd the searches for the proofs in foresight.stet.
part of answers

pub fn rows_are_exact(
  view: View,
  subject: Subject,
  period: Period,
  has_dividends: Bool,
) -> HistoryReply {
  // A company is refused only if it wasn't known.
  claim if subject is :company(company) { succeeds == (view.known_name(company) is not none) }

  // The rows are just the company's known closes in the period, each adjusted once by each of its
  // known splits up to the moment's date in London.
  claim if succeeds {
    closes = view.known_prices(result.company, period)
    splits = view.known_splits(result.company)
    result.prices.size == closes.size and every i in 0..closes.size {
      any price: Adjusted {
        result.prices[i].shows(price)
          and price.date == closes[i].date
          and price.close == closes[i].value
          and adjust.keeps_value(price.factor, splits, price.date, london.date_at(view.known_at))
      }
    }
  }

  history_of(view, subject, period, has_dividends)
}
