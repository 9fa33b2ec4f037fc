// Proves what the rows of a researcher's history are. Nothing calls this code. These aren't claims
// on `history_of` itself, since they'd crowd the searches for the proofs in foresight.stet.
part of answers

pub fn rows_are_exact(
  view: View,
  subject: Subject,
  period: Period,
  has_dividends: Bool,
) -> HistoryReply {
  // A company is refused only if it wasn't known.
  claim if subject is :company(company) { succeeds == (view.known_name(company) is not none) }

  // The rows are just the company's known closes in the period, each adjusted once by each of its
  // known splits up to the moment's date in London.
  claim if succeeds {
    closes = view.known_prices(result.company, period)
    splits = view.known_splits(result.company)
    result.prices.size == closes.size and every i in 0..closes.size {
      any price: Adjusted {
        result.prices[i].shows(price)
          and price.date == closes[i].date
          and price.close == closes[i].value
          and price.filled_from is none
          and adjust.keeps_value(price.factor, splits, price.date, london.date_at(view.known_at))
      }
    }
  }

  history_of(view, subject, period, has_dividends, is_filled: false)
}

pub fn totals_are_exact(view: View, subject: Subject, period: Period) -> HistoryReply {
  spec adjusted_to = london.date_at(view.known_at)
  proved require market.first_day <= period.from and max(period.to, adjusted_to) <= market.last_day

  // Each row shows its close times the ratio of each known split and dividend after that day, up to
  // the moment's date in London. The period has no part in that.
  claim if succeeds {
    closes = view.known_prices(result.company, market.all_days)
    actions = carry.known_actions(view, result.company)
    every row in result.prices {
      any price: Adjusted {
        close = Dated { date: price.date, value: price.close }
        row.shows(price)
          and price.total_return is some(total)
          and total.value() >= 0
          and total_return.is_total(total.value(), close, closes, actions, adjusted_to)
      }
    }
  }

  history_of(view, subject, period, has_dividends: true, is_filled: false)
}

pub fn filled_rows_are_exact(
  view: View,
  subject: Subject,
  period: Period,
  has_dividends: Bool,
) -> HistoryReply {
  // A company is refused only if it wasn't known.
  claim if subject is :company(company) { succeeds == (view.known_name(company) is not none) }

  // The rows are just the period's days that have a price or are to be filled, in order.
  claim if succeeds {
    every row in result.prices {
      period.from <= row.date <= period.to and fill.has_day(view, result.company, row.date)
    }
  }

  claim if succeeds {
    every date: Date {
      if period.from <= date <= period.to and fill.has_day(view, result.company, date) {
        any row in result.prices { row.date == date }
      }
    }
  }

  claim if succeeds {
    every i in 1..result.prices.size { result.prices[i - 1].date < result.prices[i].date }
  }

  claim if succeeds {
    every row in result.prices {
      any price: Adjusted {
        row.shows(price) and fill.is_exact(price, view, result.company)
      }
    }
  }

  history_of(view, subject, period, has_dividends, is_filled: true)
}

pub fn filled_totals_are_exact(view: View, subject: Subject, period: Period) -> HistoryReply {
  claim if succeeds and fill.is_in_range(view, result.company, period) {
    every row in result.prices {
      any price: Adjusted {
        row.shows(price) and fill.has_exact_total(price, view, result.company)
      }
    }
  }

  history_of(view, subject, period, has_dividends: true, is_filled: true)
}
