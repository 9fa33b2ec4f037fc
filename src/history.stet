// A company's adjusted history, and how replies show it.
import json { Json, RawJson }
import time { Date }
import ./adjust { Adjusted }
import ./ledger { View }
import ./listings { Listing }
import ./london
import ./market { Period, Price }

// Returns the day whose shares a view's prices are restated in. A split that had been announced
// but hadn't yet happened adjusts nothing.
pub fn basis(view: View) -> Date { london.date_at(view.known_at) }

pub data History { profile: Profile, prices: List<Adjusted> }

// All that's known of a company apart from its prices, whatever the period.
pub data Profile { name: Text, adjusted_to: Date, tickers: List<Listing>, splits: List<SplitRow> }
pub data SplitRow { date: Date, new_shares: Int, old_shares: Int }
pub Profile is Json

// Returns none if the company wasn't known. Splits after the period count too, so a day's adjusted
// price doesn't depend on the period.
pub fn of(view: View, company: Str, period: Period, adjusted_to: Date) -> History? {
  name = try view.name(company)
  splits = view.splits(company)
  split_rows = splits.map(it => {
    SplitRow { date: it.date, new_shares: it.value.new_shares, old_shares: it.value.old_shares }
  })

  History {
    profile: Profile { name, adjusted_to, tickers: view.listings(company), splits: split_rows },
    prices: adjust.prices(view.prices(company, period), splits, adjusted_to),
  }
}

pub data Row { date: Date, close: Price, factor: Text, adjusted_close: RawJson }
pub Row is Json

pub fn row(price: Adjusted) -> Row {
  digits = price.millionths().decimal().pad_start(7, '0')
  point = digits.size - 6
  adjusted_close =
    RawJson.read_json("{digits[..point]}.{digits[point..]}") else panic("that's a number")
  Row { date: price.date, close: price.close, factor: "{price.factor}", adjusted_close }
}
