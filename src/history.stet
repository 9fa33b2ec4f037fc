// A company's adjusted history, and how replies show it.
import json { Json, RawJson }
import time { Date }
import ./adjust { Adjusted }
import ./ledger { View }
import ./london
import ./market { Period, Price }

// Returns the day whose shares a view's prices are restated in. A split that had been announced
// but hadn't yet happened adjusts nothing.
pub fn basis(view: View) -> Date { london.date_at(view.known_at) }

// Splits after the period count too, so a day's adjusted price doesn't depend on the period.
pub fn adjusted(view: View, company: Str, period: Period, basis: Date) -> List<Adjusted> {
  adjust.prices(view.prices(company, period), view.splits(company), basis)
}

pub data Row { date: Date, close: Price, factor: Text, adjusted_close: RawJson }
pub Row is Json

pub fn row(price: Adjusted) -> Row {
  digits = price.millionths().decimal().pad_start(7, '0')
  point = digits.size - 6
  adjusted_close =
    RawJson.read_json("{digits[..point]}.{digits[point..]}") else panic("that's a number")
  Row { date: price.date, close: price.close, factor: "{price.factor}", adjusted_close }
}
