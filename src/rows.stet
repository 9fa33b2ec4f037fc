// How a reply shows one day of a history.
import big { Integer }
import json { Json, RawJson }
import time { Date }
import ./adjust { Adjusted }
import ./market { Price }

pub data Row {
  date: Date,
  close: Price,
  factor: Text,
  adjusted_close: RawJson,
  total_return_close: RawJson?,
  filled_from: Date?,
}

pub Row is Json

// Whether the row has this day's close and exact factor, their product to six places, any total
// return, and any date that it was filled from.
pub spec fn Row.shows(self, price: Adjusted) -> Bool {
  opaque
  (numerator, denominator) = (price.factor.numerator.value(), price.factor.denominator.value())
  @date == price.date
    and @filled_from == price.filled_from
    and @close == price.close
    and @factor.bytes == signed_decimal(numerator) + "/" + signed_decimal(denominator)
    and (any number: Text {
      identical(RawJson.read_json(number), some(@adjusted_close))
        and millionths_in(number) is some(millionths)
        and price.rounds_to(millionths)
    })
    and match (@total_return_close, price.total_return) {
      (some(shown), some(total)) => total.value() < 0 or is_figure(shown, total.value())
      (none, none) => true
      _ => false
    }
}

spec fn is_figure(shown: RawJson, millionths: Int) -> Bool {
  any number: Text {
    identical(RawJson.read_json(number), some(shown)) and millionths_in(number) == some(millionths)
  }
}

// Reads a number that has six decimal places.
spec fn millionths_in(number: [u8]) -> Int? {
  point = number.size - 7
  if point < 1 or number[point] != '.' { return none }
  parsed_int(number[..point] + number[point + 1..])
}

pub fn of(price: Adjusted) -> Row {
  claim result.shows(price) and result.date == price.date

  Row {
    date: price.date,
    close: price.close,
    factor: "{price.factor}",
    adjusted_close: figure(price.millionths()),
    total_return_close: price.total_return.map(total => figure(total)),
    filled_from: price.filled_from,
  }
}

fn figure(millionths: Integer) -> RawJson {
  claim if millionths.value() >= 0 { is_figure(result, millionths.value()) }

  RawJson.read_json(with_six_places(millionths)) else panic("that's a number")
}

fn with_six_places(millionths: Integer) -> Text {
  claim if millionths.value() >= 0 { millionths_in(result) == some(millionths.value()) }

  digits = millionths.decimal().pad_start(7, '0')
  point = digits.size - 6
  proof int_reads_back(millionths.value(), 7)
  prove if millionths.value() >= 0 { digits.bytes == zero_padded(millionths.value(), 7) }
  number = "{digits[..point]}.{digits[point..]}"
  prove number.bytes[..point] + number.bytes[point + 1..] == digits.bytes
  number
}
