import ./market { Shares }

type DayNumber = Int where 1 <= it <= 9
type FewShares = Int where 1 <= it <= 12

fn day(number: DayNumber) -> Date { Date { year: 2026, month: 1, day: number } }

fn split_on(number: DayNumber, new_shares: Shares, old_shares: Shares) -> Split {
  Dated { date: day(number), value: Ratio { new_shares, old_shares } }
}

test "a split adjusts the days before its ex-date, once it has happened" {
  splits = [split_on(3, 2, 1), split_on(5, 3, 2), split_on(7, 1, 3)]
  expect List.filled_by(8, i => "{factor(splits, day(i + 1), day(8))}").join(" ")
    == "1/1 1/1 2/1 2/1 3/1 3/1 1/1 1/1"
  expect "{factor(splits, day(1), day(6))}" == "1/3"
  expect "{factor(splits, day(1), day(5))}" == "1/3"
  expect "{factor(splits, day(1), day(4))}" == "1/2"
}

test "splits that undo each other give back the exact price, however large they are" {
  splits = List.filled(50, split_on(2, 999_983, 1)) + List.filled(50, split_on(3, 1, 999_983))
  adjusted = prices([Dated { date: day(1), value: Price.units(123_456_789) }], splits, day(9))
  expect adjusted[0].millionths().to_int() == 123_456_789
}

test "a price is rounded to the nearest millionth, and a tie to the even one" {
  (units, new_shares, rounded) = each((100, 3, 33), (200, 3, 67), (5, 2, 2), (7, 2, 4))
  closes = [Dated { date: day(1), value: Price.units(units) }]
  expect prices(closes, [split_on(2, new_shares, 1)], day(2))[0].millionths().to_int() == rounded
}

test "a holding is worth the same in old shares and in new" (
  days: List<DayNumber>,
  drawn: [(DayNumber, FewShares, FewShares); 4],
  adjusted_to: DayNumber,
) {
  splits = drawn.map(((number, new, old_count)) => split_on(number, new, old_count))
  closes = days.map(number => Dated<Price> { date: day(number), value: 7 })
  for at, adjusted in prices(closes, splits, day(adjusted_to)) {
    // This many shares go through any four of these splits with none left over.
    bought = 27_720.pow(4)
    var held = i128(bought)
    for (number, new, old_count) in drawn {
      if days[at] < number <= adjusted_to { held = held / old_count * new }
    }

    worth = adjusted.factor.numerator.mul(Integer.from_i128(held))
    expect worth == adjusted.factor.denominator.mul_int(bought)
  }
}
