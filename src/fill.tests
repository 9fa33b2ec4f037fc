import big { Integer }
import ./fraction { Fraction }

fn june(day: Int) -> Date { Date.of(2024, 6, day) else panic("that's a date") }

fn priced(day: Int) -> Adjusted {
  one = Integer.from_int(1)
  Adjusted { date: june(day), close: 100, factor: Fraction(one, one) }
}

test "a price that's after the moment's date is shown, though nothing is filled up to it" {
  found =
    days([priced(3), priced(7)], [], Period { from: june(1), to: june(30) }, adjusted_to: june(4))
  expect found.map(it => it.date) == [june(3), june(4), june(7)]
}
