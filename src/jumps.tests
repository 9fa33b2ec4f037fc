import big { Integer }

test "a jump is a rise of 25% or a fall of 20%, after splits" {
  (old_shares, new_shares, close, expected) = each(
    (1, 1, 125_000_000, true),
    (1, 1, 124_999_999, false),
    (1, 1, 80_000_001, false),
    (1, 1, 80_000_000, true),
    (1, 2, 50_000_000, false),
    (1, 2, 100_000_000, true),
    (10, 1, 1_000_000_000, false),
  )
  factor = Fraction(Integer.from_int(old_shares), Integer.from_int(new_shares))
  expect is_jump(100, factor, Price.units(close)) == expected
}
