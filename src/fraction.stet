// Exact positive fractions. A few splits can outgrow an Int, so their parts have no limit.
import big { Integer }

pub type Fraction { pub readonly numerator: Integer, pub readonly denominator: Integer }
  claim @numerator.value() > 0 and @denominator.value() > 0

// Returns the fraction in its lowest terms, so that equal fractions are `==`.
pub fn Fraction.new(numerator: Integer, denominator: Integer) -> Fraction {
  require numerator.sign() > 0, denominator.sign() > 0
  claim result.numerator.value() * denominator.value()
    == result.denominator.value() * numerator.value()

  divisor = numerator.magnitude.gcd(denominator.magnitude).to_integer()
  Fraction {
    numerator: divide_exactly(numerator, divisor),
    denominator: divide_exactly(denominator, divisor),
  }
}

fn divide_exactly(dividend: Integer, divisor: Integer) -> Integer {
  claim result.value() * divisor.value() == dividend.value()

  division = dividend.div_rem_truncated(divisor) else panic("a common divisor isn't 0")
  if not division.remainder.is_zero() { panic("a common divisor leaves no remainder") }
  division.quotient
}

// Returns this fraction of `amount`, to the nearest whole number. A tie goes to the even one.
pub fn Fraction.of_amount(self, amount: Int) -> Integer {
  claim big.is_rounded_quotient(
    result.value(),
    @numerator.value() * amount,
    @denominator.value(),
    :half_even,
  )

  @numerator.mul_int(amount).div_rounded(@denominator, :half_even)
    else panic("a denominator isn't 0")
}

pub Fraction is Equal

pub Fraction is Shown {
  fn text(self) -> Text { "{@numerator}/{@denominator}" }
}
