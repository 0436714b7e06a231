// Exact fractions of any size. Only `floor`, `ceil`, `to_fixed` and `to_percent` round.

pub module

import big { Integer }
import ./rational { Rational, integer, quotient }

// It's kept in lowest terms, so `==` compares values. The gcd of two long numbers is slow, so `add`
// and `mul` rely on those lowest terms, and only look for the factors that can still cancel.
pub type Fraction { pub readonly numerator: Integer, pub readonly denominator: Integer }
  claim @denominator.value() > 0

Fraction is Equal

// The number that a fraction stands for, for use in claims.
pub spec fn Fraction.value(self) -> Rational {
  opaque
  quotient(@top(), @bottom())
}

spec fn Fraction.top(self) -> Int { @numerator.value() }
spec fn Fraction.bottom(self) -> Int { @denominator.value() }

// Lets a parameter take either an Int or a Fraction.
pub trait Amount { to_fraction(self) -> Fraction uses nothing }

pub Int is Amount {
  fn to_fraction(self) -> Fraction {
    claim result.value() == integer(self)

    whole(self)
  }
}

pub Fraction is Amount {
  fn to_fraction(self) -> Fraction {
    claim result == self

    self
  }
}

pub fn whole(number: Int) -> Fraction {
  claim result.value() == integer(number)

  Fraction.from_integer(Integer.from_int(number))
}

pub fn ratio(numerator: Int, denominator: Int) -> Fraction {
  require denominator != 0

  claim result.value() == integer(numerator).over(integer(denominator))

  whole(numerator).div(whole(denominator))
}

// `percent(40)` is 2/5.
pub fn percent(amount: any Amount) -> Fraction {
  claim result.value() == amount.to_fraction().value().over(integer(100))

  amount.to_fraction().div(whole(100))
}

pub fn Fraction.from_integer(take number: Integer) -> Fraction {
  claim result.value() == integer(old number.value())

  Fraction { numerator: number, denominator: Integer.from_int(1) }
}

pub fn Fraction.add(self, other: Fraction) -> Fraction {
  claim result.value() == @value().plus(other.value())

  // A sum has a zero for each part that's left out, so this is common.
  proof rational.identities(@value())
  proof rational.identities(other.value())
  if @sign() == 0 { return other }
  if other.sign() == 0 { return self }

  // Only what the denominators have in common can cancel from the sum.
  common = common_factor(@denominator, other.denominator)
  own_rest = without_factor(@denominator, common)
  other_rest = without_factor(other.denominator, common)
  sum = reduced(@numerator.mul(other_rest).add(other.numerator.mul(own_rest)), common)
  proof rational.add_over_common_factor(
    @top(),
    own_rest.value(),
    other.top(),
    other_rest.value(),
    common.value(),
    sum.top(),
    sum.bottom(),
  )
  Fraction { numerator: sum.numerator, denominator: sum.denominator.mul(own_rest).mul(other_rest) }
}

pub fn Fraction.sub(self, other: Fraction) -> Fraction {
  claim result.value() == @value().minus(other.value())

  proof rational.multiply_quotients(-1, 1, other.top(), other.bottom())
  @add(Fraction { numerator: other.numerator.neg(), denominator: other.denominator })
}

pub fn Fraction.mul(self, other: Fraction) -> Fraction {
  claim result.value() == @value().times(other.value())

  // A numerator can only cancel with the other fraction's denominator.
  a = reduced(@numerator, other.denominator)
  b = reduced(other.numerator, @denominator)
  proof rational.multiply_quotients(@top(), @bottom(), other.top(), other.bottom())
  proof rational.multiply_quotients(@top(), other.bottom(), other.top(), @bottom())
  proof rational.multiply_quotients(a.top(), a.bottom(), b.top(), b.bottom())
  Fraction {
    numerator: a.numerator.mul(b.numerator),
    denominator: a.denominator.mul(b.denominator),
  }
}

pub fn Fraction.div(self, divisor: Fraction) -> Fraction {
  require divisor.sign() != 0

  claim result.value() == @value().over(divisor.value())

  proof rational.divide_quotients(@top(), @bottom(), divisor.top(), divisor.bottom())
  inverse = Fraction {
    numerator: divisor.denominator.mul_int(divisor.sign()),
    denominator: divisor.numerator.abs(),
  }

  proof rational.multiply_quotients(@top(), @bottom(), inverse.top(), inverse.bottom())
  @mul(inverse)
}

// Returns -1, 0 or 1.
pub fn Fraction.sign(self) -> Int {
  claim result == @numerator.value().sign()
  claim (result > 0) == @value().is_positive() and (result >= 0) == integer(0).at_most(@value())

  @numerator.sign()
}

pub fn Fraction.is_below(self, other: Fraction) -> Bool {
  claim result == not other.value().at_most(@value())

  proof rational.cross_multiply(other.top(), other.bottom(), @top(), @bottom())
  @numerator.mul(other.denominator).compare(other.numerator.mul(@denominator)) < 0
}

// Returns the greatest whole number that isn't above this one.
pub fn Fraction.floor(self) -> Integer {
  claim integer(result.value()).at_most(@value())
  claim not integer(result.value() + 1).at_most(@value())

  below = @rounded(:floor)
  proof rational.cross_multiply(below.value(), 1, @top(), @bottom())
  proof rational.cross_multiply(below.value() + 1, 1, @top(), @bottom())
  below
}

// Returns the least whole number that isn't below this one.
pub fn Fraction.ceil(self) -> Integer {
  claim @value().at_most(integer(result.value()))
  claim not @value().at_most(integer(result.value() - 1))

  above = @rounded(:ceiling)
  proof rational.cross_multiply(@top(), @bottom(), above.value(), 1)
  proof rational.cross_multiply(@top(), @bottom(), above.value() - 1, 1)
  above
}

fn Fraction.rounded(self, rounding: Round) -> Integer {
  @numerator.div_rounded(@denominator, rounding) else panic("a denominator is never 0")
}

fn reduced(numerator: Integer, denominator: Integer) -> Fraction {
  proved require denominator.value() > 0

  claim result.value() == quotient(numerator.value(), denominator.value())

  common = common_factor(numerator, denominator)
  top = without_factor(numerator, common)
  bottom = without_factor(denominator, common)
  proof rational.cross_multiply(top.value(), bottom.value(), numerator.value(), denominator.value())
  Fraction { numerator: top, denominator: bottom }
}

fn common_factor(a: Integer, b: Integer) -> Integer { a.magnitude.gcd(b.magnitude).to_integer() }

// big's `gcd` isn't proved, so this checks that the factor really is one.
fn without_factor(number: Integer, factor: Integer) -> Integer {
  claim result.value() * factor.value() == number.value()

  division = number.div_rem_truncated(factor) else panic("a common factor is never 0")
  if not division.remainder.is_zero() { panic("a common factor leaves no remainder") }
  division.quotient
}

// Shows the number with this many decimal places, as in "7.50".
pub fn Fraction.to_fixed(self, places: Size, rounding: Round = :half_up) -> Text {
  units = @mul(power_of_ten(places)).rounded(rounding)
  sign = if units.negative { "-" } else { "" }
  digits = units.magnitude.decimal().pad_start(places + 1, '0')
  point = digits.size - places
  if places == 0 { "{sign}{digits}" } else { "{sign}{digits[..point]}.{digits[point..]}" }
}

// Shows 2/3 as "66.7%". With `:floor`, a near miss never looks as if it reached its target.
pub fn Fraction.to_percent(self, places: Size = 1, rounding: Round = :half_up) -> Text {
  "{@mul(whole(100)).to_fixed(places, rounding)}%"
}

// Reads "7", "-7.5", ".5" or "15/2" exactly. Returns none for anything else.
pub fn Fraction.parse(text: Str) -> Fraction? {
  unsigned = text.strip_prefix("-") else return parse_unsigned(text)
  whole(0).sub(try parse_unsigned(unsigned))
}

fn parse_unsigned(text: Str) -> Fraction? {
  if text.cut('/') is (above, some(below)) {
    denominator = try parse_digits(below)
    if denominator.sign() == 0 { return none }
    return (try parse_digits(above)).div(denominator)
  }

  (units, some(decimals)) = text.cut('.') else return parse_digits(text)
  (try parse_digits(units + decimals)).div(power_of_ten(decimals.size))
}

fn parse_digits(digits: Str) -> Fraction? {
  number = try big.Nat.parse_decimal(digits, max_digits: digits.size)
  Fraction.from_integer(number.to_integer())
}

fn power_of_ten(exponent: Size) -> Fraction {
  Fraction.from_integer(Integer.from_int(10).pow(exponent))
}

// It prints exactly, as "7" or "15/2", which `parse` reads back.
pub Fraction is Shown {
  fn text(self) -> Text {
    if @denominator.to_int() == 1 { "{@numerator}" } else { "{@numerator}/{@denominator}" }
  }
}
