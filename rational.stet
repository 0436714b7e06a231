// The rational numbers of mathematics, in which the package's claims are written. None of this is
// compiled.

pub module

part proofs/rational, proofs/algebra, proofs/slopes

// Each number has one form, so proofs can put equal numbers in each other's place.
pub spec data Rational { top: Int, bottom: Int } where bottom > 0 and gcd(top, bottom) == 1

spec fn gcd(a: Int, b: Int) -> Int {
  opaque

  decreases max(b, 0)
  claim if b > 0 { result > 0 }

  if b <= 0 { a } else { gcd(b, a.floor_mod(b)) }
}

pub spec fn quotient(top: Int, bottom: Int) -> Rational {
  opaque

  require bottom > 0
  claim result.top * bottom == top * result.bottom

  common = gcd(top, bottom)
  gcd_divides(top, bottom)
  gcd_scales(top / common, bottom / common, common)
  Rational { top: top / common, bottom: bottom / common }
}

pub spec fn integer(number: Int) -> Rational { quotient(number, 1) }

pub spec fn Rational.at_most(self, other: Rational) -> Bool {
  opaque
  @top * other.bottom <= other.top * @bottom
}

pub spec fn Rational.plus(self, other: Rational) -> Rational {
  opaque
  quotient(@top * other.bottom + other.top * @bottom, @bottom * other.bottom)
}

pub spec fn Rational.times(self, other: Rational) -> Rational {
  opaque
  quotient(@top * other.top, @bottom * other.bottom)
}

pub spec fn Rational.minus(self, other: Rational) -> Rational { @plus(integer(-1).times(other)) }

// A division by 0 gives 0.
pub spec fn Rational.over(self, divisor: Rational) -> Rational {
  opaque
  if divisor.top == 0 { return integer(0) }
  quotient(@top * divisor.bottom * divisor.top.sign(), @bottom * divisor.top.abs())
}

pub spec fn lesser(a: Rational, b: Rational) -> Rational {
  if a.at_most(b) { a } else { b }
}

pub spec fn greater(a: Rational, b: Rational) -> Rational {
  if a.at_most(b) { b } else { a }
}

pub spec fn Rational.is_positive(self) -> Bool { not @at_most(integer(0)) }
