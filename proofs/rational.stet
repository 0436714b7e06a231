// The laws of arithmetic. The first lemmas are about quotients of integers, and the rest follow
// from them.

part of rational

proof fn gcd_divides(a: Int, b: Int) {
  require b > 0
  decreases b
  claim a / gcd(a, b) * gcd(a, b) == a and b / gcd(a, b) * gcd(a, b) == b

  rest = a.floor_mod(b)
  common = gcd(a, b)
  if rest > 0 {
    gcd_divides(b, rest)
    divides_evenly(a, a.floor_div(b) * (b / common) + rest / common, common)
  }
}

proof fn divides_evenly(product: Int, quotient: Int, divisor: Int) {
  require divisor > 0, product == quotient * divisor
  claim product / divisor == quotient
}

proof fn gcd_scales(a: Int, b: Int, factor: Int) {
  require b >= 0, factor > 0
  decreases b
  claim gcd(a * factor, b * factor) == gcd(a, b) * factor

  if b > 0 { gcd_scales(b, a.floor_mod(b), factor) }
}

proof fn factor_cancels(top: Int, bottom: Int, factor: Int) {
  require bottom > 0, factor > 0
  claim quotient(top * factor, bottom * factor) == quotient(top, bottom)

  gcd_divides(top, bottom)
  gcd_scales(top, bottom, factor)
}

pub proof fn cross_multiply(a: Int, b: Int, c: Int, d: Int) {
  require b > 0, d > 0
  claim if a * d == c * b { quotient(a, b) == quotient(c, d) }
  claim quotient(a, b).at_most(quotient(c, d)) == (a * d <= c * b)

  factor_cancels(a, b, d)
  factor_cancels(c, d, b)
}

pub proof fn add_quotients(a: Int, b: Int, c: Int, d: Int) {
  require b > 0, d > 0
  claim quotient(a, b).plus(quotient(c, d)) == quotient(a * d + c * b, b * d)

  x = quotient(a, b)
  y = quotient(c, d)
  cross_multiply(x.top * y.bottom + y.top * x.bottom, x.bottom * y.bottom, a * d + c * b, b * d)
}

// The two quotients have `common` in their denominators, and `top / bottom` is their sum times the
// rest of both denominators.
pub proof fn add_over_common_factor(
  a: Int,
  b: Int,
  c: Int,
  d: Int,
  common: Int,
  top: Int,
  bottom: Int,
) {
  require b > 0, d > 0, common > 0, bottom > 0
  require quotient(top, bottom) == quotient(a * d + c * b, common)
  claim quotient(a, b * common).plus(quotient(c, d * common)) == quotient(top, bottom * b * d)

  add_quotients(a, b * common, c, d * common)
  factor_cancels(a * d + c * b, common * b * d, common)
  multiply_quotients(a * d + c * b, common, 1, b * d)
  multiply_quotients(top, bottom, 1, b * d)
}

pub proof fn multiply_quotients(a: Int, b: Int, c: Int, d: Int) {
  require b > 0, d > 0
  claim quotient(a, b).times(quotient(c, d)) == quotient(a * c, b * d)

  x = quotient(a, b)
  y = quotient(c, d)
  cross_multiply(x.top * y.top, x.bottom * y.bottom, a * c, b * d)
}

pub proof fn divide_quotients(a: Int, b: Int, c: Int, d: Int) {
  require b > 0, d > 0, c != 0
  claim quotient(a, b).over(quotient(c, d)) == quotient(a * d * c.sign(), b * c.abs())

  x = quotient(a, b)
  y = quotient(c, d)
  prove y.top.sign() == c.sign()
  cross_multiply(
    x.top * y.bottom * y.top.sign(),
    x.bottom * y.top.abs(),
    a * d * c.sign(),
    b * c.abs(),
  )
}

proof fn is_quotient(x: Rational) { claim x == quotient(x.top, x.bottom) }

pub proof fn order_is_total(x: Rational, y: Rational) {
  about x.at_most(y)
  claim x.at_most(y) or y.at_most(x)
  claim (x.at_most(y) and y.at_most(x)) == (x == y)

  cross_multiply(x.top, x.bottom, y.top, y.bottom)
}

pub proof fn order_is_transitive(x: Rational, y: Rational, z: Rational) {
  about x.at_most(y), y.at_most(z)
  claim if x.at_most(y) and y.at_most(z) { x.at_most(z) }
}

pub proof fn plus_commutes(x: Rational, y: Rational) { claim x.plus(y) == y.plus(x) }

pub proof fn times_commutes(x: Rational, y: Rational) { claim x.times(y) == y.times(x) }

pub proof fn identities(x: Rational) {
  claim x.plus(integer(0)) == x and integer(0).plus(x) == x
  claim x.times(integer(1)) == x and x.times(integer(0)) == integer(0)
  claim x.minus(x) == integer(0)

  is_quotient(x)
  add_quotients(x.top, x.bottom, 0, 1)
  multiply_quotients(x.top, x.bottom, 1, 1)
  cross_multiply(0, x.bottom, 0, 1)
  multiply_quotients(-1, 1, x.top, x.bottom)
  add_quotients(x.top, x.bottom, -x.top, x.bottom)
  cross_multiply(0, x.bottom * x.bottom, 0, 1)
}

pub proof fn plus_associates(x: Rational, y: Rational, z: Rational) {
  claim x.plus(y).plus(z) == x.plus(y.plus(z))

  is_quotient(x)
  add_quotients(x.top * y.bottom + y.top * x.bottom, x.bottom * y.bottom, z.top, z.bottom)
  add_quotients(x.top, x.bottom, y.top * z.bottom + z.top * y.bottom, y.bottom * z.bottom)
}

pub proof fn times_associates(x: Rational, y: Rational, z: Rational) {
  claim x.times(y).times(z) == x.times(y.times(z))

  is_quotient(x)
  is_quotient(z)
  multiply_quotients(x.top * y.top, x.bottom * y.bottom, z.top, z.bottom)
  multiply_quotients(x.top, x.bottom, y.top * z.top, y.bottom * z.bottom)
}

pub proof fn times_distributes(x: Rational, y: Rational, z: Rational) {
  claim x.times(y.plus(z)) == x.times(y).plus(x.times(z))

  sum_top = y.top * z.bottom + z.top * y.bottom
  is_quotient(x)
  multiply_quotients(x.top, x.bottom, sum_top, y.bottom * z.bottom)
  add_quotients(x.top * y.top, x.bottom * y.bottom, x.top * z.top, x.bottom * z.bottom)
  factor_cancels(x.top * sum_top, x.bottom * y.bottom * z.bottom, x.bottom)
}

pub proof fn plus_keeps_order(x: Rational, y: Rational, extra: Rational) {
  claim x.plus(extra).at_most(y.plus(extra)) == x.at_most(y)

  cross_multiply(
    x.top * extra.bottom + extra.top * x.bottom,
    x.bottom * extra.bottom,
    y.top * extra.bottom + extra.top * y.bottom,
    y.bottom * extra.bottom,
  )
  scaling_keeps_order(x.top * y.bottom, y.top * x.bottom, extra.bottom * extra.bottom)
}

pub proof fn times_keeps_order(factor: Rational, x: Rational, y: Rational) {
  require factor.is_positive()
  claim factor.times(x).at_most(factor.times(y)) == x.at_most(y)

  prove factor.top > 0

  cross_multiply(
    factor.top * x.top,
    factor.bottom * x.bottom,
    factor.top * y.top,
    factor.bottom * y.bottom,
  )
  scaling_keeps_order(x.top * y.bottom, y.top * x.bottom, factor.top * factor.bottom)
}

pub proof fn times_undoes_over(x: Rational, divisor: Rational) {
  require divisor.is_positive()
  claim divisor.times(x.over(divisor)) == x

  prove divisor.top > 0

  is_quotient(x)
  is_quotient(divisor)
  multiply_quotients(divisor.top, divisor.bottom, x.top * divisor.bottom, x.bottom * divisor.top)
  factor_cancels(x.top, x.bottom, divisor.top * divisor.bottom)
}
