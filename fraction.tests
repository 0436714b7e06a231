import ./tests/helpers { hair }

type NonZero = i16 where it != 0

test "arithmetic follows the school rules" (a: i16, b: NonZero, c: i16, d: NonZero) {
  left = ratio(a, b)
  right = ratio(c, d)
  expect left.add(right) == ratio(Int(a) * d + Int(c) * b, Int(b) * d)
  expect left.sub(right) == ratio(Int(a) * d - Int(c) * b, Int(b) * d)
  expect left.mul(right) == ratio(Int(a) * c, Int(b) * d)
  expect left.is_below(right) == (F64(a) / F64(b) < F64(c) / F64(d))
  expect left.floor().to_int() == Int(a).floor_div(b)
  expect left.ceil().to_int() == -(-Int(a)).floor_div(b)
  if c != 0 { expect left.div(right).mul(right) == left }
}

test "a fraction is in lowest terms, with its sign on top" (a: i16, b: NonZero) {
  common = Int(a).gcd(b) * Int(b).sign()
  expect ratio(a, b).numerator.to_int() == a / common
  expect ratio(a, b).denominator.to_int() == b / common
}

test "numbers beyond an Int stay exact" {
  tiny = ratio(1, Int.max_value()).mul(ratio(1, Int.min_value()))
  expect whole(1).add(tiny).is_below(whole(1))
  expect whole(1).add(tiny).sub(whole(1)) == tiny
}

test "a common factor beyond an Int cancels, so `==` still compares values" (
  a: Int,
  b: NonZero,
  seed: Int,
) {
  huge = whole(Int.max_value())
  factor = huge.mul(huge).add(whole(seed))
  expect whole(a).mul(factor).div(whole(b).mul(factor)) == ratio(a, b)
}

// Products of these often share factors, some of them beyond an Int.
type Factor = two | three | ten | large
data Product { factors: List<Factor> } where factors.size <= 5
type Sign = Int where -1 <= it <= 1

fn Product.integer(self) -> Integer {
  var product = Integer.from_int(1)
  for factor in @factors {
    product = product.mul_int([2, 3, 10, Int.max_value()][Int(factor)])
  }

  product
}

fn Fraction.is_in_lowest_terms(self) -> Bool {
  @numerator.magnitude.gcd(@denominator.magnitude).to_u64() == 1
}

test "every answer is in lowest terms, whichever parts share factors" (
  a: Product,
  b: Product,
  c: Product,
  d: Product,
  sign: Sign,
) {
  left = reduced(a.integer().mul_int(sign), b.integer())
  right = reduced(c.integer().mul_int(each(-1, 1)), d.integer())
  expect left.add(right).is_in_lowest_terms() and left.sub(right).is_in_lowest_terms()
  expect left.mul(right).is_in_lowest_terms() and left.div(right).is_in_lowest_terms()
  expect left.add(right).sub(right) == left and left.sub(left) == whole(0)
}

test "a long decimal is read and shown without losing a digit" {
  text = "-123456789012345678901234567890.000000000000000000000000000001"
  number = Fraction.parse(text) else panic("it's a decimal")
  expect number.to_fixed(30) == text
  expect Fraction.parse("{number}") == number
}

test "display rounds as it's told to" {
  expect ratio(2, 3).to_percent() == "66.7%"
  expect ratio(89_999, 100_000).to_percent(2) == "90.00%"
  expect ratio(89_999, 100_000).to_percent(2, :floor) == "89.99%"
  expect ratio(5, 2).to_fixed(0) == "3" and ratio(5, 2).to_fixed(0, :half_even) == "2"
  expect ratio(-1, 200).to_fixed(3) == "-0.005" and ratio(-1, 200).to_fixed(1) == "0.0"
}

test "display rounds once, and a half goes up" {
  half = ratio(8985, 10_000)
  expect half.to_percent() == "89.9%" and half.sub(hair()).to_percent() == "89.8%"
  expect half.to_fixed(3) == "0.899" and half.sub(hair()).to_fixed(3) == "0.898"
  expect percent(90).sub(hair()).to_percent(0, :floor) == "89%"
}

test "what's printed reads back" (a: Int, b: NonZero) {
  expect Fraction.parse("{ratio(a, b)}") == ratio(a, b)
}

test "decimals are read exactly" {
  expect Fraction.parse("0.1") == ratio(1, 10)
  expect Fraction.parse("-7.50") == ratio(-15, 2)
  expect Fraction.parse(".5") == percent(50)
}

test "a number needn't be written in its shortest form" {
  expect Fraction.parse("5.") == whole(5)
  expect Fraction.parse("007") == whole(7)
  expect Fraction.parse("-0") == whole(0)
  expect Fraction.parse("6/4") is some(number) and "{number}" == "3/2"
}

test "a plus sign, a percent sign and a comma are refused" {
  expect Fraction.parse(each("+5", "50%", "1,000")) is none
}

test "other text is refused" {
  text = each("", ".", "-", "--1", "1/0", "1/", "/2", "1/-2", "1.2.3", "1.5/2", " 1", "1e3", "½")
  expect Fraction.parse(text) is none
}
