type Denominator = Int where it > 0
type Factors = List<Denominator> where it.size <= 40

test "a fraction prints in lowest terms" {
  expect "{Fraction(6, 21)}" == "2/7"
  expect "{Fraction(-6, 4)}" == "-3/2"
  expect "{Fraction(-6, 2)}" == "-3"
  expect "{Fraction(0, 9)}" == "0"
}

// The other tests reduce their fractions with the library's greatest common divisor, as the code
// does, so they'd share its mistakes.
fn slow_gcd(a: Integer, b: Integer) -> Integer {
  var kept = a.abs(), rest = b.abs()
  while kept.div_rem_floor(rest) is some(division) {
    kept = rest
    rest = division.remainder
  }

  kept
}

fn product(factors: [Denominator]) -> Integer {
  var total = Integer.from_int(1)
  for factor in factors { total = total.mul_int(factor) }
  total
}

test "lowest terms share no factor" (top: Factors, bottom: Factors, common: Factors) {
  numerator = product(top).mul(product(common)).mul_int(each(-1, 0, 1))
  reduced = of(numerator, product(bottom).mul(product(common))).lowest_terms()
  expect slow_gcd(reduced.0, reduced.1).to_int() == 1
}

test "fractions compare by value" (a: Int, b: Denominator, c: Int, d: Denominator) {
  (left, right) = (i128(a) * d, i128(c) * b)
  expected = if left < right { -1 } else if left == right { 0 } else { 1 }
  expect Fraction(a, b).compare(Fraction(c, d)) == expected
  expect Fraction(a, b).sign() == a.sign()
}

test "fractions with one denominator compare exactly, where floats would tie" {
  huge = Integer.from_int(10).pow(500)
  (top, difference) = (huge.mul_int(each(-1, 1)), each(-1, 0, 1))
  expect of(top.add_int(difference), huge).compare(of(top, huge)) == difference
}

test "a fraction whose parts are too large for floats still converts to one" {
  huge = Integer.from_int(10).pow(500)
  expect of(huge, huge.mul_int(4)).to_float() == 0.25
  expect of(huge, huge.mul_int(4)).compare(Fraction(1, 4)) == 0
}
