type Denominator = Int where it > 0

test "a fraction prints in lowest terms" {
  expect "{Fraction(6, 21)}" == "2/7"
  expect "{Fraction(-6, 4)}" == "-3/2"
  expect "{Fraction(-6, 2)}" == "-3"
  expect "{Fraction(0, 9)}" == "0"
}

test "fractions compare by value" (a: Int, b: Denominator, c: Int, d: Denominator) {
  (left, right) = (i128(a) * d, i128(c) * b)
  expected = if left < right { -1 } else if left == right { 0 } else { 1 }
  expect Fraction(a, b).compare(Fraction(c, d)) == expected
  expect Fraction(a, b).sign() == a.sign()
}

test "a fraction whose parts are too large for floats still converts to one" {
  huge = Integer.from_int(10).pow(500)
  expect of(huge, huge.mul_int(4)).to_float() == 0.25
  expect of(huge, huge.mul_int(4)).compare(Fraction(1, 4)) == 0
}
