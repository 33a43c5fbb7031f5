import ./tests/helpers/numbers { integers }

test "a division that isn't exact has no result" {
  minus_six = Integer.from_int(-6)
  expect checked_divide(minus_six, Integer.from_int(3)) == Integer.from_int(-2)
  expect checked_divide(minus_six, Integer.from_int(each(0, 4))) is none
}

test "a common multiple is the least one, and leaves out zeros" {
  expect common_multiple([]).to_int() == 1
  expect common_multiple([4, 0, 6, 4, 10]).to_int() == 60
}

test "a common multiple agrees with the library's greatest common divisor" (numbers: List<u64>) {
  var expected = Integer.from_int(1)
  for number in numbers.filter(number => number > 0) {
    next = Nat.from_u64(number).to_integer()
    expected = expected.mul(checked_divide(next, gcd(expected, next)) else panic("it's a divisor"))
  }

  expect common_multiple(numbers) == expected
}

test "a common divisor is the greatest one, and zeros don't bear on it" {
  expect common_divisor(Integer.from_int(60), integers([0, 24, 90])).to_int() == 6
  expect common_divisor(Integer.from_int(60), integers([0, 0][..each(0, 2)])).to_int() == 60
}

test "two numbers are matched at their least common multiple" {
  (first, second) = factors_to_match(Integer.from_int(4), Integer.from_int(6))
  expect [first, second].map(factor => factor.to_int()) == [3, 2]
}
