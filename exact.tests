test "a division that isn't exact has no result" {
  minus_six = Integer.from_int(-6)
  expect checked_divide(minus_six, Integer.from_int(3)) == Integer.from_int(-2)
  expect checked_divide(minus_six, Integer.from_int(each(0, 4))) is none
}

test "a common multiple is the least one, and leaves out zeros" {
  expect common_multiple([]).to_int() == 1
  expect common_multiple([4, 0, 6, 4, 10]).to_int() == 60
}

test "a common multiple agrees with the library's greatest common divisor" (numbers: List<u64>) {
  var expected = Integer.from_int(1)
  for number in numbers.filter(number => number > 0) {
    next = Nat.from_u64(number).to_integer()
    expected = expected.mul(checked_divide(next, gcd(expected, next)) else panic("it's a divisor"))
  }

  expect common_multiple(numbers) == expected
}
