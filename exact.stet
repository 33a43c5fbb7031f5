// The arithmetic on big integers that the rest of the package shares.
import big { Integer, Nat }

// Divides by a number that the caller proves to be a factor, so that nothing is ever rounded away.
pub fn divide(multiple: Integer, factor: Integer) -> Integer {
  proved require is_multiple(multiple.value(), factor.value())
  claim never panics except ["deep recursion"]
  claim factor.value() != 0 and result.value() * factor.value() == multiple.value()

  checked_divide(multiple, factor) else panic("a factor leaves no remainder")
}

// The same, for a factor that isn't proved to be one. It might be a greatest common divisor, or a
// count that the caller has scaled its numbers for.
pub fn quotient(multiple: Integer, factor: Integer) -> Integer {
  claim factor.value() != 0 and result.value() * factor.value() == multiple.value()

  checked_divide(multiple, factor) else panic("the caller divides by a factor")
}

// Returns none if the divisor is zero, or would leave a remainder.
pub fn checked_divide(number: Integer, divisor: Integer) -> Integer? {
  claim if is_multiple(number.value(), divisor.value()) { result is not none }
  claim if result is some(answer) {
    divisor.value() != 0 and answer.value() * divisor.value() == number.value()
  }

  division = try number.div_rem_floor(divisor)
  if not division.remainder.is_zero() { return none }
  division.quotient
}

pub fn sum(numbers: [Integer]) -> Integer {
  claim result.value() == numbers.sum(number => number.value())

  var total = Integer.from_int(0)
  for number in numbers { total = total.add(number) }
  total
}

pub fn lesser(a: Integer, b: Integer) -> read Integer {
  if a.compare(b) <= 0 { a } else { b }
}

pub fn gcd(a: Integer, b: Integer) -> Integer { a.magnitude.gcd(b.magnitude).to_integer() }

// The greatest number that divides `first`, which is positive, and all of the rest.
pub fn common_divisor(first: Integer, rest: [Integer]) -> Integer {
  var common = copy first
  for number in rest { common = gcd(common, number) }
  common
}

// The least that two positive numbers can be multiplied by to make them equal.
pub fn factors_to_match(a: Integer, b: Integer) -> (Integer, Integer) {
  common = gcd(a, b)
  (quotient(b, common), quotient(a, common))
}

// Returns the least common multiple of the numbers that aren't zero.
pub fn common_multiple(numbers: [u64]) -> Integer {
  claim never panics except ["deep recursion"]
  claim result.value() > 0
  claim every number in numbers { number == 0 or is_multiple(result.value(), number) }

  var multiple = Nat.from_u64(1)
  for number in numbers {
    if number > 1 {
      multiple = multiple.mul(Nat.from_u64(missing_factor(multiple, number)))
    }
  }

  multiple.to_integer()
}

// What it takes to make `product` a multiple of `number`.
pub fn missing_factor(product: Nat, number: u64) -> u64 {
  require number > 0
  claim result > 0 and is_multiple(product.value() * result, number)

  division = product.div_rem(Nat.from_u64(number)) else panic("the number isn't zero")
  remainder = division.remainder.to_u64() else panic("a remainder is below its divisor")
  number / common_factor(number, remainder)
}

// Euclid's algorithm. The library has it too, but doesn't prove that its result divides both.
fn common_factor(a: u64, b: u64) -> u64 {
  require a > 0
  claim is_multiple(a, result) and is_multiple(b, result)

  var kept = a, rest = b
  while rest > 0 {
    invariant every factor: u64 {
      if is_multiple(kept, factor) and is_multiple(rest, factor) {
        is_multiple(a, factor) and is_multiple(b, factor)
      }
    }

    (kept, rest) = (rest, kept % rest)
  }

  kept
}

pub spec fn is_multiple(number: Int, factor: Int) -> Bool { factor > 0 and number % factor == 0 }
