// The arithmetic on big integers that the rest of the package shares.
import big { Integer }

// Divides by a number that the caller knows to be a factor, so that nothing is ever rounded away.
pub fn divide(multiple: Integer, factor: Integer) -> Integer {
  claim factor.value() != 0 and result.value() * factor.value() == multiple.value()

  division = multiple.div_rem_floor(factor) else panic("a factor is never zero")
  if not division.remainder.is_zero() { panic("a factor leaves no remainder") }
  division.quotient
}

pub fn gcd(a: Integer, b: Integer) -> Integer { a.magnitude.gcd(b.magnitude).to_integer() }

// Returns the least common multiple of the numbers that aren't zero.
pub fn common_multiple(numbers: [Integer]) -> Integer {
  claim if every number in numbers { number.value() >= 0 } { result.value() > 0 }

  var multiple = Integer.from_int(1)
  for number in numbers {
    if not number.is_zero() {
      multiple = multiple.mul(divide(number, gcd(multiple, number)))
    }
  }

  multiple
}
