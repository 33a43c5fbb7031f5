// Turns the tests' small numbers into big integers, and back.
import big { Integer }

pub fn integers(numbers: [Int]) -> List<Integer> { numbers.map(number => Integer.from_int(number)) }

pub fn small(number: Integer) -> Int { number.to_int() else panic("the numbers are small") }
