// Exact fractions of any size, in which a plan publishes its chances and temptations.
import big { Integer }
import ./exact

// A fraction isn't kept in lowest terms, since reducing a plan's fractions takes far longer than
// making the plan. That's why it has `compare`, and no `==`.
pub type Fraction { top: Integer, bottom: Integer } where bottom.sign() > 0

// Prints the exact value in lowest terms, as in "2/7", or as in "-3" if it's a whole number.
pub Fraction is Shown {
  fn text(self) -> Text {
    (numerator, denominator) = @lowest_terms()
    if denominator.to_int() == 1 { "{numerator}" } else { "{numerator}/{denominator}" }
  }
}

pub fn Fraction.new(numerator: Int, denominator: Int = 1) -> Fraction {
  require denominator > 0
  claim never panics
  claim result.is_written(numerator, denominator)

  of(Integer.from_int(numerator), Integer.from_int(denominator))
}

pub fn of(take numerator: Integer, take denominator: Integer) -> Fraction {
  require denominator.sign() > 0
  claim result.is_written((old numerator).value(), (old denominator).value())

  Fraction { top: numerator, bottom: denominator }
}

// Returns the numerator and the denominator, which is positive.
pub fn Fraction.lowest_terms(self) -> (Integer, Integer) {
  claim result.1.value() > 0
  claim result.0.value() * @denominator() == @numerator() * result.1.value()

  // The library doesn't prove its greatest common divisor, so this checks it.
  common = exact.gcd(@top, @bottom)
  (exact.quotient(@top, common), exact.quotient(@bottom, common))
}

// Returns -1, 0 or 1, as this fraction is less than, equal to or greater than the other.
pub fn Fraction.compare(self, other: Fraction) -> Int {
  claim never panics except ["deep recursion"]
  claim terminates
  claim -1 <= result <= 1
  claim (result < 0) == @is_below(other) and (result > 0) == other.is_below(self)

  // All of a plan's fractions have one denominator, and multiplying by it would take most of a
  // sort.
  if @bottom == other.bottom { return @top.compare(other.top) }
  @top.mul(other.bottom).compare(other.top.mul(@bottom))
}

// Returns -1, 0 or 1, as this fraction is negative, zero or positive.
pub fn Fraction.sign(self) -> Int {
  claim never panics
  claim terminates
  claim result == @numerator().sign()

  @top.sign()
}

// Returns the nearest float, for display. Use `sign` or `compare` to make a decision.
pub fn Fraction.to_float(self) -> F64 {
  @top.divide_to_float(@bottom) else panic("no chance or temptation is beyond an Int's range")
}

pub spec fn Fraction.numerator(self) -> Int { @top.value() }

pub spec fn Fraction.denominator(self) -> Int {
  claim result > 0

  @bottom.value()
}

pub spec fn Fraction.is_written(self, numerator: Int, denominator: Int) -> Bool {
  @numerator() == numerator and @denominator() == denominator
}

pub spec fn Fraction.is_below(self, other: Fraction) -> Bool {
  @numerator() * other.denominator() < other.numerator() * @denominator()
}
