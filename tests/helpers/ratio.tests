// Plain fractions for the tests' own arithmetic. They're always in lowest terms, so `==` works.
import big { Integer }
import rounds { Fraction }

pub data Ratio { top: Integer, bottom: Integer }

pub fn Ratio.new(top: Int, bottom: Int = 1) -> Ratio {
  reduced(Integer.from_int(top), Integer.from_int(bottom))
}

pub fn Ratio.of(fraction: Fraction) -> Ratio {
  (top, bottom) = fraction.lowest_terms()
  Ratio { top, bottom }
}

fn reduced(top: Integer, bottom: Integer) -> Ratio {
  common = top.magnitude.gcd(bottom.magnitude).to_integer().mul_int(bottom.sign())
  Ratio {
    top: top.div_rounded(common, :down) else panic("divided by zero"),
    bottom: bottom.div_rounded(common, :down) else panic("divided by zero"),
  }
}

pub fn Ratio.add(self, other: Ratio) -> Ratio {
  reduced(@top.mul(other.bottom).add(other.top.mul(@bottom)), @bottom.mul(other.bottom))
}

pub fn Ratio.sub(self, other: Ratio) -> Ratio { @add(other.mul(Ratio(-1))) }

pub fn Ratio.mul(self, other: Ratio) -> Ratio {
  reduced(@top.mul(other.top), @bottom.mul(other.bottom))
}

pub fn Ratio.div(self, other: Ratio) -> Ratio {
  reduced(@top.mul(other.bottom), @bottom.mul(other.top))
}

pub fn Ratio.is_below(self, other: Ratio) -> Bool { @sub(other).top.sign() < 0 }

pub fn Ratio.lesser(self, other: Ratio) -> Ratio {
  if @is_below(other) { self } else { other }
}

pub fn total(ratios: [Ratio]) -> Ratio {
  var sum = Ratio(0)
  for ratio in ratios { sum = sum.add(ratio) }
  sum
}
