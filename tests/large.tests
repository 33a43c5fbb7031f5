// Unrelated amounts are the hardest case, since the fractions then have the most digits.
import big { Integer }
import rounds { Fraction, Plan, Site }
import ./helpers/generated { unrelated_sites }
import ./helpers/ratio { Ratio, total }

test "eighty sites' chances add up to exactly five inspectors" {
  plan = Plan(unrelated_sites(80), 5)
  expect total(plan.outlooks().map(outlook => Ratio.of(outlook.chance))) == Ratio(5)
  for _ in 0..100 {
    expect Set.of(plan.draw().map(visit => visit.site)).size == 5
  }
}

fn read_back(fraction: Fraction) -> Ratio {
  text = "{fraction}"
  (top, bottom) = text.cut('/')
  Ratio {
    top: Integer.parse_decimal(top) else panic("a numerator is a number"),
    bottom: Integer.parse_decimal(bottom else "1") else panic("a denominator is a number"),
  }
}

// People see the text or the float, which no proof covers.
test "eighty sites' fractions print exactly, and their floats are close" {
  sites = unrelated_sites(80)
  outlooks = Plan(sites, 5).outlooks()
  expect outlooks.any(outlook => "{outlook.chance}".size > 100)
  expect total(outlooks.map(outlook => read_back(outlook.chance))) == Ratio(5)
  expect (outlooks.sum(outlook => outlook.chance.to_float()) - 5.0).abs() < 1e-12

  for at, outlook in outlooks {
    Site { gain, penalty, .. } = sites[at]
    lost = read_back(outlook.chance).mul(Ratio(gain + penalty))
    expect read_back(outlook.temptation) == Ratio(gain).sub(lost)

    expected = F64(gain) - outlook.chance.to_float() * F64(gain + penalty)
    expect (outlook.temptation.to_float() - expected).abs() < 1e-6
  }
}

test "a thousand sites are deterred by the staff that's named, and not by one fewer" {
  sites = unrelated_sites(1000)
  needed = rounds.staff_to_deter(sites)
  plan = Plan(sites, needed)
  expect plan.largest_temptation() is some(largest) and largest.sign() <= 0
  expect Plan(sites, needed - 1).largest_temptation() is some(largest) and largest.sign() > 0
  expect Set.of(plan.draw().map(visit => visit.site)).size == needed
}
