// Unrelated amounts are the hardest case, since the fractions then have the most digits.
import random
import rounds { Plan, Rate, Site }
import ./ratio { Ratio, total }

pub fn unrelated_sites(count: Int) -> List<Site> {
  var rng = random.new(1), sites = List<Site>()
  for at in 0..count {
    sites.push(Site {
      name: "{at}",
      gain: rng.below(10_000_000),
      penalty: rng.below(100_000_000),
      minimum: Rate { visits: rng.below(2), days: rng.between(30, 365) },
    })
  }

  sites
}

test "eighty sites' chances add up to exactly five inspectors" {
  plan = Plan(unrelated_sites(80), 5)
  expect total(plan.outlooks().map(outlook => Ratio.of(outlook.chance))) == Ratio(5)
  for _ in 0..100 {
    expect Set.of(plan.draw().map(visit => visit.site)).size == 5
  }
}

test "a thousand sites are deterred by the staff that's named, and not by one fewer" {
  sites = unrelated_sites(1000)
  needed = rounds.staff_to_deter(sites)
  plan = Plan(sites, needed)
  expect plan.largest_temptation() is some(largest) and largest.sign() <= 0
  expect Plan(sites, needed - 1).largest_temptation() is some(largest) and largest.sign() > 0
  expect Set.of(plan.draw().map(visit => visit.site)).size == needed
}
