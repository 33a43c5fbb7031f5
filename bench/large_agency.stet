// Plans for teams of up to 100 with thousands of sites, and fails if a plan takes ten seconds or
// has the wrong chances.
import rounds { Fraction, Inspector, Plan, Rate, Site, TeamPlan }
import ./numbered

type Unmet { expected: Text }

Unmet is Shown {
  fn text(self) -> Text { "expected that {@expected}" }
}

fn main() {
  free = timed("100 inspectors", numbered.sites(1000), numbered.team(100, 1000, (_, _) => false))
  check(has_plain_chances(free) and is_shared_equally(free), "each has a hundredth")
  check(count_at(free, Rate { visits: 0, days: 1 }) == 512, "512 sites have no chance")

  limited = timed("100 inspectors, with limits", numbered.with_limits(1000), free.team)
  check(has_plain_chances(limited) and is_shared_equally(limited), "each has a hundredth")
  check(count_at(limited, numbered.most) == 634, "634 sites are at their maximum")
  check(count_at(limited, numbered.least) == 252, "252 sites are at their minimum")

  team = numbered.team(50, 1000, (who, site) => (site - who) % 50 == 0)
  barred = timed("50 inspectors, with limits and bars", limited.sites, team)
  check(has_plain_chances(barred), "the sites have a plain staff's chances")
  check(count_at(barred, numbered.most) == 248, "248 sites are at their maximum")
  check(count_at(barred, numbered.least) == 583, "583 sites are at their minimum")

  check_ties(has_bars: false)
  check_ties(has_bars: true)
}

fn check_ties(has_bars: Bool) {
  team = numbered.team(30, 3000, (who, site) => has_bars and who == site)
  plan = timed(
    "3,000 ties, with {if has_bars { "a bar each" } else { "no bars" }}",
    numbered.alike(3000),
    team,
  )
  check(count_at(plan, Rate { visits: 1, days: 100 }) == 3000, "every site has 1/100")
  for who, load in plan.workloads() {
    for at, chance in load.chances {
      expected = if has_bars and at < 30 {
        Fraction(Int(at != who), 2900)
      } else {
        Fraction(1, 3000)
      }

      check(chance.compare(expected) == 0, "those who may go to a site share it equally")
    }
  }
}

fn timed(name: Str, sites: [Site], team: [Inspector]) -> TeamPlan {
  started = Clock.monotonic()
  plan = TeamPlan.new(sites, team)
  planning = Clock.monotonic() - started
  Console.print("{name}: a plan took {planning}")
  check(planning < 10s, "a plan takes under ten seconds")
  plan
}

fn check(holds: Bool, expected: Str) {
  if not holds { fail Unmet { expected } }
}

fn count_at(plan: TeamPlan, rate: Rate) -> Int {
  plan.outlooks().count(outlook => outlook.chance.compare(Fraction(rate.visits, rate.days)) == 0)
}

fn has_plain_chances(plan: TeamPlan) -> Bool {
  plain = Plan.new(plan.sites, plan.team.size).outlooks()
  for at, outlook in plan.outlooks() {
    if outlook.chance.compare(plain[at].chance) != 0 { return false }
  }

  true
}

// The inspectors' chances at a site add up to its own, so equal ones are equal parts of it.
fn is_shared_equally(plan: TeamPlan) -> Bool {
  loads = plan.workloads()
  for load in loads {
    for at, chance in load.chances {
      if chance.compare(loads[0].chances[at]) != 0 { return false }
    }
  }

  true
}
