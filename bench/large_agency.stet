// Plans for agencies with thousands of sites, and ranks their sites. It fails if either takes ten
// seconds, or gives the wrong answer.
import random
import rounds { Fraction, Plan, Rate, Site, TeamPlan }
import ./common/bars { Bars }
import ./common/numbered
import ./common/timing

type Unmet { expected: Text }

Unmet is Shown {
  fn text(self) -> Text { "expected that {@expected}" }
}

fn main() {
  free = timed("100 inspectors", numbered.sites(1000), 100, :no_bars)
  check(has_plain_chances(free) and is_shared_equally(free), "each has a hundredth")
  check(count_at(free, Rate { visits: 0, days: 1 }) == 512, "512 sites have no chance")

  limited = timed("100 inspectors, with limits", numbered.with_limits(1000), 100, :no_bars)
  check(has_plain_chances(limited) and is_shared_equally(limited), "each has a hundredth")
  check(count_at(limited, numbered.most) == 634, "634 sites are at their maximum")
  check(count_at(limited, numbered.least) == 252, "252 sites are at their minimum")

  barred = timed("50 inspectors, with limits and bars", limited.sites, 50, :every_fiftieth)
  check(has_plain_chances(barred), "the sites have a plain staff's chances")
  check(count_at(barred, numbered.most) == 248, "248 sites are at their maximum")
  check(count_at(barred, numbered.least) == 583, "583 sites are at their minimum")

  check_ties(has_bars: false)
  check_ties(has_bars: true)
  check_every_ranking()
  check_most_tempted()
}

fn check_ties(has_bars: Bool) {
  plan = timed(
    "3,000 ties, with {if has_bars { "a bar each" } else { "no bars" }}",
    numbered.alike(3000),
    30,
    if has_bars { :one_each } else { :no_bars },
  )
  check(count_at(plan, Rate { visits: 1, days: 100 }) == 3000, "every site has 1/100")
  for who, load in plan.workloads() {
    for at, chance in load.chances {
      expected = if has_bars and at < 30 {
        Fraction(Int(at != who), 2900)
      } else {
        Fraction(1, 3000)
      }

      check(chance.compare(expected) == 0, "those who may go to a site share it equally")
    }
  }
}

fn check_most_tempted() {
  started = Clock.monotonic()
  var ranked = Plan.new(numbered.sites(5000), 250).outlooks()
  ranked.sort_with((a, b) => a.temptation.compare(b.temptation) > 0)
  timing.check("5,000 sites, planned and ranked", started, under: 10s)

  worst = ranked[0].temptation
  check(worst.to_float().to_fixed(2) == "63916527.31", "the worst is about 63,916,527.31")
  check(ranked.find_where(outlook => outlook.temptation.compare(worst) != 0) == 1795, "1,795 tie")
  last = ranked.last_items(3).map(outlook => "{outlook.site} at {outlook.temptation}").join(", ")
  check(last == "573 at 49696, 2 at 44021, 1 at 20264", "sites 573, 2 and 1 are last")
}

// Each list of fractions that either kind of plan publishes can be ranked in time.
fn check_every_ranking() {
  sites = numbered.with_close_gains(5000)
  var rng = random.new(1)
  team = TeamPlan.new(sites, Bars.one_each.team(2, sites, edit rng))
  for (kind, outlooks) in [
    ("a team", team.outlooks()),
    ("a staff", Plan.new(sites, 250).outlooks()),
  ] {
    check_ranking("{kind}'s chances", outlooks.map(outlook => outlook.chance))
    check_ranking("{kind}'s temptations", outlooks.map(outlook => outlook.temptation))
  }

  check_ranking("the inspectors' chances", team.workloads().flat_map(load => load.chances))
}

fn check_ranking(name: Str, take fractions: List<Fraction>) {
  started = Clock.monotonic()
  fractions.sort_with((a, b) => a.compare(b) < 0)
  timing.check("{name}, ranked", started, under: 10s)
  check(fractions.map(fraction => fraction.to_float()).is_sorted(), "they're in order")
}

fn timed(name: Str, sites: [Site], size: Size, pattern: Bars) -> TeamPlan {
  var rng = random.new(1)
  team = pattern.team(size, sites, edit rng)
  started = Clock.monotonic()
  plan = TeamPlan.new(sites, team)
  timing.check(name, started, under: 10s)
  plan
}

fn check(holds: Bool, expected: Str) {
  if not holds { fail Unmet { expected } }
}

fn count_at(plan: TeamPlan, rate: Rate) -> Int {
  plan.outlooks().count(outlook => outlook.chance.compare(Fraction(rate.visits, rate.days)) == 0)
}

fn has_plain_chances(plan: TeamPlan) -> Bool {
  plain = Plan.new(plan.sites, plan.team.size).outlooks()
  for at, outlook in plan.outlooks() {
    if outlook.chance.compare(plain[at].chance) != 0 { return false }
  }

  true
}

// The inspectors' chances at a site add up to its own, so equal ones are equal parts of it.
fn is_shared_equally(plan: TeamPlan) -> Bool {
  loads = plan.workloads()
  for load in loads {
    for at, chance in load.chances {
      if chance.compare(loads[0].chances[at]) != 0 { return false }
    }
  }

  true
}
