// Checks the answers for large inputs that bench/ also times. It's a program because a test
// isn't optimized. The gate runs it, by test/large_answers.sh.
import random
import rounds { Fraction, Plan, Rate, Site, TeamPlan }
import /bench/common/bars { Bars }
import /bench/common/long
import /bench/common/numbered
import /bench/common/rankings

type Unmet { expected: Text }

Unmet is Shown {
  fn text(self) -> Text { "expected that {@expected}" }
}

fn main() {
  check_large_teams()
  check_ties(has_bars: false)
  check_ties(has_bars: true)
  check_every_ranking()
  check_most_tempted()
  for has_maximums in [false, true] {
    for agency in long.agencies(has_maximums) { check_draws(agency) }
  }
}

fn check_large_teams() {
  free = plan_for(numbered.sites(1000), 100, :no_bars)
  check(has_plain_chances(free) and is_shared_equally(free), "each has a hundredth")
  check(count_at(free, Rate { visits: 0, days: 1 }) == 512, "512 sites have no chance")

  limited = plan_for(numbered.with_limits(1000), 100, :no_bars)
  check(has_plain_chances(limited) and is_shared_equally(limited), "each has a hundredth")
  check(count_at(limited, numbered.most) == 634, "634 sites are at their maximum")
  check(count_at(limited, numbered.least) == 252, "252 sites are at their minimum")

  barred = plan_for(limited.sites, 50, :every_fiftieth)
  check(has_plain_chances(barred), "the sites have a plain staff's chances")
  check(count_at(barred, numbered.most) == 248, "248 sites are at their maximum")
  check(count_at(barred, numbered.least) == 583, "583 sites are at their minimum")
}

fn check_ties(has_bars: Bool) {
  plan = plan_for(numbered.alike(3000), 30, if has_bars { :one_each } else { :no_bars })
  check(count_at(plan, Rate { visits: 1, days: 100 }) == 3000, "every site has 1/100")
  for who, load in plan.workloads() {
    for at, chance in load.chances {
      expected = if has_bars and at < 30 {
        Fraction(Int(at != who), 2900)
      } else {
        Fraction(1, 3000)
      }

      check(chance.compare(expected) == 0, "those who may go to a site share it equally")
    }
  }
}

fn check_most_tempted() {
  ranked = rankings.most_tempted()
  worst = ranked[0].temptation
  check(worst.to_float().to_fixed(2) == "63916527.31", "the worst is about 63,916,527.31")
  check(ranked.find_where(outlook => outlook.temptation.compare(worst) != 0) == 1795, "1,795 tie")
  last = ranked.last_items(3).map(outlook => "{outlook.site} at {outlook.temptation}").join(", ")
  check(last == "573 at 49696, 2 at 44021, 1 at 20264", "sites 573, 2 and 1 are last")
}

fn check_every_ranking() {
  for (name, fractions) in take rankings.published_lists() {
    floats = rankings.ranked(fractions).map(fraction => fraction.to_float())
    check(floats.is_sorted(), "{name} are in order")
  }
}

fn check_draws(agency: long.Agency) {
  plan = TeamPlan.new(agency.sites, agency.team)
  for _ in 0..5 {
    visits = plan.draw()
    check(Set.of(visits.map(visit => visit.site)).size == 30, "everyone has a site")
    for who, visit in visits {
      check(not agency.team[who].barred_from.has(visit.site), "nobody is sent past a bar")
    }
  }
}

fn plan_for(sites: [Site], size: Size, pattern: Bars) -> TeamPlan {
  var rng = random.new(1)
  TeamPlan.new(sites, pattern.team(size, sites, edit rng))
}

fn check(holds: Bool, expected: Str) {
  if not holds { fail Unmet { expected } }
}

fn count_at(plan: TeamPlan, rate: Rate) -> Int {
  plan.outlooks().count(outlook => outlook.chance.compare(Fraction(rate.visits, rate.days)) == 0)
}

fn has_plain_chances(plan: TeamPlan) -> Bool {
  plain = Plan.new(plan.sites, plan.team.size).outlooks()
  for at, outlook in plan.outlooks() {
    if outlook.chance.compare(plain[at].chance) != 0 { return false }
  }

  true
}

// The inspectors' chances at a site add up to its own, so equal ones are equal parts of it.
fn is_shared_equally(plan: TeamPlan) -> Bool {
  loads = plan.workloads()
  for load in loads {
    for at, chance in load.chances {
      if chance.compare(loads[0].chances[at]) != 0 { return false }
    }
  }

  true
}
