// Draws many days for teams that fall into districts, and looks at them as a site that hears of
// another district's visits would.
import clock { FakeRandom }
import random
import rounds { Inspector, Plan, Site, TeamPlan, TeamVisit }
import ./helpers/draws { expect_lawful, is_near }
import ./helpers/examples { ann, at_most, bakery, barred, bob, cy, dairy, mill, quarry, shed }
import ./helpers/published { chances, inspectors_chances, workloads }
import ./helpers/ratio { Ratio, total }

with Random = FakeRandom.new()

// The days are of just these kinds, each about as often as its chance.
fn expect_kinds(plan: TeamPlan, kind: fn([TeamVisit]) -> Text, expected: [(Text, F64)]) {
  var counts = Map<Text, Int>()
  for _ in 0..3000 { counts.increment(kind(plan.draw())) }
  expect counts.keys().sorted() == expected.map(((name, _)) => name).sorted()
  for (name, chance) in expected {
    expect counts.get(name) is some(n) and is_near(n, 3000, chance)
  }
}

fn sites_visited(visits: [TeamVisit]) -> Text { visits.map(visit => visit.site).join(" ") }

test "a visit to the bakery doesn't tell the dairy that it's safe" {
  // The shed's chance is 0, so it links nobody.
  sites = [at_most(bakery, 1, 2), at_most(dairy, 1, 2), shed]
  plan = TeamPlan(sites[..each(2, 3)], [barred(ann, [dairy]), barred(bob, [bakery])])
  expect chances(plan) == if plan.sites.size == 2 { "1/2 1/2" } else { "1/2 1/2 0" }
  expect_kinds(plan, sites_visited, [
    ("", 0.25),
    ("bakery", 0.25),
    ("dairy", 0.25),
    ("bakery dairy", 0.25),
  ])
}

test "one district whose chances add up to 1 makes one visit a day, as a plain staff does" {
  sites = [at_most(bakery, 1, 2), at_most(dairy, 1, 2)]
  plan = TeamPlan(sites, [ann, bob])
  expect workloads(plan) == ["Ann: 1/4 1/4", "Bob: 1/4 1/4"]
  expect_kinds(plan, sites_visited, [("bakery", 0.5), ("dairy", 0.5)])

  plain = Plan(sites, 2)
  for _ in 0..500 { expect plain.draw().size == 1 }
}

test "Cy goes out on a third of the days, whatever Ann and Bob do" {
  plan = TeamPlan(
    [at_most(mill, 3, 4), at_most(quarry, 3, 4), at_most(bakery, 1, 3)],
    [barred(ann, [bakery]), barred(bob, [bakery]), barred(cy, [mill, quarry])],
  )

  expect workloads(plan) == ["Ann: 3/8 3/8 0", "Bob: 3/8 3/8 0", "Cy: 0 0 1/3"]
  expect_kinds(
    plan,
    visits => {
      by_cy = visits.count(visit => visit.inspector == "Cy")
      "{visits.size - by_cy}+{by_cy}"
    },
    [("1+0", 1.0 / 3.0), ("2+0", 1.0 / 3.0), ("1+1", 1.0 / 6.0), ("2+1", 1.0 / 6.0)],
  )
}

fn who_went_where(visits: [TeamVisit]) -> Text {
  visits.map(visit => "{visit.inspector} {visit.site}").join(", ")
}

test "an inspector who has a chance at both sites links two others into one district" {
  sites = [at_most(bakery, 1, 2), at_most(dairy, 1, 2)]
  plan = TeamPlan(sites, [barred(ann, [dairy]), bob, barred(cy, [bakery])])
  expect workloads(plan) == ["Ann: 1/4 0", "Bob: 1/4 1/4", "Cy: 0 1/4"]
  expect_kinds(plan, who_went_where, [
    ("Ann bakery", 0.25),
    ("Bob bakery", 0.25),
    ("Bob dairy", 0.25),
    ("Cy dairy", 0.25),
  ])
}

test "an inspector who may visit another's sites, but has no chance there, is a district apart" {
  sites = [mill, quarry, at_most(dairy, 1, 5), at_most(bakery, 1, 2)]
  plan = TeamPlan(sites, [ann, barred(bob, [mill, quarry])])
  expect workloads(plan) == ["Ann: 13/20 7/20 0 0", "Bob: 0 0 1/5 1/2"]
  expect_kinds(plan, who_went_where, [
    ("Ann mill, Bob dairy", 13.0 / 100.0),
    ("Ann mill, Bob bakery", 13.0 / 40.0),
    ("Ann mill", 39.0 / 200.0),
    ("Ann quarry, Bob dairy", 7.0 / 100.0),
    ("Ann quarry, Bob bakery", 7.0 / 40.0),
    ("Ann quarry", 21.0 / 200.0),
  ])
}

// Each inspector may visit few sites, so there are often several districts, some of them chains.
// Maximums leave time idle. Anyone may visit a site with nothing at stake, but its chance is 0.
fn scattered_team(seed: Int) -> TeamPlan {
  var rng = random.new(u64(seed))
  sites = List.filled_by(rng.between(4, 9), at => {
    site = Site { name: "{at}", gain: rng.below(4), penalty: rng.below(3) }
    at_most(site, rng.between(1, 4), rng.between(4, 7))
  })

  team = List.filled_by(rng.between(3, 7), who => {
    usual = [rng.below(sites.size), rng.below(sites.size)].map(at => sites[at].name)
    barred(
      Inspector { name: "{who}" },
      sites.filter(site => site.gain + site.penalty > 0 and not usual.has(site.name)),
    )
  })

  TeamPlan(sites, team)
}

// Follows chains of colleagues from each inspector, by the published chances alone.
fn model_districts(plan: TeamPlan) -> List<List<Int>> {
  rows = inspectors_chances(plan)
  sites = List.filled_by(plan.sites.size, at => at)
  var districts = List<List<Int>>()
  for first in 0..rows.size {
    if districts.any(district => district.has(first)) { continue }
    var members: List<Int> = [first], next = 0
    while members.get(next) is some(who) {
      next += 1
      for other, row in rows {
        if sites.any(at => rows[who][at] != Ratio(0) and row[at] != Ratio(0)) {
          members.push_unique(other)
        }
      }
    }

    districts.push(members)
  }

  districts
}

// Knowing any one thing about a day elsewhere leaves each thing here as likely as it was.
fn expect_independent(here: [Text], elsewhere: [Text]) {
  var ours = Map<Text, Int>(), theirs = Map<Text, Int>(), both = Map<(Text, Text), Int>()
  for day, seen in here {
    ours.increment(seen)
    theirs.increment(elsewhere[day])
    both.increment((seen, elsewhere[day]))
  }

  for seen, count in ours {
    for heard, days in theirs {
      // Rarer pairs are too far from a bell curve to judge.
      if count * days < 10 * here.size { continue }
      hits = both.get((seen, heard)) else 0
      expect is_near(hits, days, F64(count) / F64(here.size), deviations: 5.0)
    }
  }
}

// A site might hear how many visits there were, which sites had them, or who went where.
type Detail = number | sites | everything

fn heard(visits: [TeamVisit], detail: Detail) -> Text {
  match detail {
    :number => "{visits.size}"
    :sites => visits.map(visit => visit.site).sorted().join(" ")
    :everything => "{visits}"
  }
}

test "each district's day is independent of the rest, and has its chances' sum of visits, rounded" {
  set_time_limit(120s)

  var divided = 0
  for seed in 0..40 {
    plan = scattered_team(seed)
    days = List.filled_by(1000, _ => plan.draw())
    for visits in days { expect_lawful(plan, visits) }

    rows = inspectors_chances(plan)
    districts = model_districts(plan)
    if districts.size > 1 { divided += 1 }
    for members in districts {
      names = members.map(who => plan.team[who].name)
      here = days.map(visits => visits.filter(visit => names.has(visit.inspector)))
      elsewhere = days.map(visits => visits.filter(visit => not names.has(visit.inspector)))
      for detail in Detail.all {
        expect_independent(
          here.map(visits => heard(visits, detail)),
          elsewhere.map(visits => heard(visits, detail)),
        )
      }

      sum = total(members.flat_map(who => rows[who]))
      for count in Set.of(here.map(visits => visits.size)) {
        expect Ratio(count - 1).is_below(sum) and sum.is_below(Ratio(count + 1))
      }
    }
  }

  expect 20 <= divided < 40
}
