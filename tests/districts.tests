// Draws many days for teams that fall into districts, and looks at them as a site that hears of
// another district's visits would.
import clock { FakeRandom }
import rounds { Plan, TeamPlan, TeamVisit }
import ./days { is_near }
import ./team {
  ann, at_most, bakery, barred, bob, chances, cy, dairy, mill, quarry, shed, workloads,
}

with Random = FakeRandom.new()

// The days are of just these kinds, each about as often as its chance.
fn expect_kinds(plan: TeamPlan, kind: fn([TeamVisit]) -> Text, expected: [(Text, F64)]) {
  var counts = Map<Text, Int>()
  for _ in 0..3000 { counts.increment(kind(plan.draw())) }
  expect counts.keys().sorted() == expected.map(((name, _)) => name).sorted()
  for (name, chance) in expected {
    expect counts.get(name) is some(n) and is_near(n, 3000, chance)
  }
}

fn sites_visited(visits: [TeamVisit]) -> Text { visits.map(visit => visit.site).join(" ") }

test "a visit to the bakery doesn't tell the dairy that it's safe" {
  // The shed's chance is 0, so it links nobody.
  sites = [at_most(bakery, 1, 2), at_most(dairy, 1, 2), shed]
  plan = TeamPlan(sites[..each(2, 3)], [barred(ann, [dairy]), barred(bob, [bakery])])
  expect chances(plan) == if plan.sites.size == 2 { "1/2 1/2" } else { "1/2 1/2 0" }
  expect_kinds(plan, sites_visited, [
    ("", 0.25),
    ("bakery", 0.25),
    ("dairy", 0.25),
    ("bakery dairy", 0.25),
  ])
}

test "one district whose chances add up to 1 makes one visit a day, as a plain staff does" {
  sites = [at_most(bakery, 1, 2), at_most(dairy, 1, 2)]
  plan = TeamPlan(sites, [ann, bob])
  expect workloads(plan) == ["Ann: 1/4 1/4", "Bob: 1/4 1/4"]
  expect_kinds(plan, sites_visited, [("bakery", 0.5), ("dairy", 0.5)])

  plain = Plan(sites, 2)
  for _ in 0..500 { expect plain.draw().size == 1 }
}

test "Cy goes out on a third of the days, whatever Ann and Bob do" {
  plan = TeamPlan(
    [at_most(mill, 3, 4), at_most(quarry, 3, 4), at_most(bakery, 1, 3)],
    [barred(ann, [bakery]), barred(bob, [bakery]), barred(cy, [mill, quarry])],
  )

  expect workloads(plan) == ["Ann: 3/8 3/8 0", "Bob: 3/8 3/8 0", "Cy: 0 0 1/3"]
  expect_kinds(
    plan,
    visits => {
      by_cy = visits.count(visit => visit.inspector == "Cy")
      "{visits.size - by_cy}+{by_cy}"
    },
    [("1+0", 1.0 / 3.0), ("2+0", 1.0 / 3.0), ("1+1", 1.0 / 6.0), ("2+1", 1.0 / 6.0)],
  )
}
