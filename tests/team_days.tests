// Draws many days for a team, and looks at them as a site that's trying to learn the rota would.
import clock { FakeRandom }
import rounds { Inspector, Site, TeamPlan, TeamVisit }
import ./helpers/draws { count_pairs, expect_chance, expect_lawful, is_near }
import ./helpers/examples {
  ann, at_least, at_most, bakery, barred, bob, cy, dairy, mill, quarry, shed, tannery, twenty_sites,
}
import ./helpers/generated { crowded_agency, unrelated_sites }

with Random = FakeRandom.new()

fn expect_published_chances(plan: TeamPlan, count: Int) {
  days = List.filled_by(count, _ => plan.draw())
  for visits in days { expect_lawful(plan, visits) }
  for at, outlook in plan.outlooks() {
    visited = days.map(visits => visits.any(visit => visit.site == outlook.site))
    expect_chance(visited, outlook.chance.to_float())
    for load in plan.workloads() {
      visit = TeamVisit { inspector: load.inspector, site: outlook.site }
      expect_chance(days.map(visits => visits.has(visit)), load.chances[at].to_float())
    }
  }
}

test "each inspector goes to each site as often as published, whatever happened yesterday" {
  set_time_limit(120s)

  for plan in [
    TeamPlan([mill, quarry, tannery], [ann, barred(bob, [mill])]),
    TeamPlan([mill, quarry, dairy, bakery], [ann, barred(bob, [mill, quarry])]),
    TeamPlan([mill, quarry, tannery, bakery], [ann, bob, barred(cy, [mill])]),
    TeamPlan(
      [mill, quarry, dairy, at_least(shed, 1, 4)],
      [barred(ann, [mill]), barred(bob, [mill, dairy])],
    ),
    TeamPlan([mill, at_least(shed, 1, 3)], [ann, barred(bob, [shed]), cy]),
  ] {
    expect_published_chances(plan, 4000)
  }
}

test "the chances hold for sites with unrelated amounts" {
  sites = unrelated_sites(8)
  team = [barred(ann, sites[..3]), barred(bob, sites[2..6]), cy]
  expect_published_chances(TeamPlan(sites, team), 4000)
}

test "the chances hold when maximums leave an inspector idle" {
  sites = [mill, quarry, at_most(dairy, 1, 5), at_most(bakery, 1, 2)]
  plan = TeamPlan(sites, [ann, barred(bob, [mill, quarry])])
  expect_published_chances(plan, 4000)
  expect_chance(List.filled_by(4000, _ => plan.draw().all(visit => visit.inspector != "Bob")), 0.3)
}

test "the chances hold for districts whose inspectors and sites are listed in among each other's" {
  sites = [at_most(mill, 3, 4), shed, at_most(bakery, 1, 3), at_most(quarry, 3, 4)]
  team = [
    barred(ann, [bakery]),
    barred(Inspector { name: "Di" }, sites),
    barred(cy, [mill, quarry]),
    barred(bob, [bakery]),
  ]

  expect_published_chances(TeamPlan(sites, team), 4000)
}

test "a team whose time is all taken works every day" {
  plan = TeamPlan([mill, quarry, tannery, bakery], [ann, bob, barred(cy, [mill])])
  for _ in 0..500 {
    expect plan.draw().map(visit => visit.inspector) == ["Ann", "Bob", "Cy"]
  }
}

test "with no team or no sites, no day has a visit" {
  for plan in [TeamPlan([mill, quarry, dairy, shed], []), TeamPlan([], [ann]), TeamPlan([], [])] {
    for _ in 0..100 { expect plan.draw().is_empty() }
  }
}

test "days keep to the bars, where bars, minimums and maximums interact" {
  has_maximums = each(false, true)
  for seed in 0..200 {
    (sites, team) = crowded_agency(seed, has_maximums)
    plan = TeamPlan(sites, team) catch :unmet_minimums(_) { continue }
    for _ in 0..10 { expect_lawful(plan, plan.draw()) }
  }
}

test "a team's days don't come from a short list" {
  set_time_limit(120s)

  plan = twenty_sites()
  var days = Set<List<TeamVisit>>(), pairs = Map<(Text, Text), Int>()
  for _ in 0..2000 {
    visits = plan.draw()
    expect_lawful(plan, visits)
    days.add(visits)
    count_pairs(visits.map(visit => visit.site), edit pairs)
  }

  expect pairs.size == 20 * 19 / 2
  expect days.size >= 1900
}

// If a draw took the sites in a fixed order, every published chance would hold, but the pairs would
// range from 18% to 21% of days. It takes this many days to tell those from a fifth.
test "a team visits each pair of six sites that are alike on a fifth of the days" {
  set_time_limit(120s)

  days = 20_000
  sites = List.filled_by(6, at => Site { name: "{at}", gain: 1, penalty: 1 })
  plan = TeamPlan(sites, [ann, bob, cy])
  var pairs = Map<(Text, Text), Int>()
  for _ in 0..days {
    count_pairs(plan.draw().map(visit => visit.site), edit pairs)
  }

  expect pairs.size == 15
  expect pairs.all((_, count) => is_near(count, days, 1.0 / 5.0))
}
