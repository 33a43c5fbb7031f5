// Checks on the days that a plan draws.
import rounds { TeamPlan, TeamVisit }

// Allows so many standard deviations, which is none at all for a chance of 0 or 1.
pub fn is_near(hits: Int, days: Int, chance: F64, deviations: F64 = 4.0) -> Bool {
  expected = F64(days) * chance
  (F64(hits) - expected).abs() <= deviations * (expected * (1.0 - chance)).sqrt()
}

// The chance is the same whether or not it happened yesterday.
pub fn expect_chance(happened: [Bool], chance: F64) {
  for yesterday in [false, true] {
    var hits = 0, count = 0
    for day in 1..happened.size {
      if happened[day - 1] != yesterday { continue }
      count += 1
      if happened[day] { hits += 1 }
    }

    expect is_near(hits, count, chance)
  }
}

// The visits are in the team's order, repeat no inspector or site, and keep to the bars.
pub fn expect_lawful(plan: TeamPlan, visits: [TeamVisit]) {
  working = plan.team.filter(inspector => visits.any(visit => visit.inspector == inspector.name))
  expect visits.map(visit => visit.inspector) == working.map(inspector => inspector.name)
  expect Set.of(visits.map(visit => visit.site)).size == visits.size
  for at, visit in visits { expect not working[at].barred_from.has(visit.site) }
}

// Counts a day toward each pair of the sites that were visited on it.
pub fn count_pairs(visited: [Text], edit pairs: Map<(Text, Text), Int>) {
  for site in visited {
    for other in visited {
      if site < other { pairs.increment((site, other)) }
    }
  }
}
