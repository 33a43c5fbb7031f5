// Draws many days, and looks at them as a site that's trying to learn the rota would.
import clock { FakeRandom }
import rounds { Plan, Rate, Site, Visit }
import ./helpers/draws { count_pairs, expect_chance, is_near }
import ./helpers/examples { at_least, at_most, bakery, dairy, mill, quarry, shed, tannery }
import ./helpers/generated { unrelated_sites }
import ./helpers/published { chances }

with Random = FakeRandom.new()

fn is_visited(visits: [Visit], name: Str) -> Bool { visits.any(visit => visit.site == name) }

fn expect_published_chances(plan: Plan) {
  days = List.filled_by(4000, _ => plan.draw())
  for outlook in plan.outlooks() {
    visited = days.map(visits => is_visited(visits, outlook.site))
    expect_chance(visited, outlook.chance.to_float())
  }
}

test "each site is visited as often as published, whether or not it was visited yesterday" {
  sites: List<Site> = [
    Site { name: "mill", gain: 9_000_019, penalty: 1_000_003 },
    Site { name: "quarry", gain: 6_000_011, penalty: 8_000_009 },
    Site { name: "tannery", gain: 5_000_011, penalty: 9_000_041 },
    at_least(dairy, 1, 7),
    Site { name: "bakery", gain: 10, penalty: 90 },
    Site { name: "reactor", gain: 1, penalty: 1, minimum: Rate { visits: 1, days: 1 } },
  ]

  expect_published_chances(Plan(sites, 2))
}

test "each of eighty sites with unrelated amounts is visited as often as published" {
  expect_published_chances(Plan(unrelated_sites(80), 5))
}

test "a visit to one site doesn't give away the other inspector's" {
  plan = Plan(["a", "b", "c", "d"].map(name => Site { name, gain: 1, penalty: 1 }), 2)
  var pairs = Map<Text, Int>()
  for _ in 0..2400 {
    pairs.increment(plan.draw().map(visit => visit.site).join(""))
  }

  expect pairs.size == 12
  expect pairs.all((_, count) => is_near(count, 2400, 1.0 / 12.0))
}

test "among eighty sites that are alike, no pair or inspector can be learned" {
  set_time_limit(120s)

  days = 16_000
  plan = Plan(List.filled_by(80, at => Site { name: "{at}", gain: 1, penalty: 1 }), 5)
  var pairs = Map<(Text, Text), Int>(), assignments = Map<(Int, Text), Int>()
  for _ in 0..days {
    visits = plan.draw()
    for visit in visits { assignments.increment((visit.inspector, visit.site)) }
    count_pairs(visits.map(visit => visit.site), edit pairs)
  }

  expect assignments.size == 5 * 80
  expect assignments.all((_, count) => is_near(count, days, 1.0 / 80.0))

  // Of 3,160 fair counts, one would often be four deviations out.
  expect pairs.size == 80 * 79 / 2
  expect pairs.all((_, count) => is_near(count, days, 5.0 / 80.0 * 4.0 / 79.0, deviations: 5.0))
}

fn expect_equal_turns(plan: Plan, days: Int) {
  var turns = Map<(Int, Text), Int>()
  for _ in 0..days {
    for visit in plan.draw() { turns.increment((visit.inspector, visit.site)) }
  }

  for outlook in plan.outlooks() {
    chance = outlook.chance.to_float() / F64(plan.inspectors)
    for inspector in 0..plan.inspectors {
      expect is_near(turns.get((inspector, outlook.site)) else 0, days, chance)
    }
  }
}

test "inspectors take equal turns at a site that's visited every day, and at all the others" {
  set_time_limit(120s)

  staff = each(3, 5)
  var sites = List.filled_by(79, at => Site { name: "{at}", gain: 1, penalty: 1 })
  sites.push(Site { name: "reactor", gain: 1, penalty: 1, minimum: Rate { visits: 1, days: 1 } })
  plan = Plan(sites, staff)
  expect chances(plan) == "{staff - 1}/79 ".repeat(79) + "1"
  expect_equal_turns(plan, 6000)
}

test "inspectors take equal turns at a site that's visited on most days" {
  plan = Plan([mill, quarry, tannery], 2)
  expect chances(plan) == "13/15 17/30 17/30"
  expect_equal_turns(plan, 12_000)
}

test "inspectors take equal turns at a site that's held to its maximum" {
  plan = Plan([mill, quarry, at_most(bakery, 1, 3)], 3)
  expect chances(plan) == "1 1 1/3"
  expect Set.of(List.filled_by(1000, _ => plan.draw().size)) == Set.of([2, 3])
  expect_published_chances(plan)
  expect_equal_turns(plan, 12_000)
}

// README.md warns of this, since a visit to one dairy shows that the other is safe.
test "with three quarries and a staff of two, two dairies are never visited on the same day" {
  quarries = List.filled_by(3, at => Site { ..quarry, name: "quarry {at}" })
  dairies = List.filled_by(2, at => Site { ..dairy, name: "dairy {at}" })
  plan = Plan(quarries + dairies, 2)
  expect chances(plan) == "3/5 3/5 3/5 1/10 1/10"
  for _ in 0..4000 {
    visits = plan.draw()
    expect visits.size == 2 and not dairies.all(site => is_visited(visits, site.name))
  }
}

fn described(visits: [Visit]) -> Text {
  visits.map(visit => "{visit.inspector} {visit.site}").join(", ")
}

// The six ways to send two of three inspectors to the mill and one other site.
fn days_with_mill_and(other: Str) -> List<Text> {
  [(0, 1), (0, 2), (1, 2)].flat_map(((low, high)) => {
    ["{low} mill, {high} {other}", "{low} {other}, {high} mill"]
  })
}

test "each way to send two of three inspectors is equally likely, whichever came up yesterday" {
  plan = Plan([mill, quarry], 3)
  days = List.filled_by(12_000, _ => described(plan.draw()))
  ways = days_with_mill_and("quarry")
  expect Set.of(days) == Set.of(ways)

  var runs = Map<(Text, Text), Int>()
  for day in 1..days.size { runs.increment((days[day - 1], days[day])) }
  for yesterday in ways {
    count = days[..days.size - 1].count(day => day == yesterday)
    expect is_near(count, days.size - 1, 1.0 / 6.0)
    for today in ways {
      expect is_near(runs.get((yesterday, today)) else 0, count, 1.0 / 6.0)
    }
  }
}

test "inspectors are idle equally often when the number of visits varies" {
  plan = Plan([mill, at_least(shed, 1, 2)], 3)
  expect chances(plan) == "1 1/2"

  days = 12_000
  var times = Map<Text, Int>(), worked = List.filled(3, 0)
  for _ in 0..days {
    visits = plan.draw()
    times.increment(described(visits))
    for visit in visits { worked[visit.inspector] += 1 }
  }

  expect times.size == 3 + 6
  for day in ["0 mill", "1 mill", "2 mill"] {
    expect is_near(times.get(day) else 0, days, 1.0 / 6.0)
  }

  for day in days_with_mill_and("shed") { expect is_near(times.get(day) else 0, days, 1.0 / 12.0) }
  expect worked.all(count => is_near(count, days, 0.5))
}

test "visits are spread over the whole of the largest staff" {
  (staff, days) = (Int.max_value(), 4000)
  plan = Plan([mill, quarry], staff)
  var upper = 0
  for _ in 0..days {
    visits = plan.draw()
    expect visits.map(visit => visit.site).sorted() == ["mill", "quarry"]
    expect 0 <= visits[0].inspector < visits[1].inspector < staff
    upper += visits.count(visit => visit.site == "mill" and visit.inspector > staff / 2)
  }

  expect is_near(upper, days, 0.5)
}

test "with no inspectors or no sites, no day has a visit" {
  for plan in [Plan([mill, quarry], 0), Plan([], 5)] {
    for _ in 0..100 { expect plan.draw().is_empty() }
  }
}
