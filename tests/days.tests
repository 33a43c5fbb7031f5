// Draws many days, and looks at them as a site that's trying to learn the rota would.
import clock { FakeRandom }
import rounds { Plan, Rate, Site, Visit }
import ./large { unrelated_sites }

with Random = FakeRandom.new()

fn is_visited(visits: [Visit], name: Str) -> Bool { visits.any(visit => visit.site == name) }

// Allows so many standard deviations, which is none at all for a chance of 0 or 1.
fn is_near(hits: Int, days: Int, chance: F64, deviations: F64 = 4.0) -> Bool {
  expected = F64(days) * chance
  (F64(hits) - expected).abs() <= deviations * (expected * (1.0 - chance)).sqrt()
}

fn expect_published_chances(plan: Plan) {
  days = List.filled_by(4000, _ => plan.draw())
  for outlook in plan.outlooks() {
    visited = days.map(visits => is_visited(visits, outlook.site))
    for yesterday in [false, true] {
      var hits = 0, count = 0
      for day in 1..visited.size {
        if visited[day - 1] != yesterday { continue }
        count += 1
        if visited[day] { hits += 1 }
      }

      expect is_near(hits, count, outlook.chance.to_float())
    }
  }
}

test "each site is visited as often as published, whether or not it was visited yesterday" {
  sites: List<Site> = [
    Site { name: "mill", gain: 9_000_019, penalty: 1_000_003 },
    Site { name: "quarry", gain: 6_000_011, penalty: 8_000_009 },
    Site { name: "tannery", gain: 5_000_011, penalty: 9_000_041 },
    Site { name: "dairy", gain: 10, penalty: 90, minimum: Rate { visits: 1, days: 7 } },
    Site { name: "bakery", gain: 10, penalty: 90 },
    Site { name: "reactor", gain: 1, penalty: 1, minimum: Rate { visits: 1, days: 1 } },
  ]

  expect_published_chances(Plan(sites, 2))
}

test "each of eighty sites with unrelated amounts is visited as often as published" {
  expect_published_chances(Plan(unrelated_sites(80), 5))
}

test "a visit to one site doesn't give away the other inspector's" {
  plan = Plan(["a", "b", "c", "d"].map(name => Site { name, gain: 1, penalty: 1 }), 2)
  var pairs = Map<Text, Int>()
  for _ in 0..2400 {
    pairs.increment(plan.draw().map(visit => visit.site).join(""))
  }

  expect pairs.size == 12
  expect pairs.all((_, count) => is_near(count, 2400, 1.0 / 12.0))
}

test "among eighty sites that are alike, no pair or inspector can be learned" {
  set_time_limit(120s)

  days = 16_000
  plan = Plan(List.filled_by(80, at => Site { name: "{at}", gain: 1, penalty: 1 }), 5)
  var pairs = Map<(Text, Text), Int>(), assignments = Map<(Int, Text), Int>()
  for _ in 0..days {
    visits = plan.draw()
    for visit in visits {
      assignments.increment((visit.inspector, visit.site))
      for other in visits {
        if visit.site < other.site { pairs.increment((visit.site, other.site)) }
      }
    }
  }

  expect assignments.size == 5 * 80
  expect assignments.all((_, count) => is_near(count, days, 1.0 / 80.0))

  // Of 3,160 fair counts, one would often be four deviations out.
  expect pairs.size == 80 * 79 / 2
  expect pairs.all((_, count) => is_near(count, days, 5.0 / 80.0 * 4.0 / 79.0, deviations: 5.0))
}

// The turns needn't be equal, and NOTES.md asks whether they should be.
test "every inspector takes turns at a site that's visited every day" {
  var sites = List.filled_by(79, at => Site { name: "{at}", gain: 1, penalty: 1 })
  sites.push(Site { name: "reactor", gain: 1, penalty: 1, minimum: Rate { visits: 1, days: 1 } })
  plan = Plan(sites, 5)

  var turns = List.filled(5, 0)
  for _ in 0..1000 {
    visit = plan.draw().first_where(visit => visit.site == "reactor") else panic("its chance is 1")
    turns[visit.inspector] += 1
  }

  expect turns.all(count => 80 <= count <= 320)
}
