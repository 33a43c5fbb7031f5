// Times plans and draws for thirty inspectors and 200 sites whose fractions are as long as can be.
// It fails if a plan takes a minute or a draw a second. With the argument `maximums`, every site
// has a maximum too, which makes the fractions longer still.
//
// The gate runs it both ways, by test/long_fractions.sh.
import random
import rounds { Rate, Site, TeamPlan }
import ./common/bars { Bars }
import ./common/timing

fn main() {
  var rng = random.new(1)
  most = Int.max_value()
  var sites = List.filled_by(200, at => {
    days = most - rng.below(most / 2)
    minimum = Rate { visits: rng.below(days / 30), days }
    Site { name: "{at}", gain: most - rng.below(most / 8), penalty: rng.below(most), minimum }
  })

  if Env.args().any(arg => arg == "maximums") {
    for edit site in sites {
      days = most - rng.below(most / 2)
      site.maximum = Rate { visits: days / 20 + rng.below(days / 2), days }
    }
  }

  for pattern in [Bars.no_bars, :tenth, :half, :staircase, :windows] {
    team = pattern.team(30, sites, edit rng)
    started = Clock.monotonic()
    plan = TeamPlan.new(copy sites, team)
    timing.check("{pattern}, a plan", started, under: 1m)

    planned = Clock.monotonic()
    for _ in 0..5 {
      visits = plan.draw()
      if Set.of(visits.map(visit => visit.site)).size != 30 { panic("everyone has a site") }
      for who, visit in visits {
        if team[who].barred_from.has(visit.site) { panic("nobody is sent past a bar") }
      }
    }

    timing.check("{pattern}, a draw", planned, under: 1s, runs: 5)
  }
}
