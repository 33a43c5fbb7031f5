// Plans for thirty inspectors and 200 sites, and fails if a plan takes a minute or a draw a second.
// The amounts and periods are unrelated and near the largest, which gives the longest fractions.
// With the argument `maximums`, every site has a maximum too, which makes them longer still.
import random
import rounds { Inspector, Rate, Site, TeamPlan }

type Bars = no_bars | scattered | half | ranks | districts

fn is_barred(bars: Bars, who: Int, at: Int, edit rng: random.Rng) -> Bool {
  match bars {
    :no_bars => false
    :scattered => rng.below(10) == 0
    :half => rng.below(2) == 0
    :ranks => at < who * 6
    :districts => (at - who * 7).abs() > 12
  }
}

fn main() -> u8 {
  var rng = random.new(1)
  most = Int.max_value()
  var sites = List.filled_by(200, at => {
    days = most - rng.below(most / 2)
    minimum = Rate { visits: rng.below(days / 30), days }
    Site { name: "{at}", gain: most - rng.below(most / 8), penalty: rng.below(most), minimum }
  })

  if Env.args().any(arg => arg == "maximums") {
    for edit site in sites {
      days = most - rng.below(most / 2)
      site.maximum = Rate { visits: days / 20 + rng.below(days / 2), days }
    }
  }

  for bars in Bars.all {
    team = List.filled_by(30, who => {
      positions = List.filled_by(200, at => at).filter(at => is_barred(bars, who, at, edit rng))
      Inspector { name: "{who}", barred_from: positions.map(at => "{at}") }
    })

    started = Clock.monotonic()
    plan = TeamPlan.new(copy sites, team)
    planned = Clock.monotonic()
    for _ in 0..5 {
      visits = plan.draw()
      if Set.of(visits.map(visit => visit.site)).size != 30 { panic("everyone has a site") }
      for who, visit in visits {
        if team[who].barred_from.has(visit.site) { panic("nobody is sent past a bar") }
      }
    }

    (planning, drawing) = (planned - started, (Clock.monotonic() - planned) / 5)
    Console.print("{bars}: a plan took {planning}, and a draw {drawing}")
    if planning >= 1m or drawing >= 1s { return 1 }
  }

  0
}
