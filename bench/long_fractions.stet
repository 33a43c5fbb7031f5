// Times plans and draws for thirty inspectors and 200 sites whose fractions are as long as can be,
// with and without maximums. It fails if a plan takes a minute or a draw a second.
//
// The gate runs it, by test/long_fractions.sh.
import rounds { TeamPlan }
import ./common/long
import ./common/timing

fn main() {
  for has_maximums in [false, true] {
    for agency in long.agencies(has_maximums) {
      name = "{agency.pattern}, {if has_maximums { "with" } else { "without" }} maximums"
      started = Clock.monotonic()
      plan = TeamPlan.new(agency.sites, agency.team)
      timing.check("{name}, a plan", started, under: 1m)

      planned = Clock.monotonic()
      for _ in 0..5 { _ = plan.draw() }
      timing.check("{name}, a draw", planned, under: 1s, runs: 5)
    }
  }
}
