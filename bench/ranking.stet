// Times exact sorts of 5,000 sites by each kind of fraction that a plan publishes, and fails if one
// takes ten seconds.
//
// The gate runs it, by test/ranking.sh.
import ./common/rankings
import ./common/timing

fn main() {
  for (name, fractions) in take rankings.published_lists() {
    started = Clock.monotonic()
    _ = rankings.ranked(fractions)
    timing.check("{name}, ranked", started, under: 10s)
  }

  started = Clock.monotonic()
  _ = rankings.most_tempted()
  timing.check("5,000 sites, planned and ranked", started, under: 10s)
}
