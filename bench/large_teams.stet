// Times plans for up to 100 inspectors or 3,000 sites, with each pattern of bars, and fails if one
// takes ten seconds. The arguments name the kinds of agency, and may name some of the patterns.
//
// The gate runs the quicker ones, by test/large_teams.sh. Run slow/large_teams.sh for the rest.
import random
import rounds { Site, TeamPlan }
import ./common/bars { Bars }
import ./common/numbered
import ./common/timing

table Agency  | inspectors: Size | sites: Size {
  unlimited   | 100              | 1000
  limited     | 100              | 1000
  fifty       | 50               | 1000
  close_gains | 100              | 1000
  alike       | 30               | 3000
  three_kinds | 30               | 3000
  many        | 30               | 3000
}

const patterns: List<Bars> = [
  :no_bars,
  :one_each,
  :every_fiftieth,
  :few,
  :half,
  :most,
  :uneven,
  :ranks,
  :neighbors,
  :districts,
]

fn sites_of(agency: Agency) -> List<Site> {
  count = agency.sites
  match agency {
    :unlimited => numbered.sites(count)
    :limited | :fifty | :many => numbered.with_limits(count)
    :close_gains => numbered.with_close_gains(count)
    :alike => numbered.alike(count)
    :three_kinds => numbered.sites(count)
      .map(site => Site { ..site, gain: 100, penalty: 100 * (site.penalty % 3) })
  }
}

fn main() {
  named = Env.args().filter_map(arg => Bars.from_name(arg))
  var rng = random.new(1)
  for agency in Env.args().filter_map(arg => Agency.from_name(arg)) {
    sites = sites_of(agency)
    for pattern in patterns {
      // A team is made even if it's skipped, so that the others get the same random bars.
      team = pattern.team(agency.inspectors, sites, edit rng)
      if not named.is_empty() and not named.has(pattern) { continue }

      started = Clock.monotonic()
      plan = TeamPlan.new(copy sites, team)
      timing.check("{agency}, {pattern}, a plan", started, under: 10s)

      planned = Clock.monotonic()
      _ = plan.draw()
      _ = timing.report("{agency}, {pattern}, a draw", planned)
    }
  }
}
