// Plans for large teams with each pattern of bars, and fails if a plan takes ten seconds. The
// arguments name the kinds of agency, and may name some of the patterns.
import random
import rounds { Site, TeamPlan }
import ./numbered

table Agency  | inspectors: Size | sites: Size {
  unlimited   | 100              | 1000
  limited     | 100              | 1000
  fifty       | 50               | 1000
  close_gains | 100              | 1000
  alike       | 30               | 3000
  three_kinds | 30               | 3000
  many        | 30               | 3000
}

type Bars = no_bars | one_each | few | half | most | uneven | ranks | neighbors | districts

fn sites_of(agency: Agency) -> List<Site> {
  count = agency.sites
  match agency {
    :unlimited => numbered.sites(count)
    :limited | :fifty | :many => numbered.with_limits(count)
    :close_gains => numbered.with_close_gains(count)
    :alike => numbered.alike(count)
    :three_kinds => numbered.sites(count)
      .map(site => Site { ..site, gain: 100, penalty: 100 * (site.penalty % 3) })
  }
}

fn is_barred(bars: Bars, agency: Agency, who: Int, site: Int, edit rng: random.Rng) -> Bool {
  nearest = (site - 1) * agency.inspectors / agency.sites + 1
  match bars {
    :no_bars => false
    :one_each => site == who
    :few => rng.below(50) == 0
    :half => rng.below(2) == 0
    :most => who != nearest and rng.below(10) > 0
    :uneven => who != nearest and rng.below(agency.inspectors) < who
    :ranks => who > nearest
    :neighbors => (who - nearest).abs() > 3
    :districts => (who - 1) / 5 != (nearest - 1) / 5
  }
}

fn main() -> u8 {
  named = Env.args().filter_map(arg => Bars.from_name(arg))
  var rng = random.new(1), is_late = false
  for agency in Env.args().filter_map(arg => Agency.from_name(arg)) {
    for bars in Bars.all {
      team = numbered.team(agency.inspectors, agency.sites, (who, site) => {
        is_barred(bars, agency, who, site, edit rng)
      })

      if not named.is_empty() and not named.has(bars) { continue }
      started = Clock.monotonic()
      plan = TeamPlan.new(sites_of(agency), team)
      planned = Clock.monotonic()
      _ = plan.draw()
      (planning, drawing) = (planned - started, Clock.monotonic() - planned)
      Console.print("{agency}, {bars}: a plan took {planning}, and a draw {drawing}")
      _ = Stdout.flush()
      if planning >= 10s { is_late = true }
    }
  }

  if is_late { 1 } else { 0 }
}
