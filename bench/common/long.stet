// Agencies whose amounts and periods are unrelated and near the largest, which gives the longest
// fractions.
import random
import rounds { Inspector, Rate, Site }
import ./bars { Bars }

pub data Agency { pattern: Bars, sites: List<Site>, team: List<Inspector> }

// Each has the same 200 sites, and thirty inspectors. Maximums make the fractions longer still.
pub fn agencies(has_maximums: Bool) -> List<Agency> {
  var rng = random.new(1)
  most = Int.max_value()
  var sites = List.filled_by(200, at => {
    days = most - rng.below(most / 2)
    minimum = Rate { visits: rng.below(days / 30), days }
    Site { name: "{at}", gain: most - rng.below(most / 8), penalty: rng.below(most), minimum }
  })

  if has_maximums {
    for edit site in sites {
      days = most - rng.below(most / 2)
      site.maximum = Rate { visits: days / 20 + rng.below(days / 2), days }
    }
  }

  [Bars.no_bars, :tenth, :half, :staircase, :windows].map(pattern => Agency {
    pattern,
    sites,
    team: pattern.team(30, sites, edit rng),
  })
}
