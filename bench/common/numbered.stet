// The numbered sites that the benchmarks share, whose amounts are up to a million dollars in cents.
import rounds { Rate, Site }

pub const least = Rate { visits: 1, days: 365 }
pub const most = Rate { visits: 1, days: 7 }

// The sites are named from "1" up.
pub fn sites(count: Size) -> List<Site> {
  List.filled_by(count, at => {
    i = at + 1
    Site {
      name: "{i}",
      gain: (7919 * i * i + 12345) % 100_000_000,
      penalty: (104729 * i * i * i + 54321) % 100_000_000,
    }
  })
}

pub fn with_limits(count: Size) -> List<Site> {
  sites(count).map(site => Site { ..site, minimum: least, maximum: most })
}

// Most of these get a chance of their own, which gives the longest fractions.
pub fn with_close_gains(count: Size) -> List<Site> {
  sites(count).map(site => Site { ..site, gain: 99_000_000 + site.gain / 100 })
}

pub fn alike(count: Size) -> List<Site> {
  List.filled_by(count, at => Site { name: "{at + 1}", gain: 1, penalty: 1 })
}
