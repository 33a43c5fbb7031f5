// Sites and teams that are made from a test's generated input, or from a seed.
import random
import rounds { Inspector, Rate, Site }

// Small numbers make ties, and sites that reach their limits together.
pub type Few = Int where 0 <= it <= 6

pub data Sketch {
  gain: Few,
  penalty: Few,
  visits: Few,
  days_off: Few,
  has_minimum: Bool,
  room: Few?,
}

pub type Sketches = List<Sketch> where it.size <= 7

pub fn sites_of(sketches: [Sketch]) -> List<Site> {
  List.filled_by(sketches.size, at => {
    Sketch { gain, penalty, visits, days_off, has_minimum, room } = sketches[at]
    days = max(visits + days_off, 1)
    minimum = Rate { visits: if has_minimum { visits } else { 0 }, days }
    site = Site { name: "{at}", gain, penalty, minimum }
    if room is some(sixths) { limited(site, sixths) } else { site }
  })
}

// Gives the site a maximum that's so many sixths of the way from its minimum to a visit every day.
fn limited(site: Site, sixths: Int) -> Site {
  Rate { visits, days } = site.minimum
  Site { ..site, maximum: Rate { visits: 6 * visits + sixths * (days - visits), days: 6 * days } }
}

// For each inspector, which of the sites they're barred from.
pub type Bars = List<[Bool; 7]> where it.size <= 4

pub fn team_of(bars: [[Bool; 7]], sites: [Site]) -> List<Inspector> {
  List.filled_by(bars.size, who => {
    positions = List.filled_by(sites.size, at => at).filter(at => bars[who][at])
    Inspector { name: "{who}", barred_from: positions.map(at => sites[at].name) }
  })
}

// Generated inputs are mostly tiny, so these add many in which bars and minimums interact.
pub fn crowded_agency(seed: Int, has_maximums: Bool) -> (List<Site>, List<Inspector>) {
  var rng = random.new(u64(seed)), sites = List<Site>(), bars = List<[Bool; 7]>()
  for at in 0..rng.between(3, 7) {
    minimum = Rate { visits: if rng.below(3) == 0 { rng.below(5) } else { 0 }, days: 4 }
    sites.push(Site { name: "{at}", gain: rng.below(7), penalty: rng.below(7), minimum })
  }

  for _ in 0..rng.between(2, 4) {
    var row = [false; 7]
    odds = rng.between(1, 4)
    for edit is_barred in row { is_barred = rng.below(5) < odds }
    bars.push(row)
  }

  for edit site in sites {
    if has_maximums and rng.below(2) == 0 { site = limited(site, rng.below(6)) }
  }

  team = team_of(bars, sites)
  (sites, team)
}

pub fn unrelated_sites(count: Int) -> List<Site> {
  var rng = random.new(1), sites = List<Site>()
  for at in 0..count {
    sites.push(Site {
      name: "{at}",
      gain: rng.below(10_000_000),
      penalty: rng.below(100_000_000),
      minimum: Rate { visits: rng.below(2), days: rng.between(30, 365) },
    })
  }

  sites
}
