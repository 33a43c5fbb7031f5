// Compares a team's plans with a slow model, which looks at every group of sites.
import random
import rounds { Inspector, Rate, Site, extra_staff_to_deter }
import ./model { Sketches, minimum, sites_of, stake }
import ./ratio { Ratio, total }

// For each inspector, which of the sites they're barred from.
type Bars = List<[Bool; 7]> where it.size <= 4

fn team_of(bars: [[Bool; 7]], sites: [Site]) -> List<Inspector> {
  List.filled_by(bars.size, who => {
    positions = List.filled_by(sites.size, at => at).filter(at => bars[who][at])
    Inspector { name: "{who}", barred_from: positions.map(at => sites[at].name) }
  })
}

// Generated inputs are mostly tiny, so these add many in which bars and minimums interact.
fn crowded_agency(seed: Int) -> (List<Site>, List<Inspector>) {
  var rng = random.new(u64(seed)), sites = List<Site>(), bars = List<[Bool; 7]>()
  for at in 0..rng.between(3, 7) {
    minimum = Rate { visits: if rng.below(3) == 0 { rng.below(5) } else { 0 }, days: 4 }
    sites.push(Site { name: "{at}", gain: rng.below(7), penalty: rng.below(7), minimum })
  }

  for _ in 0..rng.between(2, 4) {
    var row = [false; 7]
    odds = rng.between(1, 4)
    for edit is_barred in row { is_barred = rng.below(5) < odds }
    bars.push(row)
  }

  team = team_of(bars, sites)
  (sites, team)
}

fn may_visit(inspector: Inspector, site: Site) -> Bool { not inspector.barred_from.has(site.name) }

// Every set of positions below `count`, with the smaller sets first.
fn groups(count: Int) -> List<List<Int>> {
  positions = List.filled_by(count, at => at)
  all = List.filled_by(1 << count, bits => positions.filter(at => ((bits >> at) & 1) == 1))
  all.sorted_by(group => group.size)
}

// A group's chances, less the number of inspectors who may visit any of its sites.
fn shortfall(group: [Int], chances: [Ratio], sites: [Site], team: [Inspector]) -> Ratio {
  visitors = team.count(inspector => group.any(at => may_visit(inspector, sites[at])))
  total(group.map(at => chances[at])).sub(Ratio(visitors))
}

// The group that falls shortest, or the smallest on a tie, and its shortfall rounded up.
fn shortest(chances: [Ratio], sites: [Site], team: [Inspector]) -> (List<Int>, Int) {
  var worst = List<Int>(), most = Ratio(0), extra = 0
  for group in groups(sites.size) {
    short = shortfall(group, chances, sites, team)
    if most.is_below(short) { (worst, most) = (group, short) }
  }

  while Ratio(extra).is_below(most) { extra += 1 }
  (worst, extra)
}

fn chance_to_deter(site: Site) -> Ratio {
  if site.gain == 0 { return minimum(site) }
  deterring = Ratio(site.gain).div(stake(site))
  if deterring.is_below(minimum(site)) { minimum(site) } else { deterring }
}

fn expect_like_model(sites: [Site], team: [Inspector]) {
  (_, extra) = shortest(sites.map(site => chance_to_deter(site)), sites, team)
  expect extra_staff_to_deter(sites, team) == extra
}

test "a team's plans agree with the model" (sketches: Sketches, bars: Bars) {
  sites = sites_of(sketches)
  expect_like_model(sites, team_of(bars, sites))
}

test "a team's plans agree with the model, where bars and minimums interact" {
  set_time_limit(120s)

  for seed in 0..400 {
    (sites, team) = crowded_agency(seed)
    expect_like_model(sites, team)
  }
}
