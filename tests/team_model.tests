// Compares a team's plans with a slow model, which looks at every group of sites.
import random
import rounds { Inspector, Plan, Rate, Shortfall, Site, TeamPlan, extra_staff_to_deter }
import ./helpers/generated { Bars, Sketches, crowded_agency, sites_of, team_of }
import ./helpers/model_terms { is_curbed, maximum, minimum, stake, temptation, undeterrable }
import ./helpers/published { inspectors_chances }
import ./helpers/ratio { Ratio, total }

fn may_visit(inspector: Inspector, site: Site) -> Bool { not inspector.barred_from.has(site.name) }

// Every set of positions below `count`, with the smaller sets first.
fn groups(count: Int) -> List<List<Int>> {
  positions = List.filled_by(count, at => at)
  all = List.filled_by(1 << count, bits => positions.filter(at => ((bits >> at) & 1) == 1))
  all.sorted_by(group => group.size)
}

// A group's chances, less the number of inspectors who may visit any of its sites.
fn shortfall(group: [Int], chances: [Ratio], sites: [Site], team: [Inspector]) -> Ratio {
  visitors = team.count(inspector => group.any(at => may_visit(inspector, sites[at])))
  total(group.map(at => chances[at])).sub(Ratio(visitors))
}

// The group that falls shortest, or the smallest on a tie, and its shortfall rounded up.
fn shortest(chances: [Ratio], sites: [Site], team: [Inspector]) -> (List<Int>, Int) {
  var worst = List<Int>(), most = Ratio(0), extra = 0
  for group in groups(sites.size) {
    short = shortfall(group, chances, sites, team)
    if most.is_below(short) { (worst, most) = (group, short) }
  }

  while Ratio(extra).is_below(most) { extra += 1 }
  (worst, extra)
}

fn chance_to_deter(site: Site) -> Ratio {
  if site.gain == 0 { return minimum(site) }
  deterring = Ratio(site.gain).div(stake(site))
  if deterring.is_below(minimum(site)) { minimum(site) } else { deterring.lesser(maximum(site)) }
}

// Each step raises the most tempted sites together, until they meet the next site, one of them is
// at its maximum, or some group of sites has all the time of those who may visit it.
fn model_chances(sites: [Site], team: [Inspector]) -> List<Ratio> {
  all = groups(sites.size)
  var chances = sites.map(site => minimum(site))
  loop {
    spare = all.map(group => Ratio(0).sub(shortfall(group, chances, sites, team)))
    tempted = List.filled_by(sites.size, at => temptation(sites[at], chances[at]))
    var open = List.filled_by(sites.size, at => at)
    open.retain(at => chances[at] != maximum(sites[at]) and stake(sites[at]) != Ratio(0))
    for which, group in all {
      if spare[which] == Ratio(0) { open.retain(at => not group.has(at)) }
    }

    if open.is_empty() { return chances }

    open.sort_with((a, b) => tempted[b].is_below(tempted[a]))
    worst = tempted[open[0]]
    raised = open.filter(at => tempted[at] == worst)
    var drop = stake(sites[open[0]])
    for at in open {
      limit = if raised.has(at) { temptation(sites[at], maximum(sites[at])) } else { tempted[at] }
      drop = drop.lesser(worst.sub(limit))
    }

    for which, group in all {
      rate = total(group.filter(at => raised.has(at)).map(at => Ratio(1).div(stake(sites[at]))))
      if rate != Ratio(0) { drop = drop.lesser(spare[which].div(rate)) }
    }

    for at in raised { chances[at] = chances[at].add(drop.div(stake(sites[at]))) }
  }
}

// The inspectors' chances keep to the bars, fit in a day, and add up to each site's.
fn expect_workable(plan: TeamPlan, chances: [List<Ratio>]) {
  for who, row in chances {
    expect not Ratio(1).is_below(total(row))
    for at, chance in row {
      expect chance == Ratio(0)
        or (Ratio(0).is_below(chance) and may_visit(plan.team[who], plan.sites[at]))
    }
  }

  for at, outlook in plan.outlooks() {
    expect total(chances.map(row => row[at])) == Ratio.of(outlook.chance)
  }
}

// Any other chances with the same totals differ from these by handing visits around in circles. So
// these are the most even if no circle lowers one chance while it raises only smaller ones.
fn expect_even(plan: TeamPlan, chances: [List<Ratio>]) {
  for who, row in chances {
    for at, chance in row {
      expect chance == Ratio(0) or not can_lower(plan, chances, who, at)
    }
  }
}

// Someone else has to take the site on. They do it in their idle time or leave another site, and so
// on, unless it comes back to the inspector who now has time.
fn can_lower(plan: TeamPlan, chances: [List<Ratio>], relieved: Int, first: Int) -> Bool {
  var left: List<Int> = [first], next = 0
  while left.get(next) is some(at) {
    next += 1
    for who, row in chances {
      if not may_visit(plan.team[who], plan.sites[at]) { continue }
      if not row[at].is_below(chances[relieved][first]) { continue }
      if who == relieved or total(row) != Ratio(1) { return true }
      for other, chance in row {
        if chance != Ratio(0) { left.push_unique(other) }
      }
    }
  }

  false
}

// The extra inspectors that a team is told it needs, and the sites that even they wouldn't deter.
fn advice(sites: [Site], team: [Inspector]) -> (Int, List<Text>) {
  (extra_staff_to_deter(sites, team), List<Text>()) catch :undeterrable(left) {
    expect not left.sites.is_empty()
    (left.needed, left.sites)
  }
}

fn expect_like_model(sites: [Site], team: [Inspector]) {
  (_, extra) = shortest(sites.map(site => chance_to_deter(site)), sites, team)
  expect advice(sites, team) == (extra, undeterrable(sites))

  (group, needed) = shortest(sites.map(site => minimum(site)), sites, team)
  if needed > 0 {
    expect TeamPlan(sites, team) fails :unmet_minimums(short)
      and short == Shortfall { sites: group.map(at => sites[at].name), extra_inspectors: needed }
    return
  }

  plan = TeamPlan(sites, team)
  expect plan.outlooks().map(outlook => Ratio.of(outlook.chance)) == model_chances(sites, team)

  chances = inspectors_chances(plan)
  expect_workable(plan, chances)
  expect_even(plan, chances)
}

test "a team's plans agree with the model" (sketches: Sketches, bars: Bars) {
  sites = sites_of(sketches)
  expect_like_model(sites, team_of(bars, sites))
}

test "a larger team's chances are spread as evenly as its bars allow" {
  set_time_limit(120s)

  var rng = random.new(each(0..20))
  sites = List.filled_by(rng.between(6, 16), at => {
    Site { name: "{at}", gain: rng.below(100), penalty: rng.below(100) }
  })

  team = List.filled_by(rng.between(5, 9), who => {
    odds = rng.below(9)
    Inspector {
      name: "{who}",
      barred_from: sites.map(site => site.name).filter(_ => rng.below(10) < odds),
    }
  })

  plan = TeamPlan(sites, team)
  chances = inspectors_chances(plan)
  expect_workable(plan, chances)
  expect_even(plan, chances)
}

// With few bars, long runs of sites are split equally between the cuts that divide the team.
test "chances are spread evenly with few bars, and many sites that tie" {
  set_time_limit(120s)

  var rng = random.new(each(0..12))
  sites = List.filled_by(rng.between(20, 40), at => {
    Site {
      name: "{at}",
      gain: 10,
      penalty: rng.below(4),
      maximum: Rate { visits: 1, days: rng.between(2, 7) },
    }
  })

  team = List.filled_by(rng.between(4, 8), who => Inspector {
    name: "{who}",
    barred_from: sites.map(site => site.name).filter(_ => rng.below(12) == 0),
  })

  plan = TeamPlan(sites, team)
  chances = inspectors_chances(plan)
  expect_workable(plan, chances)
  expect_even(plan, chances)
}

test "a team's plans agree with the model, where bars, minimums and maximums interact" {
  set_time_limit(120s)

  has_maximums = each(false, true)
  for seed in 0..400 {
    (sites, team) = crowded_agency(seed, has_maximums)
    expect_like_model(sites, team)
  }
}

test "the model sees an uneven spread" {
  sites = ["a", "b"].map(name => Site { name, gain: 1, penalty: 1 })
  plan = TeamPlan(sites, ["Ann", "Bob"].map(name => Inspector { name }))
  uneven: List<List<Ratio>> = [[Ratio(2, 3), Ratio(1, 3)], [Ratio(1, 3), Ratio(2, 3)]]
  expect_workable(plan, uneven)
  expect can_lower(plan, uneven, 0, 0) and not can_lower(plan, uneven, 0, 1)
}

test "with no bars, a team's chances are those of a plain staff" (sketches: Sketches) {
  sites = sites_of(sketches)
  for size in 0..=sites.size + 1 {
    team = List.filled_by(size, who => Inspector { name: "{who}" })
    plain = Plan(sites, size) catch :too_few_inspectors(needed) {
      expect TeamPlan(sites, team) fails :unmet_minimums(short)
        and short.extra_inspectors == needed - size
      continue
    }

    expect TeamPlan(sites, team).outlooks().map(outlook => Ratio.of(outlook.chance))
      == plain.outlooks().map(outlook => Ratio.of(outlook.chance))
  }
}

test "adding an inspector or lifting a bar never raises the largest temptation" {
  (sites, team) = crowded_agency(each(0..100), each(false, true))
  plan = TeamPlan(sites, team) catch :unmet_minimums(_) { return }
  largest = plan.largest_temptation() else panic("there are sites")
  for who, inspector in team {
    var better: List<List<Inspector>> = [team + [Inspector { ..inspector, name: "new" }]]
    for lifted in 0..inspector.barred_from.size {
      var freer = copy team
      _ = freer[who].barred_from.remove(lifted)
      better.push(freer)
    }

    for other in better {
      expect TeamPlan(sites, other).largest_temptation() is some(after)
        and after.compare(largest) <= 0
    }
  }
}

test "a team deters everyone with just the extra inspectors that it's told to hire" {
  (sites, team) = crowded_agency(each(0..100), each(false, true))
  (extra, tempted) = advice(sites, team)
  for hired in 0..=extra + 1 {
    larger = team + List.filled_by(hired, who => Inspector { name: "extra {who}" })
    expect deters_everyone(sites, larger) == (tempted.is_empty() and hired >= extra)
    expect curbs_everyone(sites, larger) == (hired >= extra)
  }
}

fn curbs_everyone(sites: [Site], team: [Inspector]) -> Bool {
  outlooks = TeamPlan(sites, team).outlooks() catch :unmet_minimums(_) { return false }
  List.filled_by(sites.size, at => at).all(at => is_curbed(sites[at], outlooks[at]))
}

fn deters_everyone(sites: [Site], team: [Inspector]) -> Bool {
  plan = TeamPlan(sites, team) catch :unmet_minimums(_) { return false }
  plan.outlooks().all(outlook => outlook.temptation.sign() <= 0)
}
