// Plans for a named team, whose inspectors can't all go everywhere.
part of rounds

// `barred_from` has the names of the sites that this inspector may not visit.
pub data Inspector { name: Text, barred_from: List<Text> = [] }

// Why there's no plan for a team, or no extra staff that deters everyone. If several of these
// apply, the first is given.
pub type TeamProblem =
  | duplicate_name(Text)
  | duplicate_inspector(Text)
  | unknown_site(Bar)
  | minimum_above_maximum(Text)
  | unmet_minimums(Shortfall)
  | undeterrable(Undeterrable)

pub data Bar { inspector: Text, site: Text }

// The sites whose minimums the team is furthest from meeting, in the order that they were given,
// and how many extra inspectors, barred from nothing, would meet every minimum.
pub data Shortfall { sites: List<Text>, extra_inspectors: Int }

pub TeamProblem is Shown {
  fn text(self) -> Text {
    match self {
      :duplicate_name(name) => "{Problem.duplicate_name(name)}"
      :duplicate_inspector(name) => "more than one inspector is named {name}"
      :unknown_site(bar) => "{bar.inspector} is barred from {bar.site}, but no site has that name"
      :minimum_above_maximum(name) => "{Problem.minimum_above_maximum(name)}"
      :unmet_minimums(short) => {
        more = short.extra_inspectors.with_noun("more inspector", "more inspectors")
        "the minimum coverage of {short.sites.join(", ")} takes {more}"
      }
      :undeterrable(left) => "{Problem.undeterrable(left)}"
    }
  }
}

// Each site's daily chance of a visit, and each inspector's chance of being the one who goes.
pub type TeamPlan {
  pub readonly sites: List<Site>,
  pub readonly team: List<Inspector>,
  schedule: Schedule,
  districts: List<District>,
}
  claim has_sound_names(@sites, @team)
  claim audit.is_lawful(@schedule, @sites, permissions(@sites, @team))
  claim audit.is_best(@schedule, @sites, permissions(@sites, @team))
  claim district.are_districts(@districts, @schedule, @sites.size)

// One inspector's daily chance of going to each site, in the order that the sites were given.
pub data Workload { inspector: Text, chances: List<Fraction> }

// One inspector's assignment for a day.
pub data TeamVisit { inspector: Text, site: Text }

// Gives each site its minimum, and then makes the largest temptation as small as the maximums and
// bars allow, then the second largest, and so on. Each site is then shared among the inspectors as
// evenly as the bars allow. An inspector makes at most one visit a day.
pub fn TeamPlan.new(take sites: List<Site>, take team: List<Inspector>) -> TeamPlan
    fails TeamProblem {
  claim if succeeds { result.sites == old sites and result.team == old team }

  // A slip in the names or a site's limits is always refused, and comes before the minimums.
  claim if has_slip(old sites, old team) {
    fails problem and is_first_slip(problem, old sites, old team)
  }

  // Otherwise it only refuses minimums that the team can't meet in any way.
  claim if fails problem and not has_slip(old sites, old team) {
    problem is :unmet_minimums(short)
      and short.extra_inspectors > 0
      and sharing.is_fewest_possible(
        old sites,
        permissions(old sites, old team),
        short.extra_inspectors,
      )
  }

  allowed = allowed_sites(sites, team)
  unmet = coverage.short_of_minimums(sites, allowed)
  if unmet.extra > 0 {
    names = positions.on_side(sites.map(site => site.name), unmet.bottleneck.sites, true)
    fail :unmet_minimums(Shortfall { sites: names, extra_inspectors: unmet.extra })
  }

  spread_out = spread.evenly(coverage.best(sites, allowed), allowed)
  if not audit.passes(spread_out, sites, allowed) { panic("the search finds the best chances") }
  districts = district.find(spread_out, sites.size)
  TeamPlan { sites, team, schedule: spread_out, districts }
}

// Returns each site's chance and remaining temptation, in the order that the sites were given.
pub fn TeamPlan.outlooks(self) -> List<Outlook> {
  claim never panics except ["deep recursion"]
  claim terminates
  claim result.size == @sites.size
  claim every at, outlook in result {
    outlook.site == @sites[at].name
      and outlook.chance.is_written(@sharing().share(at), @sharing().whole)
      and outlook.temptation.is_written(@sharing().payoff(@sites, at), @sharing().whole)
  }

  // No site is visited more often than was agreed.
  claim every at, outlook in result { is_within(outlook.chance, @sites[at].maximum) }

  proof plan_is_possible(self)

  outlooks_for(@sites, @schedule.site_shares(@sites.size), @schedule.whole)
}

// Returns the most that any site can expect to make by cheating, or none if there are no sites.
pub fn TeamPlan.largest_temptation(self) -> Fraction? {
  claim never panics except ["deep recursion"]
  claim terminates
  claim (result is none) == @sites.is_empty()
  claim if result is some(largest) {
    (any at in 0..@sites.size {
      largest.is_written(@sharing().payoff(@sites, at), @sharing().whole)
    }) and every at in 0..@sites.size { @sharing().payoff(@sites, at) <= largest.numerator() }
  }

  proof plan_is_possible(self)

  largest_temptation_for(@sites, @schedule.site_shares(@sites.size), @schedule.whole)
}

// Returns each inspector's chances, in the team's order. At a site, they add up to its own chance.
pub fn TeamPlan.workloads(self) -> List<Workload> {
  claim never panics
  claim terminates
  claim result.size == @team.size
  claim every who, load in result {
    load.inspector == @team[who].name
      and load.chances.size == @sites.size
      and every at, chance in load.chances {
        chance.is_written(@sharing().team[who][at], @sharing().whole)
      }
  }

  List.filled_by(@team.size, who => Workload {
    inspector: @team[who].name,
    chances: @schedule.shares[who].map(share => fraction.of(share, @schedule.whole)),
  })
}

// Draws one day's assignments, in the team's order. An idle inspector has no entry. Each inspector
// goes to each site with exactly the chance in their workload, and each district's day is
// independent of the others'. It takes no seed, since anyone who learned or guessed one would know
// every day's visits.
pub fn TeamPlan.draw(self) -> List<TeamVisit> uses Random {
  claim never panics except ["deep recursion"]

  // Each visit is by someone on the team, to a site that they may visit.
  claim every visit in result {
    any inspector in @team {
      inspector.name == visit.inspector and not is_barred(inspector, visit.site)
    }
  }

  claim every j in 0..result.size {
    every i in 0..j {
      not is_same_name(result[i].site, result[j].site)
        and not is_same_name(result[i].inspector, result[j].inspector)
    }
  }

  // It rounds the published chances once, and the visits are just those, in the team's order.
  claim district.draw.calls.size == 1
  claim never uses Random except [district.draw]
  claim any district.draw(rounded, districts, _) returned sent {
    rounded == @schedule and districts == @districts and result == @visits_for(sent)
  }

  sent = district.draw(@schedule, @districts, proof_only(@sites.size))
  var visits = List<TeamVisit>()
  for who, inspector in @team {
    invariant visits == @visits_for(sent[..who])
    invariant every visit in visits {
      any earlier in 0..who {
        sent[earlier] is some(at)
          and visit.inspector == @team[earlier].name
          and visit.site == @sites[at].name
      }
    }

    if sent[who] is some(at) {
      visits.push(TeamVisit { inspector: inspector.name, site: @sites[at].name })
    }
  }

  visits
}

// Returns the fewest extra inspectors, barred from nothing, with whom the team can give every site
// its minimum coverage and leave none anything to gain by cheating. If a maximum is too low to
// deter its site there's no such number, so it fails with `:undeterrable`. It never fails with
// `:unmet_minimums`.
pub fn extra_staff_to_deter(sites: [Site], team: [Inspector]) -> Int fails TeamProblem {
  spec allowed = permissions(sites, team)
  claim succeeds == (not has_slip(sites, team) and undeterrable_names(sites).is_empty())
  claim if has_slip(sites, team) { fails problem and is_first_slip(problem, sites, team) }
  claim if fails problem and not has_slip(sites, team) {
    problem is :undeterrable(left)
      and left.sites == undeterrable_names(sites)
      and sharing.is_fewest_to_curb(sites, allowed, left.needed)
  }

  claim if succeeds {
    any way: Sharing {
      way.is_possible(sites, allowed, result) and way.deters(sites)
    }
  }

  claim if succeeds {
    every rival: Sharing {
      not (rival.is_possible(sites, allowed, result - 1) and rival.deters(sites))
    }
  }

  needed = coverage.extra_to_deter(sites, allowed_sites(sites, team))
  tempted = undeterrable_sites(sites)
  if not tempted.is_empty() { fail :undeterrable(Undeterrable { sites: tempted, needed }) }
  proof sharing.curbing_deters(sites, allowed, needed)
  needed
}

// Checks the names and the sites' limits, and returns a row for each inspector that says which
// sites they may visit.
fn allowed_sites(sites: [Site], team: [Inspector]) -> List<List<Bool>> fails TeamProblem {
  claim fails == has_slip(sites, team)
  claim if succeeds { result == permissions(sites, team) }
  claim if fails problem { is_first_slip(problem, sites, team) }

  if repeated_name(sites) is some(name) { fail :duplicate_name(name) }
  if first_repeat(team.map(inspector => inspector.name[..])) is some(who) {
    fail :duplicate_inspector(team[who].name)
  }

  spellings = sites.map(site => unicode.nfc(site.name))
  listed = Set.of(spellings)
  var allowed = List<List<Bool>>()
  for who, inspector in team {
    invariant allowed == permissions(sites, team[..who])
    invariant every earlier in team[..who] { are_listed(sites, earlier.barred_from) }

    bars = inspector.barred_from.map(name => unicode.nfc(name))
    if bars.find_where(bar => not listed.has(bar)) is some(at) {
      fail :unknown_site(Bar { inspector: inspector.name, site: inspector.barred_from[at] })
    }

    barred = Set.of(bars)
    allowed.push(spellings.map(spelling => not barred.has(spelling)))
  }

  if crossed_limits(sites) is some(name) { fail :minimum_above_maximum(name) }
  allowed
}

// The rest of this file is for claims, and is never compiled.

// Any chances at all for a team's inspectors, to compare a plan with.
pub type Sharing = sharing.Sharing

// The plan's chances.
pub spec fn TeamPlan.sharing(self) -> Sharing { @schedule.sharing(@sites.size) }

// A visit for each inspector who was sent somewhere, in the team's order.
spec fn TeamPlan.visits_for(self, sent: [Size?]) -> [TeamVisit] {
  if sent.is_empty() { return [] }
  (who, earlier) = (sent.size - 1, @visits_for(sent[..sent.size - 1]))
  if sent[who] is some(at) and who < @team.size and at < @sites.size {
    earlier + [TeamVisit { inspector: @team[who].name, site: @sites[at].name }]
  } else {
    earlier
  }
}

pub spec fn is_barred(inspector: Inspector, name: Str) -> Bool {
  any bar in inspector.barred_from { is_same_name(bar, name) }
}

// For each inspector, which sites they may visit.
pub spec fn permissions(sites: [Site], team: [Inspector]) -> [List<Bool>] {
  team.map(inspector => sites.map(site => not is_barred(inspector, site.name)))
}

pub spec fn has_distinct_inspectors(team: [Inspector]) -> Bool {
  every j in 0..team.size {
    every i in 0..j { not is_same_name(team[i].name, team[j].name) }
  }
}

spec fn is_listed(sites: [Site], name: Str) -> Bool {
  any site in sites { is_same_name(site.name, name) }
}

spec fn are_listed(sites: [Site], names: [Text]) -> Bool {
  every name in names { is_listed(sites, name) }
}

pub spec fn has_sound_names(sites: [Site], team: [Inspector]) -> Bool {
  has_distinct_names(sites)
    and has_distinct_inspectors(team)
    and every inspector in team { are_listed(sites, inspector.barred_from) }
}

pub spec fn has_slip(sites: [Site], team: [Inspector]) -> Bool {
  not (has_sound_names(sites, team) and site.all_have_room(sites))
}

// The problem is a real slip in the names or a site's limits, and none of an earlier kind applies.
spec fn is_first_slip(problem: TeamProblem, sites: [Site], team: [Inspector]) -> Bool {
  match problem {
    :duplicate_name(name) => is_listed_twice(sites, name)
    :duplicate_inspector(name) => has_distinct_names(sites) and any j in 0..team.size {
      team[j].name == name and any i in 0..j { is_same_name(team[i].name, name) }
    }
    :unknown_site(bar) => has_distinct_names(sites)
      and has_distinct_inspectors(team)
      and is_first_unknown(bar, sites, team)
    :minimum_above_maximum(name) => has_sound_names(sites, team) and is_first_crossed(sites, name)
    :unmet_minimums(_) | :undeterrable(_) => false
  }
}

spec fn is_first_unknown(bar: Bar, sites: [Site], team: [Inspector]) -> Bool {
  not is_listed(sites, bar.site) and any who, inspector in team {
    inspector.name == bar.inspector
      and (every earlier in team[..who] { are_listed(sites, earlier.barred_from) })
      and any at, name in inspector.barred_from {
        name == bar.site and are_listed(sites, inspector.barred_from[..at])
      }
  }
}

// A plan keeps to the bars and the minimums, and a site's chance is the sum of the team's there.
pub proof fn plan_is_possible(plan: TeamPlan) {
  claim plan.sharing().is_possible(plan.sites, permissions(plan.sites, plan.team), 0)
  claim every at in 0..plan.sites.size {
    plan.sharing().share(at) == plan.sharing().team_share(at)
      and plan.sharing().share(at) == grid.column_total(plan.schedule.shares, at)
  }

  audit.lawful_is_possible(plan.schedule, plan.sites, permissions(plan.sites, plan.team))
}

// No way to use the same team leaves a smaller largest temptation.
pub proof fn no_team_plan_is_better(plan: TeamPlan, rival: Sharing) {
  require rival.is_possible(plan.sites, permissions(plan.sites, plan.team), 0)
  claim if plan.largest_temptation() returns some(largest) {
    any at in 0..plan.sites.size {
      rival.payoff(plan.sites, at) * largest.denominator() >= largest.numerator() * rival.whole
    }
  }

  prove plan.sharing().is_unbeaten_by(rival, plan.sites)
}

// Lifting any number of bars never raises the largest remaining temptation.
pub proof fn fewer_bars_never_tempt_more(strict: TeamPlan, free: TeamPlan) {
  require strict.sites == free.sites and strict.team.size == free.team.size
  require every who, inspector in free.team {
    every bar in inspector.barred_from { is_barred(strict.team[who], bar) }
  }

  claim if strict.largest_temptation() returns some(before)
      and free.largest_temptation() returns some(after) {
    not before.is_below(after)
  }

  plan_is_possible(strict)
  no_team_plan_is_better(free, strict.sharing())
}

// Nor does adding an inspector, with any bars and at any place in the team.
pub proof fn larger_team_never_tempts_more(fewer: TeamPlan, more: TeamPlan, added: Int) {
  require fewer.sites == more.sites and 0 <= added < more.team.size
  require more.team.without(added) == fewer.team
  claim if fewer.largest_temptation() returns some(before)
      and more.largest_temptation() returns some(after) {
    not before.is_below(after)
  }

  plan_is_possible(fewer)
  sharing.idle_inspector_changes_nothing(
    fewer.sharing(),
    fewer.sites,
    permissions(fewer.sites, fewer.team),
    permissions(more.sites, more.team),
    added,
  )
  no_team_plan_is_better(more, fewer.sharing().with_idle(added))
}
