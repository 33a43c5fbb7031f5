// Plans for a named team, whose inspectors can't all go everywhere.
part of rounds

// `barred_from` has the names of the sites that this inspector may not visit.
pub data Inspector { name: Text, barred_from: List<Text> = [] }

// Why there's no plan for a team, or no extra staff that deters everyone. If several of these
// apply, the first is given.
pub type TeamProblem =
  | duplicate_name(Text)
  | duplicate_inspector(Text)
  | unknown_site(Bar)
  | minimum_above_maximum(Text)
  | unmet_minimums(Shortfall)
  | undeterrable(Undeterrable)

pub data Bar { inspector: Text, site: Text }

// The sites whose minimums the team is furthest from meeting, in the order that they were given,
// and how many extra inspectors, barred from nothing, would meet every minimum.
pub data Shortfall { sites: List<Text>, extra_inspectors: Int }

pub TeamProblem is Shown {
  fn text(self) -> Text {
    match self {
      :duplicate_name(name) => "{Problem.duplicate_name(name)}"
      :duplicate_inspector(name) => "more than one inspector is named {name}"
      :unknown_site(bar) => "{bar.inspector} is barred from {bar.site}, but no site has that name"
      :minimum_above_maximum(name) => "{Problem.minimum_above_maximum(name)}"
      :unmet_minimums(short) => {
        more = short.extra_inspectors.with_noun("more inspector", "more inspectors")
        "the minimum coverage of {short.sites.join(", ")} takes {more}"
      }
      :undeterrable(left) => "{Problem.undeterrable(left)}"
    }
  }
}

// Each site's daily chance of a visit, and each inspector's chance of being the one who goes.
pub type TeamPlan {
  pub readonly sites: List<Site>,
  pub readonly team: List<Inspector>,
  schedule: Schedule,
  districts: List<District>,
}
  claim has_sound_names(@sites, @team)
  claim audit.is_lawful(@schedule, @sites, permissions(@sites, @team))
  claim audit.is_best(@schedule, @sites, permissions(@sites, @team))
  claim district.are_districts(@districts, @schedule, @sites.size)

// Any chances at all for a team's inspectors, for a claim to compare a plan with.
pub type Sharing = sharing.Sharing

// One inspector's daily chance of going to each site, in the order that the sites were given.
pub data Workload { inspector: Text, chances: List<Fraction> }

// One inspector's assignment for a day.
pub data TeamVisit { inspector: Text, site: Text }

// Gives each site its minimum, and then makes the largest temptation as small as the maximums and
// bars allow, then the second largest, and so on. Each site is then shared among the inspectors as
// evenly as the bars allow. An inspector makes at most one visit a day.
pub fn TeamPlan.new(take sites: List<Site>, take team: List<Inspector>) -> TeamPlan
    fails TeamProblem {
  claim if succeeds { result.sites == old sites and result.team == old team }

  // Input that isn't sound is always refused, and that comes before the minimums.
  claim if not are_sound_together(old sites, old team) {
    fails problem and says_why_unsound_together(problem, old sites, old team)
  }

  // Otherwise it only refuses minimums that the team can't meet in any way.
  claim if fails problem and are_sound_together(old sites, old team) {
    problem is :unmet_minimums(short)
      and short.extra_inspectors > 0
      and sharing.is_fewest_possible(
        old sites,
        permissions(old sites, old team),
        short.extra_inspectors,
      )
  }

  allowed = allowed_sites(check_team(sites, team))
  unmet = coverage.short_of_minimums(sites, allowed)
  if unmet.extra > 0 {
    names = positions.on_side(sites.map(site => site.name), unmet.bottleneck.sites, true)
    fail :unmet_minimums(Shortfall { sites: names, extra_inspectors: unmet.extra })
  }

  spread_out = spread.evenly(coverage.best(sites, allowed), allowed)
  if not audit.passes(spread_out, sites, allowed) { panic("the search finds the best chances") }
  districts = district.find(spread_out, sites.size)
  TeamPlan { sites, team, schedule: spread_out, districts }
}

// Returns each site's chance and remaining temptation, in the order that the sites were given.
pub fn TeamPlan.outlooks(self) -> List<Outlook> {
  claim never panics except ["deep recursion"]
  claim terminates
  claim result.size == @sites.size
  claim every at, outlook in result {
    outlook.site == @sites[at].name
      and outlook.chance.is_written(@sharing().share(at), @sharing().whole)
      and outlook.temptation.is_written(@sharing().payoff(@sites, at), @sharing().whole)
  }

  // No site is visited more often than was agreed.
  claim every at, outlook in result { is_within(outlook.chance, @sites[at].maximum) }

  proof plan_is_possible(self)

  outlooks_for(@sites, @schedule.site_shares(@sites.size), @schedule.whole)
}

// Returns the most that any site can expect to make by cheating, or none if there are no sites.
pub fn TeamPlan.largest_temptation(self) -> Fraction? {
  claim never panics except ["deep recursion"]
  claim terminates
  claim (result is none) == @sites.is_empty()
  claim if result is some(largest) {
    (any at in 0..@sites.size {
      largest.is_written(@sharing().payoff(@sites, at), @sharing().whole)
    }) and every at in 0..@sites.size { @sharing().payoff(@sites, at) <= largest.numerator() }
  }

  proof plan_is_possible(self)

  largest_temptation_for(@sites, @schedule.site_shares(@sites.size), @schedule.whole)
}

// Returns each inspector's chances, in the team's order. At a site, they add up to its own chance.
pub fn TeamPlan.workloads(self) -> List<Workload> {
  claim never panics
  claim terminates
  claim result.size == @team.size
  claim every who, load in result {
    load.inspector == @team[who].name
      and load.chances.size == @sites.size
      and every at, chance in load.chances {
        chance.is_written(@sharing().team[who][at], @sharing().whole)
      }
  }

  List.filled_by(@team.size, who => Workload {
    inspector: @team[who].name,
    chances: @schedule.shares[who].map(share => fraction.of(share, @schedule.whole)),
  })
}

// Draws one day's assignments, in the team's order. An idle inspector has no entry. Each inspector
// goes to each site with exactly the chance in their workload, and each district's day is
// independent of the others'. It takes no seed, since anyone who learned or guessed one would know
// every day's visits.
pub fn TeamPlan.draw(self) -> List<TeamVisit> uses Random {
  claim never panics except ["deep recursion"]

  // Each visit is by someone on the team, to a site that they may visit.
  claim every visit in result {
    any inspector in @team {
      inspector.name == visit.inspector and not is_barred(inspector, visit.site)
    }
  }

  claim every j in 0..result.size {
    every i in 0..j {
      not is_same_name(result[i].site, result[j].site)
        and not is_same_name(result[i].inspector, result[j].inspector)
    }
  }

  // It draws from the published chances once, which rounds each district by itself. The visits are
  // just those, in the team's order.
  claim district.draw.calls.size == 1
  claim never uses Random except [district.draw]
  claim any district.draw(rounded, districts, _) returned sent {
    rounded == @schedule and districts == @districts and result == @visits_for(sent)
  }

  sent = district.draw(@schedule, @districts, proof_only(@sites.size))
  var visits = List<TeamVisit>()
  for who, inspector in @team {
    invariant visits == @visits_for(sent[..who])
    invariant every visit in visits {
      any earlier in 0..who {
        sent[earlier] is some(at)
          and visit.inspector == @team[earlier].name
          and visit.site == @sites[at].name
      }
    }

    if sent[who] is some(at) {
      visits.push(TeamVisit { inspector: inspector.name, site: @sites[at].name })
    }
  }

  visits
}

// Returns the fewest extra inspectors, barred from nothing, with whom the team can give every site
// its minimum coverage and leave none anything to gain by cheating. If a maximum is too low to
// deter its site there's no such number, so it fails with `:undeterrable`. It never fails with
// `:unmet_minimums`.
pub fn extra_staff_to_deter(sites: [Site], team: [Inspector]) -> Int fails TeamProblem {
  spec allowed = permissions(sites, team)
  claim succeeds == (are_sound_together(sites, team) and undeterrable_names(sites).is_empty())
  claim if not are_sound_together(sites, team) {
    fails problem and says_why_unsound_together(problem, sites, team)
  }

  claim if fails problem and are_sound_together(sites, team) {
    problem is :undeterrable(left)
      and left.sites == undeterrable_names(sites)
      and sharing.is_fewest_to_curb(sites, allowed, left.needed)
  }

  claim if succeeds {
    any way: Sharing {
      way.is_possible(sites, allowed, result) and way.deters(sites)
    }
  }

  claim if succeeds {
    every rival: Sharing {
      not (rival.is_possible(sites, allowed, result - 1) and rival.deters(sites))
    }
  }

  needed = coverage.extra_to_curb(sites, allowed_sites(check_team(sites, team)))
  tempted = undeterrable_sites(sites)
  if not tempted.is_empty() { fail :undeterrable(Undeterrable { sites: tempted, needed }) }
  proof sharing.curbing_deters(sites, allowed, needed)
  needed
}

// Returns a row for each inspector, which says which sites they may visit.
fn allowed_sites(take spellings: Spellings) -> List<List<Bool>> {
  claim every sites: List<Site>, team: List<Inspector> {
    if (old spellings).are_of(sites, team) { result == permissions(sites, team) }
  }

  spellings.bars.map(bars => {
    barred = Set.of(bars.map(bar => bar[..]))
    spellings.sites.map(spelling => not barred.has(spelling))
  })
}
