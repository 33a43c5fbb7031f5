// Plans for a named team, whose inspectors can't all go everywhere.
part of rounds

// `barred_from` has the names of the sites that this inspector may not visit.
pub data Inspector { name: Text, barred_from: List<Text> = [] }

// Why there's no plan for a team. If several of these apply, the first is given.
pub type TeamProblem =
  | duplicate_name(Text)
  | duplicate_inspector(Text)
  | unknown_site(Bar)
  | unmet_minimums(Shortfall)

pub data Bar { inspector: Text, site: Text }

// The sites whose minimums the team is furthest from meeting, in the order that they were given,
// and how many extra inspectors, barred from nothing, would meet every minimum.
pub data Shortfall { sites: List<Text>, extra_inspectors: Int }

pub TeamProblem is Shown {
  fn text(self) -> Text {
    match self {
      :duplicate_name(name) => "{Problem.duplicate_name(name)}"
      :duplicate_inspector(name) => "more than one inspector is named {name}"
      :unknown_site(bar) => "{bar.inspector} is barred from {bar.site}, but no site has that name"
      :unmet_minimums(short) => {
        more = short.extra_inspectors.with_noun("more inspector", "more inspectors")
        "the minimum coverage of {short.sites.join(", ")} takes {more}"
      }
    }
  }
}

// Each site's daily chance of a visit, and each inspector's chance of being the one who goes.
pub type TeamPlan {
  pub readonly sites: List<Site>,
  pub readonly team: List<Inspector>,
  schedule: Schedule,
}

// One inspector's daily chance of going to each site, in the order that the sites were given.
pub data Workload { inspector: Text, chances: List<Fraction> }

// One inspector's assignment for a day.
pub data TeamVisit { inspector: Text, site: Text }

// Gives each site its minimum, and then makes the largest temptation as small as the bars allow,
// then the second largest, and so on. Each site is then shared among the inspectors as evenly as
// the bars allow. An inspector makes at most one visit a day.
pub fn TeamPlan.new(take sites: List<Site>, take team: List<Inspector>) -> TeamPlan
    fails TeamProblem {
  allowed = allowed_sites(sites, team)
  covered = coverage.best(sites, allowed) catch unmet {
    var names = List<Text>()
    for at, site in sites {
      if unmet.is_short[at] { names.push(site.name) }
    }

    fail :unmet_minimums(Shortfall { sites: names, extra_inspectors: unmet.extra })
  }

  TeamPlan { sites, team, schedule: spread.evenly(covered, allowed) }
}

// Returns each site's chance and remaining temptation, in the order that the sites were given.
pub fn TeamPlan.outlooks(self) -> List<Outlook> {
  outlooks_for(@sites, @schedule.site_shares(@sites.size), @schedule.whole)
}

// Returns the most that any site can expect to make by cheating, or none if there are no sites.
pub fn TeamPlan.largest_temptation(self) -> Fraction? {
  largest_temptation_for(@sites, @schedule.site_shares(@sites.size), @schedule.whole)
}

// Returns each inspector's chances, in the team's order. At a site, they add up to its own chance.
pub fn TeamPlan.workloads(self) -> List<Workload> {
  List.filled_by(@team.size, who => Workload {
    inspector: @team[who].name,
    chances: @schedule.shares[who].map(share => fraction.of(share, @schedule.whole)),
  })
}

// Draws one day's assignments, in the team's order. An idle inspector has no entry. Each inspector
// goes to each site with exactly the chance in their workload. It takes no seed, since anyone who
// learned or guessed one would know every day's visits.
pub fn TeamPlan.draw(self) -> List<TeamVisit> uses Random {
  sent = rounding.draw(@schedule, @sites.size)
  var visits = List<TeamVisit>()
  for who, inspector in @team {
    if sent[who] is some(at) {
      visits.push(TeamVisit { inspector: inspector.name, site: @sites[at].name })
    }
  }

  visits
}

// Returns the fewest extra inspectors, barred from nothing, with whom the team can give every site
// its minimum coverage and leave none anything to gain by cheating. It never fails with
// `:unmet_minimums`.
pub fn extra_staff_to_deter(sites: [Site], team: [Inspector]) -> Int fails TeamProblem {
  coverage.extra_to_deter(sites, allowed_sites(sites, team))
}

// Checks the names, and returns a row for each inspector that says which sites they may visit.
fn allowed_sites(sites: [Site], team: [Inspector]) -> List<List<Bool>> fails TeamProblem {
  if repeated_name(sites) is some(name) { fail :duplicate_name(name) }
  if first_repeat(team.map(inspector => inspector.name[..])) is some(who) {
    fail :duplicate_inspector(team[who].name)
  }

  spellings = sites.map(site => unicode.nfc(site.name))
  listed = Set.of(spellings)
  var allowed = List<List<Bool>>()
  for inspector in team {
    bars = inspector.barred_from.map(name => unicode.nfc(name))
    if bars.find_where(bar => not listed.has(bar)) is some(at) {
      fail :unknown_site(Bar { inspector: inspector.name, site: inspector.barred_from[at] })
    }

    barred = Set.of(bars)
    allowed.push(spellings.map(spelling => not barred.has(spelling)))
  }

  allowed
}
