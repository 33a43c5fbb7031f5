// The lists of 5,000 sites' fractions that are ranked.
import random
import rounds { Fraction, Outlook, Plan, TeamPlan }
import ./bars { Bars }
import ./numbered

// Plans for a plain staff, and lists the most tempted sites first.
pub fn most_tempted() -> List<Outlook> {
  var ranked = Plan.new(numbered.sites(5000), 250).outlooks()
  ranked.sort_with((a, b) => a.temptation.compare(b.temptation) > 0)
  ranked
}

// Each list of fractions that either kind of plan publishes, with its name.
pub fn published_lists() -> List<(Text, List<Fraction>)> {
  var rng = random.new(1), lists = List<(Text, List<Fraction>)>()
  sites = numbered.with_close_gains(5000)
  team = TeamPlan.new(sites, Bars.one_each.team(2, sites, edit rng))
  for (kind, outlooks) in [
    ("a team", team.outlooks()),
    ("a staff", Plan.new(sites, 250).outlooks()),
  ] {
    lists.push(("{kind}'s chances", outlooks.map(outlook => outlook.chance)))
    lists.push(("{kind}'s temptations", outlooks.map(outlook => outlook.temptation)))
  }

  lists.push(("the inspectors' chances", team.workloads().flat_map(load => load.chances)))
  lists
}

pub fn ranked(take fractions: List<Fraction>) -> List<Fraction> {
  fractions.sort_with((a, b) => a.compare(b) < 0)
  fractions
}
