// Sets inspection chances so that cutting corners pays as little as possible anywhere, and draws
// daily assignments with exactly those chances.

pub module

import big { Integer }
import ./allocation { Allocation }
import ./fraction
import ./lottery
import ./site

pub type Amount = site.Amount
pub type Rate = site.Rate
pub type Site = site.Site
pub type Fraction = fraction.Fraction

// Why there's no plan. `too_few_inspectors` holds the number that the minimums alone take.
pub type Problem = duplicate_name(Text) | too_few_inspectors(Int)

pub Problem is Shown {
  fn text(self) -> Text {
    match self {
      :duplicate_name(name) => "more than one site is named {name}"
      :too_few_inspectors(needed) =>
        "the sites' minimum coverage takes {needed.with_noun("inspector", "inspectors")}"
    }
  }
}

// Each site's daily chance of a visit, for a given staff.
pub type Plan {
  pub readonly sites: List<Site>,
  pub readonly inspectors: Int,
  allocation: Allocation,
}

// What a plan means for one site. `temptation` is what the site can expect to make by cheating for
// a day, in the unit of its gain. It's deterred if that's zero or less.
pub data Outlook { site: Text, chance: Fraction, temptation: Fraction }

// One inspector's assignment for a day. Inspectors are numbered from 0.
pub data Visit { inspector: Int, site: Text }

// Gives each site its minimum, and then raises coverage where cheating is most tempting until the
// staff is used up. An inspector makes at most one visit a day.
pub fn Plan.new(take sites: List<Site>, inspectors: Int) -> Plan fails Problem {
  require inspectors >= 0

  if repeated_name(sites) is some(name) { fail :duplicate_name(name) }
  allocated = allocation.allocate(sites, inspectors) catch e { fail :too_few_inspectors(e.needed) }
  Plan { sites, inspectors, allocation: allocated }
}

// A site that was listed twice could be visited twice in a day.
fn repeated_name(sites: [Site]) -> Text? {
  var seen = Set<Text>()
  for site in sites {
    if seen.has(site.name) { return site.name }
    seen.add(site.name)
  }

  none
}

// Returns each site's chance and remaining temptation, in the order that the sites were given.
pub fn Plan.outlooks(self) -> List<Outlook> {
  List.filled_by(@sites.size, at => Outlook {
    site: @sites[at].name,
    chance: fraction.of(@allocation.shares[at], @allocation.whole),
    temptation: fraction.of(@temptation_at(at), @allocation.whole),
  })
}

// Returns the most that any site can expect to make by cheating, or none if there are no sites.
pub fn Plan.largest_temptation(self) -> Fraction? {
  if @sites.is_empty() { return none }

  var largest = @temptation_at(0)
  for at in 1..@sites.size {
    temptation = @temptation_at(at)
    if temptation.compare(largest) > 0 { largest = temptation }
  }

  fraction.of(largest, @allocation.whole)
}

// Draws one day's assignments, in which each site has exactly the chance in its outlook. It takes
// no seed, since anyone who learned or guessed one would know every day's visits.
pub fn Plan.draw(self) -> List<Visit> uses Random {
  picked = lottery.draw(@allocation.shares, @allocation.whole)
  List.filled_by(picked.size, inspector => Visit {
    inspector,
    site: @sites[picked[inspector]].name,
  })
}

fn Plan.temptation_at(self, at: Size) -> Integer {
  @sites[at].temptation(@allocation.shares[at], @allocation.whole)
}

// Returns the fewest inspectors whose plan leaves no site anything to gain by cheating, and gives
// each its minimum coverage.
pub fn staff_to_deter(sites: [Site]) -> Int { allocation.staff_to_deter(sites) }
