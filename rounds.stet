// Sets inspection chances so that cutting corners pays as little as possible anywhere, and draws
// daily assignments with exactly those chances.
//
// This file has the calls for a plain staff, and team.stet has those for a named team.

pub module

part team, checks, soundness, terms, theorems

import big { Integer }
import unicode
import ./allocation { Allocation }
import ./audit
import ./coverage
import ./district { District }
import ./fraction
import ./grid
import ./lottery
import ./positions
import ./roster
import ./schedule { Schedule }
import ./sharing
import ./site
import ./split
import ./spread

pub type Amount = site.Amount
pub type Rate = site.Rate
pub type Site = site.Site
pub type Fraction = fraction.Fraction

// Any chances at all, for a claim to compare a plan with.
pub type Split = split.Split

// Why there's no plan, or no staff that deters everyone. `too_few_inspectors` holds the number that
// the minimums alone take.
pub type Problem =
  | duplicate_name(Text)
  | minimum_above_maximum(Text)
  | too_few_inspectors(Int)
  | undeterrable(Undeterrable)

// The sites whose maximums are too low to deter them, in the order that they were given. `needed`
// is the fewest inspectors, or extra inspectors for a team, who can give those their maximums, and
// deter the rest and meet their minimums.
pub data Undeterrable { sites: List<Text>, needed: Int }

pub Problem is Shown {
  fn text(self) -> Text {
    match self {
      :duplicate_name(name) => "more than one site is named {name}"
      :minimum_above_maximum(name) => "the minimum coverage of {name} is above its maximum"
      :too_few_inspectors(needed) =>
        "the sites' minimum coverage takes {needed.with_noun("inspector", "inspectors")}"
      :undeterrable(left) =>
        "no staff can deter {left.sites.join(", ")} within the maximum coverage"
    }
  }
}

// Each site's daily chance of a visit, for a given staff.
pub type Plan {
  pub readonly sites: List<Site>,
  pub readonly inspectors: Int,
  allocation: Allocation,
}
  claim has_distinct_names(@sites)
  claim @allocation.is_balanced(@sites, @inspectors)

// What a plan means for one site. `temptation` is what the site can expect to make by cheating for
// a day, in the unit of its gain. It's deterred if that's zero or less.
pub data Outlook { site: Text, chance: Fraction, temptation: Fraction }

// One inspector's assignment for a day. Inspectors are numbered from 0.
pub data Visit { inspector: Int, site: Text }

// Gives each site its minimum, and then raises coverage where cheating is most tempting until the
// staff is used up, but never past a site's maximum. An inspector makes at most one visit a day.
pub fn Plan.new(take sites: List<Site>, inspectors: Int) -> Plan fails Problem {
  require inspectors >= 0
  claim never panics except ["deep recursion"]
  claim terminates
  claim if succeeds {
    result.sites == old sites and result.inspectors == inspectors
  }

  // It only refuses sites that share a name, or whose minimums this staff can't meet in any way.
  claim if fails and has_distinct_names(old sites) {
    every rival: Split { not rival.is_possible(old sites, inspectors) }
  }

  // A refusal names a site that's listed twice or whose minimum is above its maximum, or else the
  // fewest inspectors who can meet the minimums.
  claim if not are_sound(old sites) { fails problem and says_why_unsound(problem, old sites) }
  claim if fails problem and are_sound(old sites) {
    problem is :too_few_inspectors(needed)
      and needed > inspectors
      and split.is_fewest_possible(old sites, needed)
  }

  check_sites(sites)
  allocated = allocation.allocate(sites, inspectors) catch e { fail :too_few_inspectors(e.needed) }
  Plan { sites, inspectors, allocation: allocated }
}

// Returns each site's chance and remaining temptation, in the order that the sites were given.
pub fn Plan.outlooks(self) -> List<Outlook> {
  claim never panics except ["deep recursion"]
  claim terminates
  claim result.size == @sites.size
  claim every at, outlook in result {
    outlook.site == @sites[at].name
      and outlook.chance.is_written(@split().shares[at], @split().whole)
      and outlook.temptation.is_written(@split().payoff(@sites, at), @split().whole)
  }

  // No site is visited more often than was agreed.
  claim every at, outlook in result { is_within(outlook.chance, @sites[at].maximum) }

  outlooks_for(@sites, @allocation.shares, @allocation.whole)
}

// Returns the most that any site can expect to make by cheating, or none if there are no sites.
pub fn Plan.largest_temptation(self) -> Fraction? {
  claim never panics except ["deep recursion"]
  claim terminates
  claim (result is none) == @sites.is_empty()
  claim if result is some(largest) {
    (any at in 0..@sites.size {
      largest.is_written(@split().payoff(@sites, at), @split().whole)
    }) and every at in 0..@sites.size { @split().payoff(@sites, at) <= largest.numerator() }
  }

  largest_temptation_for(@sites, @allocation.shares, @allocation.whole)
}

// Draws one day's assignments, in rising order of inspector. Each site has exactly the chance in
// its outlook, and every inspector is equally likely to be the one who goes. It takes no seed,
// since anyone who learned or guessed one would know every day's visits.
pub fn Plan.draw(self) -> List<Visit> uses Random {
  claim never panics
  claim result.size <= @inspectors
  claim every visit in result { 0 <= visit.inspector < @inspectors }
  claim every j in 0..result.size {
    every i in 0..j { result[i].inspector < result[j].inspector }
  }

  claim every j in 0..result.size {
    every i in 0..j { not is_same_name(result[i].site, result[j].site) }
  }

  // It draws one order, one start and one roster, and nothing else is left to chance. lottery.stet
  // shows that no order or start is favored, and roster.stet that no roster or inspector is.
  claim lottery.random_order.calls.size == 1 and lottery.random_below.calls.size == 1
  claim roster.draw.calls.size == 1
  claim never uses Random except [lottery.random_order, lottery.random_below, roster.draw]

  // The order and the start decide whether a site is visited.
  claim any lottery.random_order(count) returned order {
    any lottery.random_below(starts) returned start {
      count == @sites.size and starts.value() == @split().whole and every at, site in @sites {
        result.any(visit => visit.site == site.name) == @is_visited(at, order, start.value())
      }
    }
  }

  // Whatever the order is, the fraction of the starts that lead to a visit is the published chance.
  claim every order: List<Size> {
    every at, outlook in @outlooks() {
      outlook.site == @sites[at].name
        and outlook.chance.is_written(@starts_with_visit(at, order), @split().whole)
    }
  } by {
    lottery.chance_is_exact(at, @allocation.shares, @allocation.whole, order)
  }

  // The lottery is run on the published chances, and there's one visit for each site that it picks.
  claim lottery.draw.calls.size == 1
  claim any lottery.draw(shares, whole) returned picked {
    shares.map(share => share.value()) == @split().shares
      and whole.value() == @split().whole
      and result.size == picked.size
  }

  // The sites are settled before the roster is drawn from the whole staff, and each goes to the
  // inspector that it names. So it doesn't matter what order the lottery returns them in.
  claim before roster.draw(count, staff) {
    staff == @inspectors and any lottery.draw(_, _) returned picked { count == picked.size }
  }

  claim any lottery.draw(_, _) returned picked {
    any roster.draw(_, _) returned sent {
      every at in 0..picked.size {
        result.any(visit => visit.inspector == sent[at] and visit.site == @sites[picked[at]].name)
      }
    }
  }

  picked = lottery.draw(@allocation.shares, @allocation.whole)
  prove every at, site in @sites {
    picked.has(at) == any i in 0..picked.size { @sites[picked[i]].name == site.name }
  }

  sent = roster.draw(picked.size, @inspectors)
  var visits =
    List.filled_by(picked.size, at => Visit { inspector: sent[at], site: @sites[picked[at]].name })

  visits.sort_by_int(visit => visit.inspector)
  visits
}

fn outlooks_for(sites: [Site], shares: [Integer], whole: Integer) -> List<Outlook> {
  proved require shares.size == sites.size and whole.value() > 0
  claim result.size == sites.size
  claim every at, outlook in result {
    outlook.site == sites[at].name
      and outlook.chance.is_written(shares[at].value(), whole.value())
      and outlook.temptation.is_written(
        sites[at].payoff(shares[at].value(), whole.value()),
        whole.value(),
      )
  }

  List.filled_by(sites.size, at => Outlook {
    site: sites[at].name,
    chance: fraction.of(shares[at], whole),
    temptation: fraction.of(sites[at].temptation(shares[at], whole), whole),
  })
}

fn largest_temptation_for(sites: [Site], shares: [Integer], whole: Integer) -> Fraction? {
  proved require shares.size == sites.size and whole.value() > 0

  spec given = Split { whole: whole.value(), shares: shares.map(share => share.value()) }
  claim (result is none) == sites.is_empty()
  claim if result is some(largest) {
    (any at in 0..sites.size { largest.is_written(given.payoff(sites, at), given.whole) })
      and every at in 0..sites.size { given.payoff(sites, at) <= largest.numerator() }
  }

  if sites.is_empty() { return none }

  var largest = sites[0].temptation(shares[0], whole)
  for at in 1..sites.size {
    invariant any i in 0..at { largest.value() == given.payoff(sites, i) }
    invariant every i in 0..at { given.payoff(sites, i) <= largest.value() }

    temptation = sites[at].temptation(shares[at], whole)
    if temptation.compare(largest) > 0 { largest = temptation }
  }

  fraction.of(largest, whole)
}

// Returns the fewest inspectors whose plan leaves no site anything to gain by cheating, and gives
// each its minimum coverage. If a maximum is too low to deter its site there's no such number, so
// it fails with `:undeterrable`. It never fails with `:too_few_inspectors`.
pub fn staff_to_deter(sites: [Site]) -> Int fails Problem {
  claim never panics except ["deep recursion"]
  claim terminates
  claim succeeds == (are_sound(sites) and undeterrable_names(sites).is_empty())
  claim if not are_sound(sites) { fails problem and says_why_unsound(problem, sites) }
  claim if fails problem and are_sound(sites) {
    problem is :undeterrable(left)
      and left.sites == undeterrable_names(sites)
      and split.is_fewest_to_curb(sites, left.needed)
  }

  claim if succeeds {
    any way: Split { way.is_possible(sites, result) and way.deters(sites) }
  }

  claim if succeeds {
    every rival: Split {
      not (rival.is_possible(sites, result - 1) and rival.deters(sites))
    }
  }

  check_sites(sites)
  needed = allocation.staff_to_curb(sites)
  tempted = undeterrable_sites(sites)
  if not tempted.is_empty() { fail :undeterrable(Undeterrable { sites: tempted, needed }) }
  proof split.curbing_deters(sites, needed)
  needed
}

fn undeterrable_sites(sites: [Site]) -> List<Text> {
  claim result == undeterrable_names(sites)

  sites.filter(site => not site.can_be_deterred()).map(site => site.name)
}
