// What the claims mean by a way to use the staff, and why a balanced one is the best. None of this
// is compiled.
import ./site { Rate, Site }

// Any chances at all: site `at` has `shares[at] / whole`.
pub spec data Split { whole: Int, shares: List<Int> }

// Every site gets from its minimum to its maximum, and that takes at most this many inspectors.
pub spec fn Split.is_possible(self, sites: [Site], inspectors: Int) -> Bool {
  @whole > 0
    and @shares.size == sites.size
    and (every at in 0..sites.size { sites[at].allows(@shares[at], @whole) })
    and @shares.sum() <= inspectors * @whole
}

// This many inspectors can meet every minimum, and one fewer can't.
pub spec fn is_fewest_possible(sites: [Site], inspectors: Int) -> Bool {
  (any way: Split { way.is_possible(sites, inspectors) })
    and every rival: Split { not rival.is_possible(sites, inspectors - 1) }
}

// The sites are as near to one level of temptation as they can be, and the staff is used up unless
// no site could use more.
pub spec fn Split.is_balanced(self, sites: [Site], inspectors: Int, level: Int) -> Bool {
  @is_possible(sites, inspectors)
    and (every at in 0..sites.size { sites[at].is_at(level, @shares[at], @whole) })
    and (@shares.sum() == inspectors * @whole
      or every at in 0..sites.size { not sites[at].could_use_more(@shares[at], @whole) })
}

pub spec fn Split.deters(self, sites: [Site]) -> Bool {
  every at in 0..sites.size { @payoff(sites, at) <= 0 }
}

// It deters every site, apart from any that have all the visits that their maximums allow.
pub spec fn Split.curbs(self, sites: [Site]) -> Bool {
  @shares.size == sites.size
    and every at in 0..sites.size { sites[at].is_curbed(@shares[at], @whole) }
}

// This many inspectors can meet every minimum and curb every site, and one fewer can't.
pub spec fn is_fewest_to_curb(sites: [Site], inspectors: Int) -> Bool {
  (any way: Split { way.is_possible(sites, inspectors) and way.curbs(sites) })
    and every rival: Split {
      not (rival.is_possible(sites, inspectors - 1) and rival.curbs(sites))
    }
}

// The temptation of site `at`, times `whole`.
pub spec fn Split.payoff(self, sites: [Site], at: Int) -> Int {
  if 0 <= at < min(sites.size, @shares.size) { sites[at].payoff(@shares[at], @whole) } else { 0 }
}

// This leaves some site with a temptation of at least `top / bottom`.
pub spec fn Split.tempts(self, sites: [Site], top: Int, bottom: Int) -> Bool {
  any at in 0..sites.size { @payoff(sites, at) * bottom >= top * @whole }
}

// If the rival leaves a smaller temptation at site `at`, it leaves a larger one at a site where
// ours is at least as large.
pub spec fn Split.is_unbeaten_at(self, at: Int, rival: Split, sites: [Site]) -> Bool {
  rival.payoff(sites, at) * @whole >= @payoff(sites, at) * rival.whole
    or any other in 0..sites.size {
      @payoff(sites, other) >= @payoff(sites, at)
        and rival.payoff(sites, other) * @whole > @payoff(sites, other) * rival.whole
    }
}

// Whichever site a balanced split leaves tempted, any rival leaves one that's at least as tempted.
pub proof fn balanced_is_best(
  ours: Split,
  rival: Split,
  sites: [Site],
  inspectors: Int,
  level: Int,
  worst: Int,
) {
  require ours.is_balanced(sites, inspectors, level) and rival.is_possible(sites, inspectors)
  require 0 <= worst < sites.size
  claim rival.tempts(sites, ours.payoff(sites, worst), ours.whole)

  balanced_is_unbeaten(ours, rival, sites, inspectors, level, worst)
}

// To do better at one site and no worse at any that's as tempted, a rival needs more for that site
// and as much for each that's above its minimum, and the staff is already used up.
pub proof fn balanced_is_unbeaten(
  ours: Split,
  rival: Split,
  sites: [Site],
  inspectors: Int,
  level: Int,
  worst: Int,
) {
  require ours.is_balanced(sites, inspectors, level) and rival.is_possible(sites, inspectors)
  require 0 <= worst < sites.size
  claim ours.is_unbeaten_at(worst, rival, sites)

  if ours.is_unbeaten_at(worst, rival, sites) { return }
  less_tempted_takes_more(
    sites[worst],
    ours.shares[worst],
    ours.whole,
    rival.shares[worst],
    rival.whole,
  )

  // More visits would help that site, so it's within the level, and every site that's above its
  // minimum is at least as tempted.
  prove ours.payoff(sites, worst) <= level
  prove every at in 0..sites.size {
    ours.shares[at] * rival.whole <= rival.shares[at] * ours.whole
  } by {
    takes_as_much(sites[at], ours.shares[at], ours.whole, rival.shares[at], rival.whole)
  }

  sums_compare(ours.shares, ours.whole, rival.shares, rival.whole)
}

pub proof fn less_tempted_takes_more(
  site: Site,
  share: Int,
  whole: Int,
  other: Int,
  other_whole: Int,
) {
  require whole > 0 and other_whole > 0 and site.allows(other, other_whole)
  require site.payoff(other, other_whole) * whole < site.payoff(share, whole) * other_whole
  claim share * other_whole < other * whole and site.could_use_more(share, whole)
}

pub proof fn takes_as_much(site: Site, share: Int, whole: Int, other: Int, other_whole: Int) {
  require whole > 0 and other_whole > 0 and site.allows(other, other_whole)
  require site.is_minimum(share, whole)
    or (site.gain + site.penalty > 0
      and site.payoff(other, other_whole) * whole <= site.payoff(share, whole) * other_whole)
  claim share * other_whole <= other * whole
}

// No share that's allowed and keeps the temptation within the level is a smaller chance.
pub proof fn level_takes_least(
  site: Site,
  level: Int,
  share: Int,
  whole: Int,
  other: Int,
  other_whole: Int,
) {
  require whole > 0 and other_whole > 0
  require site.is_at(level, share, whole) and site.allows(other, other_whole)
  require site.payoff(other, other_whole) * whole <= level * other_whole
  claim share * other_whole <= other * whole
}

// If every site can be deterred, then curbing them is the same as deterring them. If not, no
// possible split deters them all.
pub proof fn curbing_deters(sites: [Site], inspectors: Int) {
  claim every way: Split {
    if way.is_possible(sites, inspectors) {
      way.deters(sites) == (way.curbs(sites) and every site in sites { site.is_deterrable() })
    }
  } by {
    prove every at in 0..sites.size {
      (way.payoff(sites, at) <= 0)
        == (sites[at].is_deterrable() and sites[at].is_curbed(way.shares[at], way.whole))
    } by {
      maximum_tempts_least(sites[at], way.shares[at], way.whole)
    }
  }
}

pub proof fn maximum_tempts_least(site: Site, share: Int, whole: Int) {
  require whole > 0 and site.allows(share, whole)
  claim (site.payoff(share, whole) <= 0) == (site.is_deterrable() and site.is_curbed(share, whole))

  Rate { visits, days } = site.maximum
  unused = whole * visits - share * days
  prove site.payoff(share, whole) * days
    == site.payoff(visits, days) * whole + unused * (site.gain + site.penalty)
}

// No share that's allowed and curbs the site is a smaller chance than the one at level zero.
pub proof fn curbing_takes_least(site: Site, share: Int, whole: Int, other: Int, other_whole: Int) {
  require whole > 0 and other_whole > 0
  require site.is_at(0, share, whole) and site.allows(other, other_whole)
  require site.is_curbed(other, other_whole)
  claim share * other_whole <= other * whole

  if not site.is_maximum(other, other_whole) {
    level_takes_least(site, 0, share, whole, other, other_whole)
  }
}

// If no chance in `a` is above the one in `b`, nor is their sum, and it's below if any of them is.
pub proof fn sums_compare(a: [Int], a_whole: Int, b: [Int], b_whole: Int) {
  require a.size == b.size and every at in 0..a.size { a[at] * b_whole <= b[at] * a_whole }
  claim a.sum() * b_whole <= b.sum() * a_whole
  claim if any at in 0..a.size { a[at] * b_whole < b[at] * a_whole } {
    a.sum() * b_whole < b.sum() * a_whole
  }

  if a.size > 0 {
    sums_compare(a[..a.size - 1], a_whole, b[..b.size - 1], b_whole)
  }
}
