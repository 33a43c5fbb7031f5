// Why the search in allocation.stet uses up exactly the staff, why its counts of staff are right,
// and why its divisions leave no remainder.
part of allocation

spec fn total_for(sites: [Site], level: Int, whole: Int) -> Int {
  sites.sum(site => site.share_for(level, whole))
}

// No site's share at this level was rounded.
spec fn is_exact(sites: [Site], level: Int, whole: Int) -> Bool {
  every site in sites {
    site.is_minimum(site.least(whole), whole)
      and site.is_maximum(site.most(whole), whole)
      and site.is_at(level, site.share_for(level, whole), whole)
  }
}

proof fn maximums_are_exact(sites: [Site], whole: Int) {
  require every site in sites { is_multiple(whole, site.maximum.days) }
  claim every site in sites { site.is_maximum(site.most(whole), whole) }
}

spec fn has_turning_points(levels: [Integer], site: Site, whole: Int) -> Bool {
  (any level in levels { level.value() == site.payoff(site.least(whole), whole) })
    and any level in levels { level.value() == site.payoff(site.most(whole), whole) }
}

// No site has a turning point strictly between the two levels.
spec fn is_straight(sites: [Site], low: Int, high: Int, whole: Int) -> Bool {
  every site in sites {
    not (low < site.payoff(site.least(whole), whole) < high)
      and not (low < site.payoff(site.most(whole), whole) < high)
  }
}

// Nothing that gives every site its minimum takes less than the minimums do.
proof fn minimums_take_least(sites: [Site], level: Int, whole: Int, rival: Split, inspectors: Int) {
  require whole > 0
  require every site in sites { site.is_minimum(site.share_for(level, whole), whole) }
  claim if rival.is_possible(sites, inspectors) {
    total_for(sites, level, whole) <= inspectors * whole
  }

  if not rival.is_possible(sites, inspectors) { return }
  ours = sites.map(site => site.share_for(level, whole))
  split.sums_compare(ours, whole, rival.shares, rival.whole)
  prove ours.sum() * rival.whole <= inspectors * whole * rival.whole
}

proof fn minimums_take_this_staff(sites: [Site], level: Int, whole: Int, staff: Int) {
  require whole > 0 and is_exact(sites, level, whole)
  require every site in sites { site.is_minimum(site.share_for(level, whole), whole) }
  require (staff - 1) * whole < total_for(sites, level, whole) <= staff * whole
  claim split.is_fewest_possible(sites, staff)

  ours = Split { whole, shares: sites.map(site => site.share_for(level, whole)) }
  prove ours.is_possible(sites, staff)
  prove every rival: Split { not rival.is_possible(sites, staff - 1) } by {
    minimums_take_least(sites, level, whole, rival, staff - 1)
  }
}

// Between turning points, the total at a weighted mean of two levels is that mean of their totals.
proof fn totals_blend(sites: [Site], low: Int, high: Int, whole: Int, a: Int, b: Int) {
  require whole > 0 and low <= high and a >= 0 and b > 0
  require is_straight(sites, low, high, whole)
  require is_exact(sites, low, whole) and is_exact(sites, high, whole)
  require is_exact(sites, low * a + high * b, whole * (a + b))
  claim total_for(sites, low * a + high * b, whole * (a + b))
    == total_for(sites, low, whole) * a + total_for(sites, high, whole) * b

  site = sites.last() else return
  totals_blend(sites[..sites.size - 1], low, high, whole, a, b)
  (level, finer) = (low * a + high * b, whole * (a + b))
  (x, y) = (site.share_for(low, whole), site.share_for(high, whole))
  shares_blend(site, low, high, whole, a, b, x, y, site.least(whole), site.most(whole))
  share_is_unique(site, level, finer, x * a + y * b, site.share_for(level, finer))
}

proof fn shares_blend(
  site: Site,
  low: Int,
  high: Int,
  whole: Int,
  a: Int,
  b: Int,
  x: Int,
  y: Int,
  least: Int,
  most: Int,
) {
  require whole > 0 and low <= high and a >= 0 and b > 0
  require site.is_minimum(least, whole) and site.is_maximum(most, whole)
  require not (low < site.payoff(least, whole) < high)
    and not (low < site.payoff(most, whole) < high)
  require site.is_at(low, x, whole) and site.is_at(high, y, whole)
  claim site.is_at(low * a + high * b, x * a + y * b, whole * (a + b))

  (level, share, finer) = (low * a + high * b, x * a + y * b, whole * (a + b))
  prove site.payoff(share, finer) == site.payoff(x, whole) * a + site.payoff(y, whole) * b
  prove least <= x <= most and least <= y <= most
}

proof fn share_is_unique(site: Site, level: Int, whole: Int, x: Int, y: Int) {
  require site.is_at(level, x, whole) and site.is_at(level, y, whole)
  claim x == y
}

proof fn level_zero_curbs(sites: [Site], whole: Int, staff: Int) {
  require whole > 0 and is_exact(sites, 0, whole) and total_for(sites, 0, whole) <= staff * whole
  claim any way: Split { way.is_possible(sites, staff) and way.curbs(sites) }

  ours = Split { whole, shares: sites.map(site => site.share_for(0, whole)) }
  prove ours.is_possible(sites, staff) and ours.curbs(sites)
}

proof fn level_zero_takes_least(sites: [Site], whole: Int, rival: Split, staff: Int) {
  require whole > 0 and is_exact(sites, 0, whole)
  claim if rival.is_possible(sites, staff) and rival.curbs(sites) {
    total_for(sites, 0, whole) <= staff * whole
  }

  if not (rival.is_possible(sites, staff) and rival.curbs(sites)) { return }
  ours = sites.map(site => site.share_for(0, whole))
  prove every at in 0..sites.size { ours[at] * rival.whole <= rival.shares[at] * whole } by {
    split.curbing_takes_least(sites[at], ours[at], whole, rival.shares[at], rival.whole)
  }

  split.sums_compare(ours, whole, rival.shares, rival.whole)
  prove ours.sum() * rival.whole <= staff * whole * rival.whole
}

spec fn stakes_divide(sites: [Site], number: Int) -> Bool {
  every site in sites { site.stake_divides(number) }
}

spec fn divides_evenly(sites: [Site], level: Int, whole: Int) -> Bool {
  every site in sites { site.divides_evenly(level, whole) }
}

// Each minimum or maximum share is a whole number, and every stake divides those and a whole day.
spec fn is_fine_enough(sites: [Site], whole: Int) -> Bool {
  whole > 0 and stakes_divide(sites, whole) and every site in sites {
    is_multiple(whole, site.minimum.days)
      and stakes_divide(sites, site.least(whole))
      and is_multiple(whole, site.maximum.days)
      and stakes_divide(sites, site.most(whole))
  }
}

proof fn product_is_fine_enough(sites: [Site], stakes: Int, periods: Int) {
  require stakes > 0 and stakes_divide(sites, stakes)
  require periods > 0 and every site in sites {
    is_multiple(periods, site.minimum.days) and is_multiple(periods, site.maximum.days)
  }

  claim is_fine_enough(sites, stakes * periods)

  prove every site in sites {
    is_multiple(stakes * periods, site.minimum.days)
      and stakes_divide(sites, site.least(stakes * periods))
  } by {
    spec times = periods / site.minimum.days * site.minimum.visits
    prove site.least(stakes * periods) == stakes * times
  }

  prove every site in sites {
    is_multiple(stakes * periods, site.maximum.days)
      and stakes_divide(sites, site.most(stakes * periods))
  } by {
    spec times = periods / site.maximum.days * site.maximum.visits
    prove site.most(stakes * periods) == stakes * times
  }
}

proof fn stakes_divide_payoff(sites: [Site], site: Site, share: Int, whole: Int) {
  require stakes_divide(sites, share) and stakes_divide(sites, whole)
  claim stakes_divide(sites, site.payoff(share, whole))
}

proof fn blend_divides_evenly(sites: [Site], low: Int, high: Int, whole: Int, a: Int, b: Int) {
  require divides_evenly(sites, low, whole) and divides_evenly(sites, high, whole)
  claim divides_evenly(sites, low * a + high * b, whole * (a + b))
}
