// Divides the inspectors' time among the sites. site.stet explains `whole` and shares.
//
// Raising coverage wherever cheating is most tempting brings the most tempted sites down together,
// to one *level* of temptation. So rather than take those steps, this finds the level at which they
// would use up the staff.
part proofs/allocation

import big { Integer }
import ./exact { is_multiple }
import ./site { Site, all_have_room }
import ./split { Split }

// The shares are in the order of the sites.
pub type Allocation {
  pub readonly whole: Integer,
  pub readonly shares: List<Integer>,
  pub readonly level: ProofOnly<Integer>,
}

pub spec fn Allocation.split(self) -> Split {
  Split { whole: @whole.value(), shares: @shares.map(share => share.value()) }
}

pub spec fn Allocation.is_balanced(self, sites: [Site], inspectors: Int) -> Bool {
  @split().is_balanced(sites, inspectors, @level.value())
}

// The sites' minimums alone take `needed` inspectors.
pub data Understaffed { needed: Int }

pub fn allocate(sites: [Site], inspectors: Int) -> Allocation fails Understaffed {
  proved require all_have_room(sites)
  claim never panics except ["deep recursion"]
  claim if succeeds { result.is_balanced(sites, inspectors) }
  claim if fails {
    every rival: Split { not rival.is_possible(sites, inspectors) }
  }

  claim if fails Understaffed { needed } {
    needed > inspectors and split.is_fewest_possible(sites, needed)
  }

  whole = parts_in_a_day(sites)
  supply = whole.mul_int(inspectors)
  levels = turning_points(sites, whole)
  var low = 0, high = levels.size - 1

  least = total_at(sites, levels[high], whole)
  if least.compare(supply) > 0 {
    needed = staff_for(least, whole)
    proof minimums_take_this_staff(sites, levels[high].value(), whole.value(), needed)
    fail Understaffed { needed }
  }

  most = total_at(sites, levels[low], whole)
  if most.compare(supply) <= 0 { return allocation_at(sites, levels[low], whole) }

  while high - low > 1 {
    // The staff can reach the high level, but not the low one.
    invariant total_for(sites, levels[high].value(), whole.value())
      <= supply.value()
      < total_for(sites, levels[low].value(), whole.value())

    middle = (low + high) / 2
    is_in_reach = total_at(sites, levels[middle], whole).compare(supply) <= 0
    if is_in_reach { high = middle } else { low = middle }
  }

  interpolate(sites, levels[low], levels[high], whole, inspectors)
}

// The levels at which some site's share starts or stops changing, in order. Zero is there too, so
// that the list is never empty.
fn turning_points(sites: [Site], whole: Integer) -> List<Integer> {
  proved require is_fine_enough(sites, whole.value())
  claim never panics except ["deep recursion"]
  claim every level in result { stakes_divide(sites, level.value()) }
  claim result.size > 0
  claim every j in 0..result.size {
    every i in 0..j { result[i].value() <= result[j].value() }
  }

  claim every site in sites { has_turning_points(result, site, whole.value()) }

  var levels: List<Integer> = [Integer.from_int(0)]
  for at, site in sites {
    invariant every done in sites[..at] { has_turning_points(levels, done, whole.value()) }

    // Every stake divides the two shares, and so it divides the temptation at each.
    proof stakes_divide_payoff(sites, site, site.least(whole.value()), whole.value())
    proof stakes_divide_payoff(sites, site, site.most(whole.value()), whole.value())
    levels.push(site.temptation(site.minimum_share(whole), whole))
    levels.push(site.temptation(site.maximum_share(whole), whole))
  }

  levels.sort_with((a, b) => a.compare(b) < 0)
  levels
}

// Between neighboring turning points the total is a straight line, so the level that takes exactly
// `supply` is a weighted mean of the two. This multiplies `whole` by the sum of the weights, where
// a mean would divide by it.
fn interpolate(
  sites: [Site],
  low: Integer,
  high: Integer,
  whole: Integer,
  inspectors: Int,
) -> Allocation {
  proved require all_have_room(sites)
  proved require whole.value() > 0 and low.value() <= high.value()
  proved require divides_evenly(sites, low.value(), whole.value())
  proved require divides_evenly(sites, high.value(), whole.value())
  proved require is_straight(sites, low.value(), high.value(), whole.value())
  proved require total_for(sites, high.value(), whole.value()) <= inspectors * whole.value()
  proved require total_for(sites, low.value(), whole.value()) > inspectors * whole.value()
  claim never panics except ["deep recursion"]
  claim result.is_balanced(sites, inspectors)

  supply = whole.mul_int(inspectors)
  spare = supply.sub(total_at(sites, high, whole))
  lacking = total_at(sites, low, whole).sub(supply)
  level = low.mul(spare).add(high.mul(lacking))
  finer = whole.mul(spare.add(lacking))
  proof blend_divides_evenly(
    sites,
    low.value(),
    high.value(),
    whole.value(),
    spare.value(),
    lacking.value(),
  )
  allocation = allocation_at(sites, level, finer)
  proof totals_blend(
    sites,
    low.value(),
    high.value(),
    whole.value(),
    spare.value(),
    lacking.value(),
  )
  prove total_for(sites, level.value(), finer.value()) == inspectors * finer.value()
  allocation
}

fn allocation_at(sites: [Site], level: Integer, whole: Integer) -> Allocation {
  proved require all_have_room(sites)
  proved require whole.value() > 0 and divides_evenly(sites, level.value(), whole.value())
  claim never panics except ["deep recursion"]
  claim result.whole == whole and result.level == level and result.shares.size == sites.size
  claim every at in 0..sites.size {
    result.shares[at].value() == sites[at].share_for(level.value(), whole.value())
  }

  claim result.split().shares.sum() == total_for(sites, level.value(), whole.value())
  claim is_exact(sites, level.value(), whole.value())

  proof maximums_are_exact(sites, whole.value())
  Allocation {
    whole,
    shares: sites.map(site => site.share_at(level, whole)),
    level: proof_only(level),
  }
}

// The fewest inspectors who can give every site its minimum, and *curb* it: leave it no gain from
// cheating, unless it has its maximum. There's such a number even if some site can't be deterred.
pub fn staff_to_curb(sites: [Site]) -> Int {
  proved require all_have_room(sites)
  claim never panics except ["deep recursion"]
  claim split.is_fewest_to_curb(sites, result)

  whole = parts_in_a_day(sites)
  staff = staff_for(total_at(sites, Integer.from_int(0), whole), whole)
  proof level_zero_curbs(sites, whole.value(), staff)
  prove every rival: Split {
    not (rival.is_possible(sites, staff - 1) and rival.curbs(sites))
  } by {
    level_zero_takes_least(sites, whole.value(), rival, staff - 1)
  }

  staff
}

// Every minimum or maximum share is then a multiple of every stake, and so is the temptation at
// such a share. That's what lets `share_at` divide such a level by a stake exactly.
pub fn parts_in_a_day(sites: [Site]) -> Integer {
  claim never panics except ["deep recursion"]
  claim is_fine_enough(sites, result.value())

  stakes = exact.common_multiple(sites.map(site => u64(site.gain) + u64(site.penalty)))
  periods = exact.common_multiple(
    sites.map(site => u64(site.minimum.days)) + sites.map(site => u64(site.maximum.days))
  )
  proof product_is_fine_enough(sites, stakes.value(), periods.value())
  stakes.mul(periods)
}

// The shares that it takes to bring every site's temptation as near to `level` as it can go.
fn total_at(sites: [Site], level: Integer, whole: Integer) -> Integer {
  proved require all_have_room(sites)
  proved require whole.value() > 0 and divides_evenly(sites, level.value(), whole.value())
  claim never panics except ["deep recursion"]
  claim 0 <= result.value() <= sites.size * whole.value()
  claim result.value() == total_for(sites, level.value(), whole.value())
  claim is_exact(sites, level.value(), whole.value())

  proof maximums_are_exact(sites, whole.value())
  var total = Integer.from_int(0)
  for at, site in sites {
    invariant 0 <= total.value() <= at * whole.value()

    total = total.add(site.share_at(level, whole))
  }

  total
}

pub fn staff_for(shares: Integer, whole: Integer) -> Int {
  proved require whole.value() > 0 and 0 <= shares.value() <= Int.max_value() * whole.value()
  claim never panics except ["deep recursion"]
  claim (result - 1) * whole.value() < shares.value() <= result * whole.value()

  staff = shares.div_rounded(whole, :ceiling) else panic("a day has at least one part")
  staff.to_int() else panic("no site needs more than one inspector")
}
