// Divides the inspectors' time among the sites. site.stet explains `whole` and shares.
//
// Raising coverage wherever cheating is most tempting brings the most tempted sites down together,
// to one *level* of temptation. So rather than take those steps, this finds the level at which they
// would use up the staff.
import big { Integer }
import ./exact
import ./site { Site }

// The shares are in the order of the sites.
pub type Allocation { pub readonly whole: Integer, pub readonly shares: List<Integer> }

// The sites' minimums alone take `needed` inspectors.
pub data Understaffed { needed: Int }

pub fn allocate(sites: [Site], inspectors: Int) -> Allocation fails Understaffed {
  whole = parts_in_a_day(sites)
  supply = whole.mul_int(inspectors)
  levels = turning_points(sites, whole)
  var low = 0, high = levels.size - 1

  least = total_at(sites, levels[high], whole)
  if least.compare(supply) > 0 { fail Understaffed { needed: staff_for(least, whole) } }
  most = total_at(sites, levels[low], whole)
  if most.compare(supply) <= 0 { return allocation_at(sites, levels[low], whole) }

  // The staff can reach the high level, but not the low one.
  while high - low > 1 {
    middle = (low + high) / 2
    is_in_reach = total_at(sites, levels[middle], whole).compare(supply) <= 0
    if is_in_reach { high = middle } else { low = middle }
  }

  interpolate(sites, levels[low], levels[high], whole, supply)
}

// The levels at which some site's share starts or stops changing, in order. Zero is there too, so
// that the list is never empty.
fn turning_points(sites: [Site], whole: Integer) -> List<Integer> {
  var levels: List<Integer> = [Integer.from_int(0)]
  for site in sites {
    levels.push(site.temptation(site.minimum_share(whole), whole))
    levels.push(site.temptation(whole, whole))
  }

  levels.sort_with((a, b) => a.compare(b) < 0)
  levels
}

// Between neighboring turning points the total is a straight line, so the level that takes exactly
// `supply` is a weighted mean of the two. This multiplies `whole` by the sum of the weights, where
// a mean would divide by it.
fn interpolate(
  sites: [Site],
  low: Integer,
  high: Integer,
  whole: Integer,
  supply: Integer,
) -> Allocation {
  spare = supply.sub(total_at(sites, high, whole))
  lacking = total_at(sites, low, whole).sub(supply)
  allocation_at(sites, low.mul(spare).add(high.mul(lacking)), whole.mul(spare.add(lacking)))
}

fn allocation_at(sites: [Site], level: Integer, whole: Integer) -> Allocation {
  Allocation { whole, shares: sites.map(site => site.share_at(level, whole)) }
}

// The fewest inspectors who can give every site its minimum, and leave none a gain from cheating.
pub fn staff_to_deter(sites: [Site]) -> Int {
  whole = parts_in_a_day(sites)
  staff_for(total_at(sites, Integer.from_int(0), whole), whole)
}

// Every minimum share is then a multiple of every stake, and so is any temptation at a minimum
// share or a whole one. That's what lets `share_at` divide such a level by a stake exactly.
fn parts_in_a_day(sites: [Site]) -> Integer {
  stakes = exact.common_multiple(sites.map(site => site.stake()))
  periods = exact.common_multiple(sites.map(site => Integer.from_int(site.minimum.days)))
  stakes.mul(periods)
}

// The shares that it takes to bring every site's temptation as near to `level` as it can go.
fn total_at(sites: [Site], level: Integer, whole: Integer) -> Integer {
  var total = Integer.from_int(0)
  for site in sites { total = total.add(site.share_at(level, whole)) }
  total
}

fn staff_for(shares: Integer, whole: Integer) -> Int {
  staff = shares.div_rounded(whole, :ceiling) else panic("a day has at least one part")
  staff.to_int() else panic("no site needs more than one inspector")
}
