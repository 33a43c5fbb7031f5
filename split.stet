// What the claims mean by a way to use the staff. None of this is compiled.
import ./site { Site }

// Any chances at all: site `at` has `shares[at] / whole`.
pub spec data Split { whole: Int, shares: List<Int> }

// Every site gets from its minimum to a visit every day, and that takes at most this many
// inspectors.
pub spec fn Split.is_possible(self, sites: [Site], inspectors: Int) -> Bool {
  @whole > 0
    and @shares.size == sites.size
    and (every at in 0..sites.size { sites[at].allows(@shares[at], @whole) })
    and @shares.sum() <= inspectors * @whole
}

// The sites are as near to one level of temptation as they can be, and the staff is used up unless
// no site could use more.
pub spec fn Split.is_balanced(self, sites: [Site], inspectors: Int, level: Int) -> Bool {
  @is_possible(sites, inspectors)
    and (every at in 0..sites.size { sites[at].is_at(level, @shares[at], @whole) })
    and (@shares.sum() == inspectors * @whole
      or every at in 0..sites.size { not sites[at].could_use_more(@shares[at], @whole) })
}

// No share that's allowed is a smaller chance than the minimum.
pub proof fn minimum_is_least(site: Site, share: Int, whole: Int, other: Int, other_whole: Int) {
  require whole > 0 and other_whole > 0
  require site.is_minimum(share, whole) and site.allows(other, other_whole)
  claim share * other_whole <= other * whole

  prove share * site.minimum.days * other_whole <= other * site.minimum.days * whole
}

// If no chance in `a` is above the one in `b`, nor is their sum, and it's below if any of them is.
pub proof fn sums_compare(a: [Int], a_whole: Int, b: [Int], b_whole: Int) {
  require a.size == b.size and every at in 0..a.size { a[at] * b_whole <= b[at] * a_whole }
  claim a.sum() * b_whole <= b.sum() * a_whole
  claim if any at in 0..a.size { a[at] * b_whole < b[at] * a_whole } {
    a.sum() * b_whole < b.sum() * a_whole
  }

  if a.size > 0 {
    sums_compare(a[..a.size - 1], a_whole, b[..b.size - 1], b_whole)
  }
}
