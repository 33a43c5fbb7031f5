// Sets inspection chances so that cutting corners pays as little as possible anywhere, and draws
// daily assignments with exactly those chances.

pub module

import ./allocation
import ./fraction
import ./site

pub type Amount = site.Amount
pub type Rate = site.Rate
pub type Site = site.Site
pub type Fraction = fraction.Fraction

// Returns the fewest inspectors whose plan leaves no site anything to gain by cheating, and gives
// each its minimum coverage.
pub fn staff_to_deter(sites: [Site]) -> Int { allocation.staff_to_deter(sites) }
