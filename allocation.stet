// Divides the inspectors' time among the sites. site.stet explains `whole` and shares.
import big { Integer }
import ./exact
import ./site { Site }

// The fewest inspectors who can give every site its minimum, and leave none a gain from cheating.
pub fn staff_to_deter(sites: [Site]) -> Int {
  whole = parts_in_a_day(sites)
  staff_for(total_at(sites, Integer.from_int(0), whole), whole)
}

// Every minimum share is then a multiple of every stake, and so is any temptation at a minimum
// share or a whole one. That's what lets `share_at` divide such a level by a stake exactly.
fn parts_in_a_day(sites: [Site]) -> Integer {
  stakes = exact.common_multiple(sites.map(site => site.stake()))
  periods = exact.common_multiple(sites.map(site => Integer.from_int(site.minimum.days)))
  stakes.mul(periods)
}

// The shares that it takes to bring every site's temptation as near to `level` as it can go.
fn total_at(sites: [Site], level: Integer, whole: Integer) -> Integer {
  var total = Integer.from_int(0)
  for site in sites { total = total.add(site.share_at(level, whole)) }
  total
}

fn staff_for(shares: Integer, whole: Integer) -> Int {
  staff = shares.div_rounded(whole, :ceiling) else panic("a day has at least one part")
  staff.to_int() else panic("no site needs more than one inspector")
}
