// A site, and how its chance of a visit bears on its temptation.
//
// To keep the arithmetic exact, one inspector's day is cut into `whole` equal parts, and a site's
// *share* is how many of them it gets. So its chance is `share / whole`. Temptations are multiplied
// by `whole` too, which makes them integers.
import big { Integer }
import ./exact

// Money, in any unit that all the sites have in common, such as dollars or cents.
pub type Amount = Int where it >= 0

// How often a site is visited on average. One visit in seven days is a daily chance of 1/7.
pub data Rate { visits: Int, days: Int } where 0 <= visits <= days and days > 0

// A site that breaks the rules makes its gain if it isn't visited that day. If it is, it makes
// nothing, and pays its penalty.
pub data Site {
  name: Text,
  gain: Amount,
  penalty: Amount,
  minimum: Rate = Rate { visits: 0, days: 1 },
}

// How much worse off a cheating site is for being caught.
pub fn Site.stake(self) -> Integer { Integer.from_int(@gain).add_int(@penalty) }

// What the site can expect to make by cheating.
pub fn Site.temptation(self, share: Integer, whole: Integer) -> Integer {
  whole.mul_int(@gain).sub(share.mul(@stake()))
}

pub fn Site.minimum_share(self, whole: Integer) -> Integer {
  exact.divide(whole.mul_int(@minimum.visits), Integer.from_int(@minimum.days))
}

// The share that brings the site's temptation as near to `level` as it can go, between its minimum
// coverage and a visit every day. A site with nothing at stake stays at its minimum.
pub fn Site.share_at(self, level: Integer, whole: Integer) -> Integer {
  least = @minimum_share(whole)
  if @stake().is_zero() or @temptation(least, whole).compare(level) <= 0 { return least }
  if @temptation(whole, whole).compare(level) >= 0 { return whole }
  exact.divide(whole.mul_int(@gain).sub(level), @stake())
}
