// A site, and how its chance of a visit bears on its temptation.
//
// To keep the arithmetic exact, one inspector's day is cut into `whole` equal parts, and a site's
// *share* is how many of them it gets. So its chance is `share / whole`. Temptations are multiplied
// by `whole` too, which makes them integers.
import big { Integer }
import ./exact { is_multiple }

// Money, in any unit that all the sites have in common, such as dollars or cents.
pub type Amount = Int where it >= 0

// How often a site is visited on average. One visit in seven days is a daily chance of 1/7.
pub data Rate { visits: Int, days: Int } where 0 <= visits <= days and days > 0

// A site that breaks the rules makes its gain if it isn't visited that day. If it is, it makes
// nothing, and pays its penalty. Its daily chance of a visit is from its minimum to its maximum.
pub data Site {
  name: Text,
  gain: Amount,
  penalty: Amount,
  minimum: Rate = Rate { visits: 0, days: 1 },
  maximum: Rate = Rate { visits: 1, days: 1 },
}

// Whether the site's limits leave room for any chance at all.
internal fn Site.leaves_room(self) -> Bool {
  claim result == @has_room()

  i128(@minimum.visits) * i128(@maximum.days) <= i128(@maximum.visits) * i128(@minimum.days)
}

// Whether the most visits that the site allows would leave it nothing to gain by cheating.
internal fn Site.can_be_deterred(self) -> Bool {
  claim result == @is_deterrable()

  i128(@maximum.days - @maximum.visits) * i128(@gain) <= i128(@maximum.visits) * i128(@penalty)
}

// How much worse off a cheating site is for being caught.
internal fn Site.stake(self) -> Integer {
  claim result.value() == @gain + @penalty

  Integer.from_int(@gain).add_int(@penalty)
}

// What the site can expect to make by cheating, times `whole`.
internal fn Site.temptation(self, share: Integer, whole: Integer) -> Integer {
  claim result.value() == @payoff(share.value(), whole.value())

  whole.mul_int(@gain).sub(share.mul(@stake()))
}

internal fn Site.minimum_share(self, whole: Integer) -> Integer {
  proved require is_multiple(whole.value(), @minimum.days)
  claim never panics except ["deep recursion"]
  claim @is_minimum(result.value(), whole.value())
  claim result.value() == @least(whole.value())

  exact.divide(whole.mul_int(@minimum.visits), Integer.from_int(@minimum.days))
}

internal fn Site.maximum_share(self, whole: Integer) -> Integer {
  proved require is_multiple(whole.value(), @maximum.days)
  claim never panics except ["deep recursion"]
  claim @is_maximum(result.value(), whole.value())
  claim result.value() == @most(whole.value())

  // Most sites have no maximum, and this saves them a long division.
  if @maximum.visits == @maximum.days { return whole }
  exact.divide(whole.mul_int(@maximum.visits), Integer.from_int(@maximum.days))
}

// The share that brings the site's temptation as near to `level` as it can go, between its minimum
// and its maximum. A site with nothing at stake stays at its minimum.
internal fn Site.share_at(self, level: Integer, whole: Integer) -> Integer {
  proved require @has_room() and whole.value() > 0 and @divides_evenly(level.value(), whole.value())
  claim never panics except ["deep recursion"]
  claim @is_at(level.value(), result.value(), whole.value())
  claim result.value() == @share_for(level.value(), whole.value())

  least = @minimum_share(whole)
  if @stake().is_zero() or @temptation(least, whole).compare(level) <= 0 { return least }
  most = @maximum_share(whole)
  if @temptation(most, whole).compare(level) >= 0 { return most }
  share = exact.divide(whole.mul_int(@gain).sub(level), @stake())

  // Without these steps, the proof takes a long search.
  prove @payoff(share.value(), whole.value()) == level.value()
  prove least.value() < share.value() < most.value()
  share
}

// The site makes its gain in the parts of the day that aren't its share, and pays in those that
// are.
pub spec fn Site.payoff(self, share: Int, whole: Int) -> Int {
  (whole - share) * @gain - share * @penalty
}

// The site's minimum is at most its maximum.
pub spec fn Site.has_room(self) -> Bool {
  @minimum.visits * @maximum.days <= @maximum.visits * @minimum.days
}

pub spec fn all_have_room(sites: [Site]) -> Bool {
  every site in sites { site.has_room() }
}

// The share is at least the site's minimum, and at most its maximum.
pub spec fn Site.allows(self, share: Int, whole: Int) -> Bool {
  0 <= share <= whole
    and share * @minimum.days >= whole * @minimum.visits
    and share * @maximum.days <= whole * @maximum.visits
}

pub spec fn Site.is_minimum(self, share: Int, whole: Int) -> Bool {
  share * @minimum.days == whole * @minimum.visits
}

pub spec fn Site.is_maximum(self, share: Int, whole: Int) -> Bool {
  share * @maximum.days == whole * @maximum.visits
}

pub spec fn Site.is_deterrable(self) -> Bool { @payoff(@maximum.visits, @maximum.days) <= 0 }

// The site is deterred, or else has all the visits that its maximum allows.
pub spec fn Site.is_curbed(self, share: Int, whole: Int) -> Bool {
  @payoff(share, whole) <= 0 or @is_maximum(share, whole)
}

// A larger share is allowed, and would lower the site's temptation.
pub spec fn Site.could_use_more(self, share: Int, whole: Int) -> Bool {
  share * @maximum.days < whole * @maximum.visits and @gain + @penalty > 0
}

// The site's temptation is only above the level if more visits can't help, and only below it if
// that's down to its minimum.
pub spec fn Site.is_at(self, level: Int, share: Int, whole: Int) -> Bool {
  @allows(share, whole)
    and (not @could_use_more(share, whole) or @payoff(share, whole) <= level)
    and (@is_minimum(share, whole) or (@gain + @penalty > 0 and @payoff(share, whole) >= level))
}

pub spec fn Site.stake_divides(self, number: Int) -> Bool {
  @gain + @penalty == 0 or is_multiple(number, @gain + @penalty)
}

// The day has enough parts that the site's limits, and its share at this level, are whole numbers.
pub spec fn Site.divides_evenly(self, level: Int, whole: Int) -> Bool {
  is_multiple(whole, @minimum.days)
    and is_multiple(whole, @maximum.days)
    and @stake_divides(whole)
    and @stake_divides(level)
}

// These name what `minimum_share`, `maximum_share` and `share_at` return, for claims to add up.
pub spec fn Site.least(self, whole: Int) -> Int { whole * @minimum.visits / @minimum.days }

pub spec fn Site.most(self, whole: Int) -> Int { whole * @maximum.visits / @maximum.days }

pub spec fn Site.share_for(self, level: Int, whole: Int) -> Int {
  if @gain + @penalty <= 0 or @payoff(@least(whole), whole) <= level { return @least(whole) }
  if @payoff(@most(whole), whole) >= level { return @most(whole) }
  (whole * @gain - level) / (@gain + @penalty)
}
