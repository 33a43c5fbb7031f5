// What the claims mean by a way to use a team, and why no way gets more through a bottleneck. None
// of this is compiled.
part proofs/sharing

import big { Integer }
import ./bottleneck { Bottleneck }
import ./grid { cell, column_total, entry, is_allowed, keeps_to, row_total }
import ./site { Site }
import ./split { Split }

// Any chances at all: inspector `who` goes to site `at` with a chance of `team[who][at] / whole`,
// and one of some extra inspectors, who are barred from nothing, with `extra[at] / whole`.
pub spec data Sharing { whole: Int, team: List<List<Int>>, extra: List<Int> }

pub spec fn of(shares: [List<Integer>], extra: [Int], whole: Int) -> Sharing {
  Sharing { whole, team: shares.map(row => row.map(share => share.value())), extra }
}

// Nobody goes where they're barred or works more than a day, and `hired` extra inspectors are
// enough.
pub spec fn Sharing.fits(self, allowed: [List<Bool>], sites: Int, hired: Int) -> Bool {
  @whole > 0
    and @team.size == allowed.size
    and (every who in 0..allowed.size {
      @team[who].size == sites and @team[who].sum() <= @whole and every at in 0..sites {
        @team[who][at] == 0 or (@team[who][at] > 0 and is_allowed(allowed, who, at))
      }
    })
    and @extra.size == sites
    and (every share in @extra { share >= 0 })
    and @extra.sum() <= hired * @whole
}

// It fits the team, and gives every site from its minimum to its maximum.
pub spec fn Sharing.is_possible(self, sites: [Site], allowed: [List<Bool>], hired: Int) -> Bool {
  @fits(allowed, sites.size, hired)
    and every at in 0..sites.size { sites[at].allows(@share(at), @whole) }
}

// What site `at` gets from everyone.
pub spec fn Sharing.share(self, at: Int) -> Int { @team_share(at) + item(@extra, at) }

pub spec fn Sharing.team_share(self, at: Int) -> Int { @team.sum(row => item(row, at)) }

pub spec fn item(row: [Int], at: Int) -> Int {
  if 0 <= at < row.size { row[at] } else { 0 }
}

// The temptation of site `at`, times `whole`.
pub spec fn Sharing.payoff(self, sites: [Site], at: Int) -> Int {
  if 0 <= at < sites.size { sites[at].payoff(@share(at), @whole) } else { 0 }
}

pub spec fn Sharing.deters(self, sites: [Site]) -> Bool {
  every at in 0..sites.size { @payoff(sites, at) <= 0 }
}

// It deters every site, apart from any that have all the visits that their maximums allow.
pub spec fn Sharing.curbs(self, sites: [Site]) -> Bool {
  every at in 0..sites.size { sites[at].is_curbed(@share(at), @whole) }
}

// Wherever the rival leaves a smaller temptation, it leaves a larger one at a site where ours is at
// least as large. So it can't lower the largest, nor the second largest without raising the first,
// and so on.
pub spec fn Sharing.is_unbeaten_by(self, rival: Sharing, sites: [Site]) -> Bool {
  every at in 0..sites.size { @is_unbeaten_at(at, rival, sites) }
}

pub spec fn Sharing.is_unbeaten_at(self, at: Int, rival: Sharing, sites: [Site]) -> Bool {
  rival.payoff(sites, at) * @whole >= @payoff(sites, at) * rival.whole
    or any other in 0..sites.size {
      @payoff(sites, other) >= @payoff(sites, at)
        and rival.payoff(sites, other) * @whole > @payoff(sites, other) * rival.whole
    }
}

// This many extra inspectors let the team meet every minimum, and no fewer do.
pub spec fn is_fewest_possible(sites: [Site], allowed: [List<Bool>], hired: Int) -> Bool {
  (any way: Sharing { way.is_possible(sites, allowed, hired) })
    and every rival: Sharing { not rival.is_possible(sites, allowed, hired - 1) }
}

// This many extra inspectors let the team meet every minimum and curb every site, and no fewer do.
pub spec fn is_fewest_to_curb(sites: [Site], allowed: [List<Bool>], hired: Int) -> Bool {
  (any way: Sharing { way.is_possible(sites, allowed, hired) and way.curbs(sites) })
    and every rival: Sharing {
      not (rival.is_possible(sites, allowed, hired - 1) and rival.curbs(sites))
    }
}

// Everyone who may visit its sites spends their whole day on those, and so do any extras.
internal spec fn Sharing.is_bottleneck(
  self,
  allowed: [List<Bool>],
  bottleneck: Bottleneck,
) -> Bool {
  (every at in 0..@extra.size { bottleneck.has_site(at) or @extra[at] == 0 })
    and every who in 0..@team.size {
      if bottleneck.has_inspector(who) {
        @team[who].sum() == @whole
          and every at in 0..@extra.size { bottleneck.has_site(at) or item(@team[who], at) == 0 }
      } else {
        every at in 0..@extra.size {
          not (bottleneck.has_site(at) and is_allowed(allowed, who, at))
        }
      }
    }
}

// A rival that gives each site at a bottleneck as much as we do takes as much from extra
// inspectors. If it gives one of them more, it takes more.
pub proof fn bottleneck_is_full(
  ours: Sharing,
  rival: Sharing,
  allowed: [List<Bool>],
  sites: Int,
  bottleneck: Bottleneck,
  our_hires: Int,
  their_hires: Int,
) {
  require ours.fits(allowed, sites, our_hires) and ours.is_bottleneck(allowed, bottleneck)
  require rival.fits(allowed, sites, their_hires)
  require every at in 0..sites {
    if bottleneck.has_site(at) { ours.share(at) * rival.whole <= rival.share(at) * ours.whole }
  }

  claim ours.extra.sum() * rival.whole <= rival.extra.sum() * ours.whole
  claim if any at in 0..sites {
    bottleneck.has_site(at) and ours.share(at) * rival.whole < rival.share(at) * ours.whole
  } {
    ours.extra.sum() * rival.whole < rival.extra.sum() * ours.whole
  }

  our_shares = range_list(0, sites).map(at => within(bottleneck, at, ours.share(at)))
  their_shares = range_list(0, sites).map(at => within(bottleneck, at, rival.share(at)))
  split.sums_compare(our_shares, ours.whole, their_shares, rival.whole)
  gives_all(ours, allowed, sites, bottleneck, our_hires)
  gives_at_most(rival, allowed, sites, bottleneck, their_hires)
  days = helpers(bottleneck, allowed.size)
  prove our_shares.sum() == days * ours.whole + ours.extra.sum()
  prove their_shares.sum() * ours.whole <= (days * rival.whole + rival.extra.sum()) * ours.whole
}

// If every site can be deterred, then curbing them is the same as deterring them. If not, no
// possible sharing deters them all.
pub proof fn curbing_deters(sites: [Site], allowed: [List<Bool>], hired: Int) {
  claim every way: Sharing {
    if way.is_possible(sites, allowed, hired) {
      way.deters(sites) == (way.curbs(sites) and every site in sites { site.is_deterrable() })
    }
  } by {
    prove every at in 0..sites.size {
      (way.payoff(sites, at) <= 0)
        == (sites[at].is_deterrable() and sites[at].is_curbed(way.share(at), way.whole))
    } by {
      split.maximum_tempts_least(sites[at], way.share(at), way.whole)
    }
  }
}

// A table of big integers has the same totals as its values.
pub proof fn has_same_totals(shares: [List<Integer>], extra: [Int], whole: Int) {
  spec ours = of(shares, extra, whole)
  claim every who in 0..shares.size { ours.team[who].sum() == row_total(shares, who) }
  claim every at in 0..extra.size { ours.team_share(at) == column_total(shares, at) }
}

// The same chances, for a team that has one more inspector at position `added`.
pub spec fn Sharing.with_idle(self, added: Int) -> Sharing {
  if not (0 <= added <= @team.size) { return self }
  Sharing { ..self, team: @team[..added] + [@extra.map(_ => 0)] + @team[added..] }
}

pub proof fn idle_inspector_changes_nothing(
  way: Sharing,
  sites: [Site],
  fewer: [List<Bool>],
  more: [List<Bool>],
  added: Int,
) {
  require way.is_possible(sites, fewer, 0)
    and 0 <= added < more.size
    and more.without(added) == fewer
  claim every at in 0..sites.size { way.with_idle(added).share(at) == way.share(at) }
  claim way.with_idle(added).is_possible(sites, more, 0)
}
