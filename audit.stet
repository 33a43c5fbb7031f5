// Checks a team's schedule before it's published. The searches that make one aren't proved, so what
// a plan claims of its chances rests on this check, which is.
part proofs/audit

import big { Integer }
import ./bottleneck { Bottleneck }
import ./exact
import ./uncapped_flow
import ./grid { cell, column_total, is_allowed, keeps_to, row_total }
import ./positions
import ./schedule { Schedule }
import ./sharing { Sharing }
import ./site { Rate, Site }
import ./split

pub fn passes(schedule: Schedule, sites: [Site], allowed: [List<Bool>]) -> Bool {
  claim if result { is_lawful(schedule, sites, allowed) }
  claim if result { is_best(schedule, sites, allowed) }

  if not follows_the_rules(schedule, sites, allowed) { return false }

  whole = schedule.whole
  shares = schedule.site_shares(sites.size)
  is_busy = schedule.shares.map(row => exact.sum(row) == whole)
  tempted = List.filled_by(sites.size, at => sites[at].temptation(shares[at], whole))
  can_give_up = List.filled_by(sites.size, at => not is_minimum(sites[at], shares[at], whole))

  var order = positions.all(sites.size)
  order.sort_with((a, b) => tempted[a].compare(tempted[b]) > 0)

  // For a site to get more, someone it reaches needs spare time, or has to leave another site. That
  // would be an improvement unless the other is at its minimum, or is at least as tempted. What
  // holds a site back does the same for any that's less tempted, so one bottleneck grows to take
  // them all in.
  var bottleneck = Bottleneck.empty(sites.size, allowed.size)
  for done, worst in order {
    invariant every earlier in order[..done] { is_held_back(schedule, sites, allowed, earlier) }
    invariant bottleneck.is_closed(allowed, schedule.shares, sites.size)

    // Nobody inside has time to spare.
    invariant bottleneck.inspectors.size == allowed.size
      and every who in 0..allowed.size { not bottleneck.has_inspector(who) or is_busy[who] }

    invariant every later in order[done..] {
      every at in 0..sites.size {
        not (bottleneck.has_site(at) and can_give_up[at])
          or tempted[at].value() >= tempted[later].value()
      }
    }

    site = sites[worst]
    if site.stake().is_zero() or versus(site.maximum, shares[worst], whole) == 0 { continue }

    // The site joins the bottleneck. If all who may visit it are there already, it leads to nothing
    // that hasn't been checked, so there's at most one search for each inspector.
    bottleneck.sites[worst] = true
    if brings_anyone_new(worst, bottleneck, allowed) {
      bottleneck = uncapped_flow.bottleneck_around(bottleneck.sites, allowed, schedule.shares)
      for who, is_inside in bottleneck.inspectors {
        if is_inside and not is_busy[who] { return false }
      }

      for at, is_inside in bottleneck.sites {
        is_less_tempted = tempted[at].compare(tempted[worst]) < 0
        if is_inside and can_give_up[at] and is_less_tempted { return false }
      }
    }

    proof bottleneck_holds_back(schedule, sites, allowed, bottleneck, worst)
  }

  proof held_back_is_best(schedule, sites, allowed)
  true
}

// Whether someone outside the bottleneck may visit this site.
fn brings_anyone_new(at: Size, bottleneck: Bottleneck, allowed: [List<Bool>]) -> Bool {
  claim result == any who in 0..allowed.size {
    is_allowed(allowed, who, at) and not bottleneck.has_inspector(who)
  }

  for who, row in allowed {
    if row[at] and not bottleneck.inspectors[who] { return true }
  }

  false
}

fn follows_the_rules(schedule: Schedule, sites: [Site], allowed: [List<Bool>]) -> Bool {
  claim if result { is_lawful(schedule, sites, allowed) }

  whole = schedule.whole
  if whole.sign() <= 0 or schedule.shares.size != allowed.size { return false }
  for who, row in schedule.shares {
    invariant keeps_to(schedule.shares[..who], allowed[..who], sites.size)

    if row.size != sites.size or exact.sum(row).compare(whole) > 0 { return false }
    for at, share in row {
      if share.sign() < 0 or not (share.is_zero() or allowed[who][at]) { return false }
    }
  }

  shares = schedule.site_shares(sites.size)
  for at, site in sites {
    if not suits(site, shares[at], whole) { return false }
  }

  true
}

fn suits(site: Site, share: Integer, whole: Integer) -> Bool {
  claim if whole.value() > 0 { result == is_due(site, share.value(), whole.value()) }

  if versus(site.maximum, share, whole) > 0 { return false }
  if site.stake().is_zero() { return is_minimum(site, share, whole) }
  versus(site.minimum, share, whole) >= 0
}

fn versus(rate: Rate, share: Integer, whole: Integer) -> Int {
  share.mul_int(rate.days).compare(whole.mul_int(rate.visits))
}

fn is_minimum(site: Site, share: Integer, whole: Integer) -> Bool {
  versus(site.minimum, share, whole) == 0
}

// From the site's minimum to its maximum, or just its minimum if it has nothing at stake.
pub spec fn is_due(site: Site, share: Int, whole: Int) -> Bool {
  site.allows(share, whole) and (site.gain + site.penalty > 0 or site.is_minimum(share, whole))
}

// It keeps to the bars and to a day's work, and each site gets what it's due.
pub spec fn is_lawful(schedule: Schedule, sites: [Site], allowed: [List<Bool>]) -> Bool {
  schedule.fits_in_a_day(sites.size)
    and keeps_to(schedule.shares, allowed, sites.size)
    and every at in 0..sites.size {
      is_due(sites[at], column_total(schedule.shares, at), schedule.whole.value())
    }
}

pub spec fn is_best(schedule: Schedule, sites: [Site], allowed: [List<Bool>]) -> Bool {
  every rival: Sharing {
    if rival.is_possible(sites, allowed, 0) {
      schedule.sharing(sites.size).is_unbeaten_by(rival, sites)
    }
  }
}

// A lawful schedule is one of the ways that any other is compared with.
pub proof fn lawful_is_possible(schedule: Schedule, sites: [Site], allowed: [List<Bool>]) {
  require is_lawful(schedule, sites, allowed)
  claim schedule.sharing(sites.size).is_possible(sites, allowed, 0)
  claim every at in 0..sites.size {
    schedule.sharing(sites.size).share(at) == column_total(schedule.shares, at)
  }

  sharing.has_same_totals(
    schedule.shares,
    range_list(0, sites.size).map(_ => 0),
    schedule.whole.value(),
  )
}
