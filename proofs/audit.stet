// Why no way to use a team beats a schedule that passes the audit.
part of audit

// Any rival that tempts this site less pays for it at one that's at least as tempted.
spec fn is_held_back(schedule: Schedule, sites: [Site], allowed: [List<Bool>], worst: Int) -> Bool {
  if not (0 <= worst < sites.size) { return false }
  not sites[worst].could_use_more(column_total(schedule.shares, worst), schedule.whole.value())
    or every rival: Sharing {
      if rival.is_possible(sites, allowed, 0) {
        schedule.sharing(sites.size).is_unbeaten_at(worst, rival, sites)
      }
    }
}

spec fn payoff_at(schedule: Schedule, sites: [Site], at: Int) -> Int {
  if 0 <= at < sites.size {
    sites[at].payoff(column_total(schedule.shares, at), schedule.whole.value())
  } else {
    0
  }
}

proof fn bottleneck_holds_back(
  schedule: Schedule,
  sites: [Site],
  allowed: [List<Bool>],
  bottleneck: Bottleneck,
  worst: Int,
) {
  require is_lawful(schedule, sites, allowed) and 0 <= worst < sites.size
  require bottleneck.is_closed(allowed, schedule.shares, sites.size) and bottleneck.has_site(worst)
  require every who in 0..allowed.size {
    if bottleneck.has_inspector(who) { row_total(schedule.shares, who) == schedule.whole.value() }
  }

  require every at, site in sites {
    not bottleneck.has_site(at)
      or site.is_minimum(column_total(schedule.shares, at), schedule.whole.value())
      or payoff_at(schedule, sites, at) >= payoff_at(schedule, sites, worst)
  }

  claim is_held_back(schedule, sites, allowed, worst)

  ours = schedule.sharing(sites.size)
  lawful_is_possible(schedule, sites, allowed)
  prove ours.is_bottleneck(allowed, bottleneck)
  prove every rival: Sharing {
    if rival.is_possible(sites, allowed, 0) { ours.is_unbeaten_at(worst, rival, sites) }
  } by {
    rival_pays_elsewhere(ours, rival, sites, allowed, bottleneck, worst)
  }
}

// A rival that didn't would give this site more, and no other site at the bottleneck less.
proof fn rival_pays_elsewhere(
  ours: Sharing,
  rival: Sharing,
  sites: [Site],
  allowed: [List<Bool>],
  bottleneck: Bottleneck,
  worst: Int,
) {
  require ours.is_possible(sites, allowed, 0) and rival.is_possible(sites, allowed, 0)
  require ours.is_bottleneck(allowed, bottleneck)
    and 0 <= worst < sites.size
    and bottleneck.has_site(worst)
  require every at, site in sites {
    not bottleneck.has_site(at)
      or site.is_minimum(ours.share(at), ours.whole)
      or (site.gain + site.penalty > 0 and ours.payoff(sites, at) >= ours.payoff(sites, worst))
  }

  claim ours.is_unbeaten_at(worst, rival, sites)

  if ours.is_unbeaten_at(worst, rival, sites) { return }
  prove every at in 0..sites.size {
    if bottleneck.has_site(at) { ours.share(at) * rival.whole <= rival.share(at) * ours.whole }
  } by {
    split.takes_as_much(sites[at], ours.share(at), ours.whole, rival.share(at), rival.whole)
  }

  sharing.bottleneck_is_full(ours, rival, allowed, sites.size, bottleneck, 0, 0)
}

proof fn held_back_is_best(schedule: Schedule, sites: [Site], allowed: [List<Bool>]) {
  require is_lawful(schedule, sites, allowed)
  require every worst in 0..sites.size { is_held_back(schedule, sites, allowed, worst) }
  claim is_best(schedule, sites, allowed)

  ours = schedule.sharing(sites.size)
  lawful_is_possible(schedule, sites, allowed)
  prove every rival: Sharing {
    if rival.is_possible(sites, allowed, 0) { ours.is_unbeaten_by(rival, sites) }
  } by {
    prove every worst in 0..sites.size { ours.is_unbeaten_at(worst, rival, sites) } by {
      if rival.payoff(sites, worst) * ours.whole < ours.payoff(sites, worst) * rival.whole {
        split.less_tempted_takes_more(
          sites[worst],
          ours.share(worst),
          ours.whole,
          rival.share(worst),
          rival.whole,
        )
      }
    }
  }
}
