// Why the counts of extra inspectors in coverage.stet are right.
part of coverage

// It gives each site a chance of at least its need.
spec fn covers(way: Sharing, needs: [Integer], whole: Int) -> Bool {
  every at in 0..needs.size { needs[at].value() * way.whole <= way.share(at) * whole }
}

spec fn gives(way: Sharing, needs: [Integer], whole: Int) -> Bool {
  way.whole == whole and every at in 0..needs.size { way.share(at) == needs[at].value() }
}

// Extra inspectors can make up what the fullest flow lacks, and nothing else takes less of them.
proof fn lack_takes_this_staff(
  served: UncappedFlow,
  bottleneck: Bottleneck,
  allowed: [List<Bool>],
  needs: [Integer],
  whole: Int,
  extra: Int,
) {
  require whole > 0 and keeps_to(served.shares, allowed, needs.size)
  require served.lacking.size == needs.size and every lack in served.lacking { lack.value() >= 0 }
  require bottleneck.is_closed(allowed, served.shares, needs.size)
  require every who in 0..allowed.size {
    row_total(served.shares, who) <= whole
      and (not bottleneck.has_inspector(who) or row_total(served.shares, who) == whole)
  }

  require every at in 0..needs.size {
    served.demand(at) == needs[at].value()
      and (bottleneck.has_site(at) or served.lacking[at].value() == 0)
  }

  require (extra - 1) * whole < served.lacking.sum(lack => lack.value()) <= extra * whole
  claim any way: Sharing {
    way.fits(allowed, needs.size, extra) and gives(way, needs, whole)
  }

  claim every rival: Sharing {
    not (rival.fits(allowed, needs.size, extra - 1) and covers(rival, needs, whole))
  }

  lacks = served.lacking.map(lack => lack.value())
  ours = sharing.of(served.shares, lacks, whole)
  sharing.has_same_totals(served.shares, lacks, whole)
  prove ours.fits(allowed, needs.size, extra) and gives(ours, needs, whole)
  prove every rival: Sharing {
    if rival.fits(allowed, needs.size, extra - 1) { not covers(rival, needs, whole) }
  } by {
    if covers(rival, needs, whole) {
      sharing.bottleneck_is_full(ours, rival, allowed, needs.size, bottleneck, extra, extra - 1)
      prove (extra - 1) * whole * rival.whole < ours.extra.sum() * rival.whole
    }
  }
}

proof fn minimums_are_needed(
  sites: [Site],
  allowed: [List<Bool>],
  needs: [Integer],
  whole: Int,
  hired: Int,
) {
  require whole > 0 and needs.size == sites.size
  require every at, site in sites { site.is_minimum(needs[at].value(), whole) }
  claim every rival: Sharing {
    if rival.is_possible(sites, allowed, hired) { covers(rival, needs, whole) }
  }
}

proof fn level_zero_is_needed(
  sites: [Site],
  allowed: [List<Bool>],
  needs: [Integer],
  whole: Int,
  hired: Int,
) {
  require whole > 0 and needs.size == sites.size
  require every at, site in sites { site.is_at(0, needs[at].value(), whole) }
  claim every rival: Sharing {
    if rival.is_possible(sites, allowed, hired) and rival.curbs(sites) {
      covers(rival, needs, whole)
    }
  } by {
    prove every at in 0..needs.size {
      needs[at].value() * rival.whole <= rival.share(at) * whole
    } by {
      split.curbing_takes_least(sites[at], needs[at].value(), whole, rival.share(at), rival.whole)
    }
  }
}
