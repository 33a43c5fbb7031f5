// Works out how much of a team's time each site can have. `allowed` has a row for each inspector,
// which says which sites they may visit. site.stet explains `whole` and shares.
part proofs/coverage

import big { Integer }
import ./allocation { Allocation }
import ./bottleneck { Bottleneck }
import ./exact
import ./uncapped_flow { UncappedFlow }
import ./grid { keeps_to, row_total }
import ./positions { on_side }
import ./sharing { Sharing }
import ./site { Site, all_have_room }
import ./split

// The shares are in the order of the sites.
pub data Coverage { whole: Integer, shares: List<Integer> }

// Where a team is furthest from serving its sites, and how many extra inspectors would serve all.
pub data Unserved { bottleneck: Bottleneck, extra: Int }

// The positions of some sites, and of the inspectors who spend their time on those.
data Group { sites: List<Size>, inspectors: List<Size> }

// Makes the largest temptation as small as it can be, then the second largest, and so on. The team
// has to be able to meet the minimums.
//
// It first plans as if there were no bars. If the team can't give those shares, the sites at the
// bottleneck need all the time of everyone who may visit them. So they become a group with those
// inspectors, the rest become another, and each group is planned in the same way.
pub fn best(sites: [Site], allowed: [List<Bool>]) -> Coverage {
  proved require all_have_room(sites)

  var coverage = Coverage {
    whole: Integer.from_int(1),
    shares: List.filled(sites.size, Integer.from_int(0)),
  }

  var pending: List<Group> = [
    Group { sites: positions.all(sites.size), inspectors: positions.all(allowed.size) },
  ]
  while pending.pop() is some(group) {
    unbarred = allocation.allocate(
      group.sites.map(at => sites[at]),
      group.inspectors.size,
    ) catch _ {
      panic("a group's inspectors can meet its minimums")
    }

    group_allowed = group.inspectors.map(who => group.sites.map(at => allowed[who][at]))
    supply = List.filled(group.inspectors.size, unbarred.whole)
    (_, bottleneck) = uncapped_flow.fullest(group_allowed, supply, unbarred.shares)
    if not bottleneck.sites.has(true) {
      coverage.settle(group.sites, unbarred)
    } else {
      for side in [true, false] { pending.push(group.side_of(bottleneck, side)) }
    }
  }

  coverage
}

fn Group.side_of(self, bottleneck: Bottleneck, side: Bool) -> Group {
  Group {
    sites: on_side(@sites, bottleneck.sites, side),
    inspectors: on_side(@inspectors, bottleneck.inspectors, side),
  }
}

// Records the shares of a group's sites, and cuts the day finely enough for every group so far.
fn Coverage.settle(edit self, sites: [Size], group: Allocation) {
  // An allocation's numbers are often many times as long as they need be. Every inspector's share
  // of every site would be too, so it pays to reduce them.
  common = exact.common_divisor(group.whole, group.shares)
  whole = exact.quotient(group.whole, common)
  (ours, theirs) = exact.factors_to_match(@whole, whole)
  for edit share in @shares { share = share.mul(ours) }
  for member, at in sites {
    @shares[at] = exact.quotient(group.shares[member], common).mul(theirs)
  }

  @whole = @whole.mul(ours)
}

pub fn short_of_minimums(sites: [Site], allowed: [List<Bool>]) -> Unserved {
  proved require all_have_room(sites)
  claim result.extra >= 0 and sharing.is_fewest_possible(sites, allowed, result.extra)

  whole = allocation.parts_in_a_day(sites)
  needs = sites.map(site => site.minimum_share(whole))
  unmet = unserved(allowed, needs, whole)
  proof minimums_are_needed(sites, allowed, needs, whole.value(), unmet.extra - 1)
  unmet
}

// The fewest extra inspectors, barred from nothing, who let the team give every site its minimum
// and curb it, which leaves it no gain from cheating unless it has its maximum.
pub fn extra_to_curb(sites: [Site], allowed: [List<Bool>]) -> Int {
  proved require all_have_room(sites)
  claim sharing.is_fewest_to_curb(sites, allowed, result)

  whole = allocation.parts_in_a_day(sites)
  needs = sites.map(site => site.share_at(Integer.from_int(0), whole))
  extra = unserved(allowed, needs, whole).extra
  proof level_zero_is_needed(sites, allowed, needs, whole.value(), extra - 1)
  extra
}

// The bottleneck falls short by all that the fullest flow lacks, which no group exceeds. A group
// that ties with it has every site that lacks something and all that those reach, so it's larger.
fn unserved(allowed: [List<Bool>], needs: [Integer], whole: Integer) -> Unserved {
  proved require whole.value() > 0 and every need in needs { 0 <= need.value() <= whole.value() }
  claim result.extra >= 0
  claim any way: Sharing {
    way.fits(allowed, needs.size, result.extra) and gives(way, needs, whole.value())
  }

  claim every rival: Sharing {
    not (rival.fits(allowed, needs.size, result.extra - 1) and covers(rival, needs, whole.value()))
  }

  (served, bottleneck) = uncapped_flow.fullest(allowed, List.filled(allowed.size, whole), needs)
  proof sum_bounds(served.lacking, lack => lack.value(), 0, whole.value())
  extra = allocation.staff_for(exact.sum(served.lacking), whole)
  proof lack_takes_this_staff(served, bottleneck, allowed, needs, whole.value(), extra)
  Unserved { bottleneck, extra }
}
