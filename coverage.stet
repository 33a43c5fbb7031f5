// Works out how much of a team's time each site can have. `allowed` has a row for each inspector,
// which says which sites they may visit. site.stet explains `whole` and shares.
import big { Integer }
import ./allocation
import ./exact
import ./flow { Routes }
import ./site { Site }

// The fewest extra inspectors, barred from nothing, who let the team give every site its minimum
// and leave none a gain from cheating.
pub fn extra_to_deter(sites: [Site], allowed: [List<Bool>]) -> Int {
  whole = allocation.parts_in_a_day(sites)
  needs = sites.map(site => site.share_at(Integer.from_int(0), whole))
  (served, _) = flow.fullest(Routes { allowed }, List.filled(allowed.size, whole), needs)
  allocation.staff_for(exact.sum(served.lacking), whole)
}
