// Divides a team into districts, and draws each one's day by itself.
//
// Two inspectors are colleagues if both have a share of some site, and a district is all those whom
// a chain of colleagues links. Rounding a whole team's shares at once would let one district trade
// its idle time with another, so that a visit in one could show that the other is safe.
part proofs/district

import ./grid { cell, column_total, entry, is_table, row_total }
import ./lottery { has_no_repeats }
import ./positions
import ./rounding
import ./schedule { Schedule }

// The positions of a district's inspectors, and of the sites that they have shares of.
pub data District { inspectors: List<Size>, sites: List<Size> }

// Leaves out the inspectors and the sites that have no shares.
pub fn find(schedule: Schedule, sites: Size) -> List<District> {
  proved require is_table(schedule.shares, schedule.shares.size, sites)
  claim are_districts(result, schedule, sites)

  homes = homes_of(schedule, sites)
  var districts = List<District>()
  for home in 0..sites {
    invariant every found in districts {
      found.fits(schedule, sites) and found.is_linked(schedule, sites)
    }

    invariant every found in districts {
      every who in found.inspectors { homes[who] is some(last) and last < home }
    }

    invariant every found in districts {
      every at in found.sites {
        every who in 0..homes.size {
          cell(schedule.shares, who, at) == 0 or (homes[who] is some(last) and last < home)
        }
      }
    }

    invariant are_apart(districts)
    invariant every who in 0..homes.size {
      every at in 0..sites {
        if cell(schedule.shares, who, at) > 0 and homes[who] is some(last) and last < home {
          any found in districts { found.has(who, at) }
        }
      }
    }

    inspectors = positions.matching(homes.size, who => homes[who] == home)
    if inspectors.is_empty() { continue }
    visited = positions.matching(sites, at => inspectors.any(who => goes(schedule, who, at)))
    districts.push(District { inspectors, sites: visited })
  }

  districts
}

// Returns each inspector's home, or none if they're always idle. A home is the position of the last
// of a district's sites. That can stand for the district, since no two districts share a site. It's
// the last because a site that joins districts can then be their new home, which no other has yet.
fn homes_of(schedule: Schedule, sites: Size) -> List<Size?> {
  proved require is_table(schedule.shares, schedule.shares.size, sites)
  claim are_homes(result, schedule, sites, sites)

  var homes: List<Size?> = List.filled(schedule.shares.size, none)
  for at in 0..sites {
    invariant are_homes(homes, schedule, sites, at)

    // This site joins the districts of everyone who goes there.
    visitors = positions.matching(homes.size, who => goes(schedule, who, at))
    joined = Set.of(visitors.map(who => homes[who]))
    spec before = homes
    homes = List.filled_by(homes.size, who => {
      is_linked = goes(schedule, who, at) or (homes[who] is not none and joined.has(homes[who]))
      if is_linked { at } else { homes[who] }
    })

    proof joining_keeps_homes(before, homes, schedule, sites, at)
  }

  homes
}

fn goes(schedule: Schedule, who: Size, at: Size) -> Bool { not schedule.shares[who][at].is_zero() }

// Returns each inspector's site, or none if they're idle.
pub fn draw(schedule: Schedule, districts: [District], sites: ProofOnly<Size>) -> List<Size?>
    uses Random {
  proved require schedule.fits_in_a_day(sites) and are_districts(districts, schedule, sites)
  claim never panics except ["deep recursion"]
  claim result.size == schedule.shares.size
  claim every who, sent in result {
    if sent is some(at) { at < sites and cell(schedule.shares, who, at) > 0 }
  }

  claim every j in 0..result.size {
    every i in 0..j { result[i] is none or result[i] != result[j] }
  }

  // Each district has one rounding of its own, which sees only that district's shares and alone
  // decides where its inspectors go.
  claim never uses Random except [rounding.draw]
  claim rounding.draw.calls.size == districts.size
  claim before rounding.draw(part, count) {
    districts.get(rounding.draw.calls.size) is some(next)
      and next.has_shares(part, schedule)
      and count == next.sites.size
  }

  claim every which, call in rounding.draw.calls {
    call.result is some(day) and districts[which].follows(day, result)
  }

  var sent: List<Size?> = List.filled(schedule.shares.size, none)
  for done, district in districts {
    // Each visit so far is within an earlier district, so this one can't repeat its site.
    invariant every who, went in sent {
      if went is some(at) {
        cell(schedule.shares, who, at) > 0
          and any which in 0..done { districts[which].has(who, at) }
      }
    }

    part = district.part_of(schedule)
    proof part_fits_in_a_day(district, part, schedule, sites)
    district.send(rounding.draw(part, district.sites.size), edit sent)
  }

  sent
}

// The shares that the district's inspectors have of its sites.
fn District.part_of(self, schedule: Schedule) -> Schedule {
  shares = @inspectors.map(who => @sites.map(at => schedule.shares[who][at]))
  Schedule { whole: schedule.whole, shares }
}

// Copies the district's day into the whole team's.
fn District.send(self, day: [Size?], edit sent: List<Size?>) {
  proved require has_no_repeats(@inspectors) and day.size == @inspectors.size
  proved require every who in @inspectors { who < sent.size }
  proved require every went in day {
    if went is some(at) { at < @sites.size }
  }

  claim never panics
  claim sent.size == (old sent).size and @follows(day, sent)
  claim every who in 0..sent.size { @inspectors.has(who) or sent[who] == (old sent)[who] }

  for member, who in @inspectors { sent[who] = day[member].map(at => @sites[at]) }
}

// The rest of this file is for claims, and is never compiled.

// Every share is within one district, and no district could be divided without parting colleagues.
pub spec fn are_districts(districts: [District], schedule: Schedule, sites: Int) -> Bool {
  (every district in districts {
    district.fits(schedule, sites) and district.is_linked(schedule, sites)
  })
    and are_apart(districts)
    and every who in 0..schedule.shares.size {
      every at in 0..sites {
        cell(schedule.shares, who, at) == 0 or any district in districts { district.has(who, at) }
      }
    }
}

spec fn District.has(self, who: Int, at: Int) -> Bool {
  (any member in @inspectors { member == who }) and any site in @sites { site == at }
}

spec fn District.fits(self, schedule: Schedule, sites: Int) -> Bool {
  has_no_repeats(@inspectors)
    and has_no_repeats(@sites)
    and (every who in @inspectors { who < schedule.shares.size })
    and every at in @sites { at < sites }
}

// No two have an inspector or a site in common.
spec fn are_apart(districts: [District]) -> Bool {
  every j in 0..districts.size {
    every i in 0..j {
      (every who in districts[i].inspectors { not districts[j].inspectors.has(who) })
        and every at in districts[i].sites { not districts[j].sites.has(at) }
    }
  }
}

// Any way to take sides that keeps colleagues together has the whole district on one side.
spec fn District.is_linked(self, schedule: Schedule, sites: Int) -> Bool {
  every sides: List<Bool> {
    if keeps_colleagues_together(sides, schedule, sites) {
      every a in @inspectors {
        every b in @inspectors { a < sides.size and b < sides.size and sides[a] == sides[b] }
      }
    }
  }
}

spec fn keeps_colleagues_together(sides: [Bool], schedule: Schedule, sites: Int) -> Bool {
  sides.size == schedule.shares.size and every a in 0..sides.size {
    every b in 0..sides.size {
      every at in 0..sites {
        if both_go(schedule, a, b, at) { sides[a] == sides[b] }
      }
    }
  }
}

spec fn both_go(schedule: Schedule, a: Int, b: Int, at: Int) -> Bool {
  cell(schedule.shares, a, at) > 0 and cell(schedule.shares, b, at) > 0
}

spec fn District.has_shares(self, part: Schedule, schedule: Schedule) -> Bool {
  part.whole == schedule.whole
    and part.shares.size == @inspectors.size
    and every member, who in @inspectors {
      part.shares[member].size == @sites.size and every place, at in @sites {
        cell(part.shares, member, place) == cell(schedule.shares, who, at)
      }
    }
}

spec fn District.follows(self, day: [Size?], sent: [Size?]) -> Bool {
  day.size == @inspectors.size and every member, who in @inspectors {
    who < sent.size
      and if day[member] is some(place) {
        place < @sites.size and sent[who] == @sites[place]
      } else {
        sent[who] is none
      }
  }
}
