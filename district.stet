// Divides a team into districts, and draws each one's day by itself.
//
// Two inspectors are colleagues if both have a share of some site, and a district is all those whom
// a chain of colleagues links. Rounding a whole team's shares at once would let one district trade
// its idle time with another, so that a visit in one could show that the other is safe.
import ./rounding
import ./schedule { Schedule }

// The positions of a district's inspectors, and of the sites that they have shares of.
pub data District { inspectors: List<Size>, sites: List<Size> }

// Leaves out the inspectors and the sites that have no shares.
pub fn find(schedule: Schedule, sites: Size) -> List<District> {
  homes = last_sites(schedule, sites)
  var districts = List<District>()
  for home in 0..sites {
    inspectors = positions(homes.size).filter(who => homes[who] == home)
    if inspectors.is_empty() { continue }
    visited = positions(sites).filter(at => inspectors.any(who => goes(schedule, who, at)))
    districts.push(District { inspectors, sites: visited })
  }

  districts
}

// For each inspector, the last of their district's sites, or none if they're always idle.
fn last_sites(schedule: Schedule, sites: Size) -> List<Size?> {
  var homes: List<Size?> = List.filled(schedule.shares.size, none)
  for at in 0..sites {
    // This site joins the districts of everyone who goes there.
    visitors = positions(homes.size).filter(who => goes(schedule, who, at))
    joined = Set.of(visitors.map(who => homes[who]))
    homes = List.filled_by(homes.size, who => {
      is_linked = goes(schedule, who, at) or (homes[who] is not none and joined.has(homes[who]))
      if is_linked { at } else { homes[who] }
    })
  }

  homes
}

fn goes(schedule: Schedule, who: Size, at: Size) -> Bool { not schedule.shares[who][at].is_zero() }

fn positions(count: Size) -> List<Size> { List.filled_by(count, at => Size(at)) }

// Returns each inspector's site, or none if they're idle.
pub fn draw(schedule: Schedule, districts: [District]) -> List<Size?> uses Random {
  var sent: List<Size?> = List.filled(schedule.shares.size, none)
  for district in districts {
    day = rounding.draw(district.part_of(schedule), district.sites.size)
    for member, who in district.inspectors {
      if day[member] is some(at) { sent[who] = district.sites[at] }
    }
  }

  sent
}

// The shares that the district's inspectors have of its sites.
fn District.part_of(self, schedule: Schedule) -> Schedule {
  shares = @inspectors.map(who => @sites.map(at => schedule.shares[who][at]))
  Schedule { whole: schedule.whole, shares }
}
