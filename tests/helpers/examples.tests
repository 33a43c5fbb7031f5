// The sites and inspectors of the worked examples.
import rounds { Inspector, Rate, Site, TeamPlan }

pub const mill = Site { name: "mill", gain: 90, penalty: 10 }
pub const quarry = Site { name: "quarry", gain: 60, penalty: 40 }
pub const tannery = Site { name: "tannery", gain: 60, penalty: 40 }
pub const bakery = Site { name: "bakery", gain: 30, penalty: 70 }
pub const dairy = Site { name: "dairy", gain: 10, penalty: 90 }
pub const shed = Site { name: "shed", gain: 0, penalty: 0 }

pub const ann = Inspector { name: "Ann" }
pub const bob = Inspector { name: "Bob" }
pub const cy = Inspector { name: "Cy" }

pub fn barred(inspector: Inspector, sites: [Site]) -> Inspector {
  Inspector { ..inspector, barred_from: sites.map(site => site.name) }
}

pub fn at_least(site: Site, visits: Int, days: Int) -> Site {
  Site { ..site, minimum: Rate { visits, days } }
}

pub fn at_most(site: Site, visits: Int, days: Int) -> Site {
  Site { ..site, maximum: Rate { visits, days } }
}

// Each of five inspectors is barred from one of twenty sites that are alike.
pub fn twenty_sites() -> TeamPlan {
  sites = List.filled_by(20, at => Site { name: "{at}", gain: 1, penalty: 1 })
  TeamPlan(sites, List.filled_by(5, who => Inspector { name: "{who}", barred_from: ["{who}"] }))
}
