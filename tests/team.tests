// Worked examples for a named team.
import rounds { Bar, Inspector, Rate, Site, TeamProblem, extra_staff_to_deter }

pub const mill = Site { name: "mill", gain: 90, penalty: 10 }
pub const quarry = Site { name: "quarry", gain: 60, penalty: 40 }
pub const tannery = Site { name: "tannery", gain: 60, penalty: 40 }
pub const bakery = Site { name: "bakery", gain: 30, penalty: 70 }
pub const dairy = Site { name: "dairy", gain: 10, penalty: 90 }
pub const shed = Site { name: "shed", gain: 0, penalty: 0 }

pub const ann = Inspector { name: "Ann" }
pub const bob = Inspector { name: "Bob" }
pub const cy = Inspector { name: "Cy" }

pub fn barred(inspector: Inspector, sites: [Site]) -> Inspector {
  Inspector { ..inspector, barred_from: sites.map(site => site.name) }
}

pub fn at_least(site: Site, visits: Int, days: Int) -> Site {
  Site { ..site, minimum: Rate { visits, days } }
}

test "a bar that others can make up for leaves the sites as they were" {
  sites = [mill, quarry, tannery]
  expect extra_staff_to_deter(sites, [ann, bob]) == 1
  expect extra_staff_to_deter(sites, [ann, barred(bob, [mill])]) == 1
}

test "bars can leave sites tempted that a plain staff would deter" {
  sites = [mill, quarry, dairy, bakery]
  team: List<Inspector> = [ann, barred(bob, [mill, quarry])]
  expect extra_staff_to_deter(sites, team) == 1 and rounds.staff_to_deter(sites) == 2
  expect extra_staff_to_deter(sites, team + [cy]) == 0
}

test "a site that nobody may visit is left with its whole gain" {
  sites = [mill, quarry, dairy, at_least(shed, 1, 4)]
  team = [barred(ann, [mill]), barred(bob, [mill, dairy])]
  expect extra_staff_to_deter(sites, team) == 1
}

test "a team may be empty" {
  sites = [mill, quarry, dairy, shed]
  expect extra_staff_to_deter(sites, []) == 2
}

test "a team may be unable to meet the minimums" {
  sites = [at_least(mill, 2, 3), at_least(quarry, 1, 2), tannery, at_least(dairy, 1, 1)]
  team = [ann, barred(bob, [mill, quarry, tannery])]
  expect extra_staff_to_deter(sites, team) == 2
}

fn expect_refused(sites: [Site], team: [Inspector], problem: TeamProblem) {
  _ = extra_staff_to_deter(sites, team) catch e {
    expect e == problem
    return
  }

  panic("it wasn't refused")
}

test "sites' names are checked first, then inspectors' names, and then bars" {
  slip = Inspector { name: "Ann", barred_from: ["Mill"] }
  daily = at_least(mill, 1, 1)
  expect_refused([mill, mill], [slip, ann], :duplicate_name("mill"))
  expect_refused([mill], [slip, ann], :duplicate_inspector("Ann"))
  expect_refused([mill], [slip], :unknown_site(Bar { inspector: "Ann", site: "Mill" }))
  expect_refused([daily, at_least(shed, 1, 1)], [slip], :unknown_site(Bar {
    inspector: "Ann",
    site: "Mill",
  }))
}

test "the first bar that names no site is the one that's given, as it was typed" {
  team = [
    barred(ann, [mill]),
    Inspector { name: "Bob", barred_from: ["mill", "cafe\u{301}", "bar"] },
    barred(cy, [shed]),
  ]

  expect_refused([mill], team, :unknown_site(Bar { inspector: "Bob", site: "cafe\u{301}" }))
}

test "inspectors' names compare as sites' names do" {
  team = ["Zo\u{eb}", "zo\u{eb}", "mill", "Zoe\u{308}"].map(name => Inspector { name })
  expect extra_staff_to_deter([mill], team[..3]) == 0
  expect_refused([mill], team, :duplicate_inspector("Zoe\u{308}"))
}

test "a bar holds if it's repeated, and however its accent is stored" {
  cafe = Site { ..mill, name: each("caf\u{e9}", "cafe\u{301}") }
  bar: Text = each("caf\u{e9}", "cafe\u{301}")
  team = [Inspector { name: "Ann", barred_from: List.filled(each(1, 2), bar) }]
  expect extra_staff_to_deter([cafe], team) == 1
}

test "a team's refusals can be shown to people" {
  expect "{TeamProblem.duplicate_name("mill")}" == "more than one site is named mill"
  expect "{TeamProblem.duplicate_inspector("Ann")}" == "more than one inspector is named Ann"
  expect "{TeamProblem.unknown_site(Bar { inspector: "Ann", site: "Mill" })}"
    == "Ann is barred from Mill, but no site has that name"
}
