// Plans for a named team, whose inspectors can't all go everywhere.
part of rounds

// `barred_from` has the names of the sites that this inspector may not visit.
pub data Inspector { name: Text, barred_from: List<Text> = [] }

// Why there's no plan for a team. If several of these apply, the first is given.
pub type TeamProblem = duplicate_name(Text) | duplicate_inspector(Text) | unknown_site(Bar)

pub data Bar { inspector: Text, site: Text }

pub TeamProblem is Shown {
  fn text(self) -> Text {
    match self {
      :duplicate_name(name) => "{Problem.duplicate_name(name)}"
      :duplicate_inspector(name) => "more than one inspector is named {name}"
      :unknown_site(bar) => "{bar.inspector} is barred from {bar.site}, but no site has that name"
    }
  }
}

// Returns the fewest extra inspectors, barred from nothing, with whom the team can give every site
// its minimum coverage and leave none anything to gain by cheating.
pub fn extra_staff_to_deter(sites: [Site], team: [Inspector]) -> Int fails TeamProblem {
  coverage.extra_to_deter(sites, allowed_sites(sites, team))
}

// Checks the names, and returns a row for each inspector that says which sites they may visit.
fn allowed_sites(sites: [Site], team: [Inspector]) -> List<List<Bool>> fails TeamProblem {
  if repeated_name(sites) is some(name) { fail :duplicate_name(name) }
  if first_repeat(team.map(inspector => inspector.name[..])) is some(who) {
    fail :duplicate_inspector(team[who].name)
  }

  spellings = sites.map(site => unicode.nfc(site.name))
  listed = Set.of(spellings)
  var allowed = List<List<Bool>>()
  for inspector in team {
    bars = inspector.barred_from.map(name => unicode.nfc(name))
    if bars.find_where(bar => not listed.has(bar)) is some(at) {
      fail :unknown_site(Bar { inspector: inspector.name, site: inspector.barred_from[at] })
    }

    barred = Set.of(bars)
    allowed.push(spellings.map(spelling => not barred.has(spelling)))
  }

  allowed
}
