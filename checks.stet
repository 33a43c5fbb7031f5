// Refuses input that isn't sound, before any plan or count is worked out. soundness.stet says what
// that means.
part of rounds

// The sites' names and each inspector's bars, spelled so that `==` finds the same names. Checking
// the bars and looking them up both need these, and they're too costly to work out twice.
data Spellings { sites: List<Text>, bars: List<List<Text>> }

fn check_sites(sites: [Site]) fails Problem {
  claim succeeds == are_sound(sites)
  claim if fails problem { says_why_unsound(problem, sites) }

  if repeated_name(sites) is some(name) { fail :duplicate_name(name) }
  if first_without_room(sites) is some(name) { fail :minimum_above_maximum(name) }
}

// A team's names are checked after the sites' names, and before the sites' limits.
fn check_team(sites: [Site], team: [Inspector]) -> Spellings fails TeamProblem {
  claim never panics
  claim succeeds == are_sound_together(sites, team)
  claim if succeeds { result.are_of(sites, team) }
  claim if fails problem { says_why_unsound_together(problem, sites, team) }

  check_sites(sites) catch problem {
    match problem {
      :duplicate_name(name) => fail :duplicate_name(name)
      :minimum_above_maximum(name) => {
        _ = check_inspectors(sites, team)
        fail :minimum_above_maximum(name)
      }
      :too_few_inspectors(_) | :undeterrable(_) => panic("a check on input counts no staff")
    }
  }

  check_inspectors(sites, team)
}

// Refuses an inspector who's listed twice, and then a bar that names no site. Ignoring such a bar
// could let someone go where they mustn't.
fn check_inspectors(sites: [Site], team: [Inspector]) -> Spellings fails TeamProblem {
  proved require has_distinct_names(sites)
  claim succeeds == has_sound_names(sites, team)
  claim if succeeds { result.are_of(sites, team) }
  claim if fails problem { says_why_unsound_together(problem, sites, team) }

  if first_repeat(team.map(inspector => inspector.name[..])) is some(who) {
    fail :duplicate_inspector(team[who].name)
  }

  spellings = Spellings {
    sites: sites.map(site => unicode.nfc(site.name)),
    bars: team.map(inspector => inspector.barred_from.map(name => unicode.nfc(name))),
  }

  listed = Set.of(spellings.sites.map(spelling => spelling[..]))
  for who, inspector in team {
    invariant every earlier in team[..who] { are_listed(sites, earlier.barred_from) }

    if spellings.bars[who].find_where(bar => not listed.has(bar)) is some(at) {
      fail :unknown_site(Bar { inspector: inspector.name, site: inspector.barred_from[at] })
    }
  }

  spellings
}

// Returns the name of the first site whose minimum is above its maximum.
fn first_without_room(sites: [Site]) -> Text? {
  claim (result is none) == site.all_have_room(sites)
  claim if result is some(name) { is_first_without_room(sites, name) }

  at = try sites.find_where(site => not site.leaves_room())
  sites[at].name
}

// A site that was listed twice would be staffed twice, and could be visited twice in a day.
fn repeated_name(sites: [Site]) -> Text? {
  claim (result is none) == has_distinct_names(sites)
  claim if result is some(name) { is_listed_twice(sites, name) }

  at = try first_repeat(sites.map(site => site.name[..]))
  sites[at].name
}

// Returns the position of the first name that's the same as an earlier one.
fn first_repeat(names: [Str]) -> Size? {
  claim (result is none) == every j in 0..names.size {
    every i in 0..j { not is_same_name(names[i], names[j]) }
  }

  claim if result is some(j) {
    j < names.size and any i in 0..j { is_same_name(names[i], names[j]) }
  }

  var seen = Set<Text>()
  for at, name in names {
    invariant every other: Text {
      seen.has(other) == any i in 0..at { unicode.nfc_spec(names[i]) == other }
    }

    spelling = unicode.nfc(name)
    if seen.has(spelling) { return at }
    seen.add(spelling)
  }

  none
}
