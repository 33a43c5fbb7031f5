// Refuses input that isn't sound, before any plan or count is worked out. soundness.stet says what
// that means.
part of rounds

fn check_sites(sites: [Site]) fails Problem {
  claim succeeds == are_sound(sites)
  claim if fails problem { is_site_slip(problem, sites) }

  if repeated_name(sites) is some(name) { fail :duplicate_name(name) }
  if crossed_limits(sites) is some(name) { fail :minimum_above_maximum(name) }
}

// Returns the name of the first site whose minimum is above its maximum.
fn crossed_limits(sites: [Site]) -> Text? {
  claim (result is none) == site.all_have_room(sites)
  claim if result is some(name) { is_first_crossed(sites, name) }

  at = try sites.find_where(site => site.has_crossed_limits())
  sites[at].name
}

// A site that was listed twice would be staffed twice, and could be visited twice in a day.
fn repeated_name(sites: [Site]) -> Text? {
  claim (result is none) == has_distinct_names(sites)
  claim if result is some(name) { is_listed_twice(sites, name) }

  at = try first_repeat(sites.map(site => site.name[..]))
  sites[at].name
}

// Returns the position of the first name that's the same as an earlier one.
fn first_repeat(names: [Str]) -> Size? {
  claim (result is none) == every j in 0..names.size {
    every i in 0..j { not is_same_name(names[i], names[j]) }
  }

  claim if result is some(j) {
    j < names.size and any i in 0..j { is_same_name(names[i], names[j]) }
  }

  var seen = Set<Text>()
  for at, name in names {
    invariant every other: Text {
      seen.has(other) == any i in 0..at { unicode.nfc_spec(names[i]) == other }
    }

    spelling = unicode.nfc(name)
    if seen.has(spelling) { return at }
    seen.add(spelling)
  }

  none
}

// Checks the names and the sites' limits, and returns a row for each inspector that says which
// sites they may visit.
fn allowed_sites(sites: [Site], team: [Inspector]) -> List<List<Bool>> fails TeamProblem {
  claim fails == has_slip(sites, team)
  claim if succeeds { result == permissions(sites, team) }
  claim if fails problem { is_first_slip(problem, sites, team) }

  if repeated_name(sites) is some(name) { fail :duplicate_name(name) }
  if first_repeat(team.map(inspector => inspector.name[..])) is some(who) {
    fail :duplicate_inspector(team[who].name)
  }

  spellings = sites.map(site => unicode.nfc(site.name))
  listed = Set.of(spellings)
  var allowed = List<List<Bool>>()
  for who, inspector in team {
    invariant allowed == permissions(sites, team[..who])
    invariant every earlier in team[..who] { are_listed(sites, earlier.barred_from) }

    bars = inspector.barred_from.map(name => unicode.nfc(name))
    if bars.find_where(bar => not listed.has(bar)) is some(at) {
      fail :unknown_site(Bar { inspector: inspector.name, site: inspector.barred_from[at] })
    }

    barred = Set.of(bars)
    allowed.push(spellings.map(spelling => not barred.has(spelling)))
  }

  if crossed_limits(sites) is some(name) { fail :minimum_above_maximum(name) }
  allowed
}
