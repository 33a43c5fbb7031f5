// What the claims mean by sound input, and by the right refusal for input that isn't. None of this
// is compiled, and checks.stet has the code that it judges.
part of rounds

pub spec fn are_sound(sites: [Site]) -> Bool {
  has_distinct_names(sites) and site.all_have_room(sites)
}

spec fn are_sound_together(sites: [Site], team: [Inspector]) -> Bool {
  has_sound_names(sites, team) and site.all_have_room(sites)
}

// This is only kept because importers' proofs may use it.
pub spec fn has_slip(sites: [Site], team: [Inspector]) -> Bool {
  not are_sound_together(sites, team)
}

pub spec fn has_sound_names(sites: [Site], team: [Inspector]) -> Bool {
  has_distinct_names(sites)
    and has_distinct_inspectors(team)
    and every inspector in team { are_listed(sites, inspector.barred_from) }
}

// The problem is true of the names or a site's limits, and none of an earlier kind applies.
spec fn says_why_unsound(problem: Problem, sites: [Site]) -> Bool {
  match problem {
    :duplicate_name(name) => is_listed_twice(sites, name)
    :minimum_above_maximum(name) => has_distinct_names(sites) and is_first_without_room(sites, name)
    :too_few_inspectors(_) | :undeterrable(_) => false
  }
}

// The problem is true of the names or a site's limits, and none of an earlier kind applies.
spec fn says_why_unsound_together(problem: TeamProblem, sites: [Site], team: [Inspector]) -> Bool {
  match problem {
    :duplicate_name(name) => is_listed_twice(sites, name)
    :duplicate_inspector(name) => has_distinct_names(sites) and any j in 0..team.size {
      team[j].name == name and any i in 0..j { is_same_name(team[i].name, name) }
    }
    :unknown_site(bar) => has_distinct_names(sites)
      and has_distinct_inspectors(team)
      and is_first_unknown(bar, sites, team)
    :minimum_above_maximum(name) =>
      has_sound_names(sites, team) and is_first_without_room(sites, name)
    :unmet_minimums(_) | :undeterrable(_) => false
  }
}

// Unicode counts these as the same text, though an accent may be stored differently in each.
pub spec fn is_same_name(a: Str, b: Str) -> Bool { unicode.nfc_spec(a) == unicode.nfc_spec(b) }

spec fn Spellings.are_of(self, sites: [Site], team: [Inspector]) -> Bool {
  @sites == sites.map(site => unicode.nfc_spec(site.name))
    and @bars == team.map(inspector => inspector.barred_from.map(name => unicode.nfc_spec(name)))
}

pub spec fn has_distinct_names(sites: [Site]) -> Bool {
  every j in 0..sites.size {
    every i in 0..j { not is_same_name(sites[i].name, sites[j].name) }
  }
}

spec fn is_listed_twice(sites: [Site], name: Str) -> Bool {
  any j in 0..sites.size {
    sites[j].name == name and any i in 0..j { is_same_name(sites[i].name, name) }
  }
}

spec fn is_first_without_room(sites: [Site], name: Str) -> Bool {
  any at, first in sites {
    first.name == name and not first.has_room() and site.all_have_room(sites[..at])
  }
}

pub spec fn has_distinct_inspectors(team: [Inspector]) -> Bool {
  every j in 0..team.size {
    every i in 0..j { not is_same_name(team[i].name, team[j].name) }
  }
}

spec fn is_listed(sites: [Site], name: Str) -> Bool {
  any site in sites { is_same_name(site.name, name) }
}

spec fn are_listed(sites: [Site], names: [Text]) -> Bool {
  every name in names { is_listed(sites, name) }
}

spec fn is_first_unknown(bar: Bar, sites: [Site], team: [Inspector]) -> Bool {
  not is_listed(sites, bar.site) and any who, inspector in team {
    inspector.name == bar.inspector
      and (every earlier in team[..who] { are_listed(sites, earlier.barred_from) })
      and any at, name in inspector.barred_from {
        name == bar.site and are_listed(sites, inspector.barred_from[..at])
      }
  }
}
