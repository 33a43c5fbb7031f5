// The counting behind the claims in sharing.stet: what a bottleneck's sites get, added up by site
// and by inspector.
part of sharing

spec fn within(bottleneck: Bottleneck, at: Int, share: Int) -> Int {
  if bottleneck.has_site(at) { share } else { 0 }
}

spec fn row_within(bottleneck: Bottleneck, row: [Int], sites: Int) -> Int {
  range_list(0, sites).sum(at => within(bottleneck, at, item(row, at)))
}

spec fn total_within(bottleneck: Bottleneck, way: Sharing, sites: Int) -> Int {
  range_list(0, sites).sum(at => within(bottleneck, at, way.share(at)))
}

spec fn helpers(bottleneck: Bottleneck, count: Int) -> Int {
  range_list(0, count).count(who => bottleneck.has_inspector(who))
}

proof fn adds_up_by_rows(way: Sharing, bottleneck: Bottleneck, sites: Int) {
  claim total_within(bottleneck, way, sites)
    == way.team.sum(row => row_within(bottleneck, row, sites))
      + row_within(bottleneck, way.extra, sites)

  sum_by_rows_or_columns(
    way.team,
    range_list(0, sites),
    (row, at) => within(bottleneck, at, item(row, at)),
    row => row_within(bottleneck, row, sites),
    at => within(bottleneck, at, way.team_share(at)),
  )
}

proof fn part_of_row(bottleneck: Bottleneck, row: [Int], count: Int) {
  require 0 <= count <= row.size and every share in row { share >= 0 }
  decreases count
  claim row_within(bottleneck, row, count) <= row[..count].sum()
  claim if every at in 0..count { bottleneck.has_site(at) or row[at] == 0 } {
    row_within(bottleneck, row, count) == row[..count].sum()
  }

  claim if every at in 0..count { not bottleneck.has_site(at) or row[at] == 0 } {
    row_within(bottleneck, row, count) == 0
  }

  if count > 0 { part_of_row(bottleneck, row, count - 1) }
}

proof fn rows_add_up(team: [List<Int>], bottleneck: Bottleneck, sites: Int, whole: Int) {
  require every who, row in team {
    row_within(bottleneck, row, sites) <= if bottleneck.has_inspector(who) { whole } else { 0 }
  }

  decreases team.size
  claim team.sum(row => row_within(bottleneck, row, sites))
    <= helpers(bottleneck, team.size) * whole
  claim if every who, row in team {
    row_within(bottleneck, row, sites) == if bottleneck.has_inspector(who) { whole } else { 0 }
  } {
    team.sum(row => row_within(bottleneck, row, sites)) == helpers(bottleneck, team.size) * whole
  }

  if team.size > 0 { rows_add_up(team[..team.size - 1], bottleneck, sites, whole) }
}

proof fn gives_at_most(
  way: Sharing,
  allowed: [List<Bool>],
  sites: Int,
  bottleneck: Bottleneck,
  hired: Int,
) {
  require way.fits(allowed, sites, hired)
  require every who in 0..allowed.size {
    every at in 0..sites {
      if bottleneck.has_site(at) and is_allowed(allowed, who, at) { bottleneck.has_inspector(who) }
    }
  }

  claim total_within(bottleneck, way, sites)
    <= helpers(bottleneck, allowed.size) * way.whole + way.extra.sum()

  rows_add_up(way.team, bottleneck, sites, way.whole)
  adds_up_by_rows(way, bottleneck, sites)
}

proof fn gives_all(
  way: Sharing,
  allowed: [List<Bool>],
  sites: Int,
  bottleneck: Bottleneck,
  hired: Int,
) {
  require way.fits(allowed, sites, hired) and way.is_bottleneck(allowed, bottleneck)
  claim total_within(bottleneck, way, sites)
    == helpers(bottleneck, allowed.size) * way.whole + way.extra.sum()

  prove every who, row in way.team {
    row_within(bottleneck, row, sites) == if bottleneck.has_inspector(who) { way.whole } else { 0 }
  } by {
    part_of_row(bottleneck, row, sites)
  }

  rows_add_up(way.team, bottleneck, sites, way.whole)
  adds_up_by_rows(way, bottleneck, sites)
}
