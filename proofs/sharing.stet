// The counting behind the claims in sharing.stet: what a bottleneck's sites get, added up by site
// and by inspector.
part of sharing

spec fn within(reached: Reach, at: Int, share: Int) -> Int {
  if reached.has_site(at) { share } else { 0 }
}

spec fn row_within(reached: Reach, row: [Int], sites: Int) -> Int {
  range_list(0, sites).sum(at => within(reached, at, item(row, at)))
}

spec fn total_within(reached: Reach, way: Sharing, sites: Int) -> Int {
  range_list(0, sites).sum(at => within(reached, at, way.share(at)))
}

spec fn helpers(reached: Reach, count: Int) -> Int {
  range_list(0, count).count(who => reached.has_inspector(who))
}

proof fn adds_up_by_rows(way: Sharing, reached: Reach, sites: Int) {
  claim total_within(reached, way, sites)
    == way.team.sum(row => row_within(reached, row, sites)) + row_within(reached, way.extra, sites)

  sum_by_rows_or_columns(
    way.team,
    range_list(0, sites),
    (row, at) => within(reached, at, item(row, at)),
    row => row_within(reached, row, sites),
    at => within(reached, at, way.team_share(at)),
  )
}

proof fn part_of_row(reached: Reach, row: [Int], count: Int) {
  require 0 <= count <= row.size and every share in row { share >= 0 }
  decreases count
  claim row_within(reached, row, count) <= row[..count].sum()
  claim if every at in 0..count { reached.has_site(at) or row[at] == 0 } {
    row_within(reached, row, count) == row[..count].sum()
  }

  claim if every at in 0..count { not reached.has_site(at) or row[at] == 0 } {
    row_within(reached, row, count) == 0
  }

  if count > 0 { part_of_row(reached, row, count - 1) }
}

proof fn rows_add_up(team: [List<Int>], reached: Reach, sites: Int, whole: Int) {
  require every who, row in team {
    row_within(reached, row, sites) <= if reached.has_inspector(who) { whole } else { 0 }
  }

  decreases team.size
  claim team.sum(row => row_within(reached, row, sites)) <= helpers(reached, team.size) * whole
  claim if every who, row in team {
    row_within(reached, row, sites) == if reached.has_inspector(who) { whole } else { 0 }
  } {
    team.sum(row => row_within(reached, row, sites)) == helpers(reached, team.size) * whole
  }

  if team.size > 0 { rows_add_up(team[..team.size - 1], reached, sites, whole) }
}

proof fn gives_at_most(
  way: Sharing,
  allowed: [List<Bool>],
  sites: Int,
  reached: Reach,
  hired: Int,
) {
  require way.fits(allowed, sites, hired)
  require every who in 0..allowed.size {
    every at in 0..sites {
      if reached.has_site(at) and is_allowed(allowed, who, at) { reached.has_inspector(who) }
    }
  }

  claim total_within(reached, way, sites)
    <= helpers(reached, allowed.size) * way.whole + way.extra.sum()

  rows_add_up(way.team, reached, sites, way.whole)
  adds_up_by_rows(way, reached, sites)
}

proof fn gives_all(way: Sharing, allowed: [List<Bool>], sites: Int, reached: Reach, hired: Int) {
  require way.fits(allowed, sites, hired) and way.is_bottleneck(allowed, reached)
  claim total_within(reached, way, sites)
    == helpers(reached, allowed.size) * way.whole + way.extra.sum()

  prove every who, row in way.team {
    row_within(reached, row, sites) == if reached.has_inspector(who) { way.whole } else { 0 }
  } by {
    part_of_row(reached, row, sites)
  }

  rows_add_up(way.team, reached, sites, way.whole)
  adds_up_by_rows(way, reached, sites)
}
