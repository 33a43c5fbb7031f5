import ./site { Rate }

fn alike(count: Int, gain: Int, penalty: Int) -> List<Site> {
  List.filled_by(count, at => Site { name: "{at}", gain, penalty })
}

test "three sites that each need a third of the days take exactly one inspector to deter" {
  expect staff_to_curb(alike(3, 100, 200)) == 1
  expect staff_to_curb(alike(4, 100, 200)) == 2
  expect staff_to_curb(alike(3, 100_000_000_000_000_001, 200_000_000_000_000_000)) == 2
}

test "a site with no penalty is only deterred by a visit every day" {
  expect staff_to_curb(alike(5, 1, 0)) == 5
}

test "sites with nothing to gain need no inspectors" {
  expect staff_to_curb([]) == 0
  expect staff_to_curb(alike(5, 0, 9) + alike(5, 0, 0)) == 0
}

test "the staff to deter everyone also covers the minimums" {
  sites = alike(4, 1, 99).map(site => Site { ..site, minimum: Rate { visits: 3, days: 4 } })
  expect staff_to_curb(sites) == 3
}

test "a gain and a penalty may add up to more than an Int holds" {
  expect staff_to_curb(alike(4, Int.max_value(), Int.max_value())) == 2
}
