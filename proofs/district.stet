// Why the districts in district.stet are the right ones, and each one's shares fit in a day.
part of district

// Two inspectors have the same home if the first `done` sites link them, and only if some chain
// does.
spec fn are_homes(homes: [Size?], schedule: Schedule, sites: Int, done: Int) -> Bool {
  homes.size == schedule.shares.size
    and (every home in homes {
      if home is some(last) { last < done }
    })
    and (every a in 0..homes.size {
      every b in 0..homes.size {
        every at in 0..done {
          if both_go(schedule, a, b, at) { homes[a] is not none and homes[a] == homes[b] }
        }
      }
    })
    and every sides: List<Bool> {
      if keeps_colleagues_together(sides, schedule, sites) {
        every a in 0..homes.size {
          every b in 0..homes.size {
            if homes[a] is not none and homes[a] == homes[b] { sides[a] == sides[b] }
          }
        }
      }
    }
}

proof fn joining_keeps_homes(
  before: [Size?],
  after: [Size?],
  schedule: Schedule,
  sites: Int,
  at: Size,
) {
  require are_homes(before, schedule, sites, at) and at < sites and after.size == before.size
  require every who in 0..after.size {
    after[who] == if is_joined(before, schedule, who, at) { at } else { before[who] }
  }

  claim are_homes(after, schedule, sites, at + 1)
}

spec fn is_joined(homes: [Size?], schedule: Schedule, who: Int, at: Int) -> Bool {
  0 <= who < homes.size and any visitor in 0..homes.size {
    cell(schedule.shares, visitor, at) > 0
      and (visitor == who or (homes[who] is not none and homes[who] == homes[visitor]))
  }
}

proof fn part_fits_in_a_day(district: District, part: Schedule, schedule: Schedule, sites: Int) {
  require schedule.fits_in_a_day(sites) and district.fits(schedule, sites)
  require district.has_shares(part, schedule)
  claim part.fits_in_a_day(district.sites.size)

  prove every member in 0..district.inspectors.size {
    row_total(part.shares, member) <= schedule.whole.value()
  } by {
    some_add_up_to_no_more(
      part.shares[member].map(share => share.value()),
      schedule.shares[district.inspectors[member]].map(share => share.value()),
      district.sites,
    )
  }

  prove every place in 0..district.sites.size {
    column_total(part.shares, place) <= schedule.whole.value()
  } by {
    some_add_up_to_no_more(
      part.shares.map(row => entry(row, place)),
      schedule.shares.map(row => entry(row, district.sites[place])),
      district.inspectors,
    )
    grid.column_adds_up(schedule.shares, district.sites[place])
  }
}

proof fn some_add_up_to_no_more(picked: [Int], values: [Int], positions: [Size]) {
  require has_no_repeats(positions) and every value in values { value >= 0 }
  require picked.size == positions.size
    and every k, at in positions { at < values.size and picked[k] == values[at] }
  decreases positions.size
  claim picked.sum() <= values.sum()

  if positions.is_empty() { return }
  last = positions.size - 1
  some_add_up_to_no_more(picked[..last], values.with_item_at(positions[last], 0), positions[..last])
}
