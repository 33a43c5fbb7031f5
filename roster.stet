// Gives one day's visits to different inspectors, with every way of doing so equally likely.
part proofs/roster

// Returns the inspector for each of `count` visits. Its work doesn't grow with the staff.
//
// The last `count` inspectors join one at a time, and each brings a visit. That goes to anyone
// who's there by then, and if they already had one, the newcomer takes it over.
pub fn draw(count: Size, staff: Int) -> List<Int> uses Random {
  proved require count <= staff
  claim result.size == count and is_roster(result, staff)

  // It rolls one die for each visit, the last with a side for everyone on the staff, and the roster
  // follows from those. Each roster comes from exactly one run of rolls, as
  // `every_roster_is_rolled` and `no_roster_is_rolled_twice` show.
  claim before Random.below(sides) { sides == staff - count + Random.below.calls.size + 1 }
  claim are_rolls(rolls_made(), staff) and result == rolled(rolls_made(), staff)
  claim never uses Random except [Random.below]

  var inspectors = List<Int>(), visit_of = Map<Int, Size>()
  for visit in 0..count {
    invariant Random.below.calls.size == visit and inspectors.size == visit
    invariant are_rolls(rolls_made(), staff - count + visit)
    invariant inspectors == rolled(rolls_made(), staff - count + visit)
    invariant is_roster(inspectors, staff - count + visit)
    invariant every at, inspector in inspectors { visit_of.get(inspector) == at }
    invariant every inspector, at in visit_of { at < visit and inspectors[at] == inspector }

    newcomer = staff - count + visit
    chosen = Random.below(newcomer + 1)
    if visit_of.get(chosen) is some(earlier) {
      inspectors[earlier] = newcomer
      visit_of[newcomer] = earlier
    }

    inspectors.push(chosen)
    visit_of[chosen] = visit
  }

  inspectors
}

// Each visit goes to a different inspector on the staff.
pub spec fn is_roster(inspectors: [Int], staff: Int) -> Bool {
  (every inspector in inspectors { 0 <= inspector < staff }) and every j in 0..inspectors.size {
    every i in 0..j { inspectors[i] != inspectors[j] }
  }
}

spec fn rolls_made() -> [Int] { Random.below.calls.map(call => call.result else 0) }

// The last roll is below `staff`, the one before it is below `staff - 1`, and so on.
spec fn are_rolls(rolls: [Int], staff: Int) -> Bool {
  every at, roll in rolls { 0 <= roll <= staff - rolls.size + at }
}

// The last roll says who gets the last visit, and any that they had goes to the last inspector.
spec fn rolled(rolls: [Int], staff: Int) -> [Int] {
  claim result.size == rolls.size
  claim if are_rolls(rolls, staff) { is_roster(result, staff) }

  roll = rolls.last() else return []
  exchanged(rolled(rolls[..rolls.size - 1], staff - 1), roll, staff - 1) + [roll]
}

// Inspectors `a` and `b` take each other's visits.
spec fn exchanged(inspectors: [Int], a: Int, b: Int) -> [Int] {
  inspectors.map(inspector => if inspector == a {
    b
  } else if inspector == b {
    a
  } else {
    inspector
  })
}

pub proof fn every_roster_is_rolled(inspectors: [Int], staff: Int) {
  require is_roster(inspectors, staff)
  decreases inspectors.size

  spec rolls = rolls_for(inspectors, staff)
  claim are_rolls(rolls, staff) and rolled(rolls, staff) == inspectors

  roll = inspectors.last() else return
  every_roster_is_rolled(exchanged(inspectors[..inspectors.size - 1], roll, staff - 1), staff - 1)
}

pub proof fn no_roster_is_rolled_twice(a: [Int], b: [Int], staff: Int) {
  require are_rolls(a, staff) and are_rolls(b, staff) and rolled(a, staff) == rolled(b, staff)
  claim a == b

  // The rolls can be worked out from the roster.
  rolls_for_undoes_rolled(a, staff)
  rolls_for_undoes_rolled(b, staff)  // So the same roster gives back the same rolls.
}

// As many runs of rolls give a visit to one inspector as to any other, since the runs pair off:
// whatever visit one of a pair gives to `a`, the other gives to `b`.
pub proof fn no_inspector_is_favored(rolls: [Int], staff: Int, a: Int, b: Int) {
  require are_rolls(rolls, staff) and 0 <= a < staff and 0 <= b < staff

  spec other = partner(rolls, staff, a, b)
  claim other.size == rolls.size
    and are_rolls(other, staff)
    and partner(other, staff, a, b) == rolls
  claim every visit in 0..rolls.size {
    (rolled(rolls, staff)[visit] == a) == (rolled(other, staff)[visit] == b)
  }

  every_roster_is_rolled(exchanged(rolled(rolls, staff), a, b), staff)
  rolls_for_undoes_rolled(rolls, staff)
}
