// The counting behind the claims in roster.stet.
part of roster

// Works a roster backward. The last roll is whoever has the last visit.
spec fn rolls_for(inspectors: [Int], staff: Int) -> [Int] {
  decreases inspectors.size
  claim result.size == inspectors.size

  roll = inspectors.last() else return []
  rolls_for(exchanged(inspectors[..inspectors.size - 1], roll, staff - 1), staff - 1) + [roll]
}

proof fn rolls_for_undoes_rolled(rolls: [Int], staff: Int) {
  decreases rolls.size
  claim rolls_for(rolled(rolls, staff), staff) == rolls

  roll = rolls.last() else return
  last = rolls.size - 1
  rolls_for_undoes_rolled(rolls[..last], staff - 1)
  prove exchanged(rolled(rolls, staff)[..last], roll, staff - 1) == rolled(rolls[..last], staff - 1)
}

// The rolls for the roster in which `a` and `b` have taken each other's visits.
spec fn partner(rolls: [Int], staff: Int, a: Int, b: Int) -> [Int] {
  rolls_for(exchanged(rolled(rolls, staff), a, b), staff)
}
