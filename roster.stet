// Gives one day's visits to different inspectors, with every way of doing so equally likely.

// Returns the inspector for each of `count` visits. Its work doesn't grow with the staff.
//
// The last `count` inspectors join one at a time, and each brings a visit. That goes to anyone
// who's there by then, and if they already had one, the newcomer takes it over.
pub fn draw(count: Size, staff: Int) -> List<Int> uses Random {
  proved require count <= staff

  var inspectors = List<Int>(), visit_of = Map<Int, Size>()
  for visit in 0..count {
    newcomer = staff - count + visit
    chosen = Random.below(newcomer + 1)
    if visit_of.get(chosen) is some(earlier) {
      inspectors[earlier] = newcomer
      visit_of[newcomer] = earlier
    }

    inspectors.push(chosen)
    visit_of[chosen] = visit
  }

  inspectors
}
