// Picks out sites and inspectors by their positions in a list. Every result keeps the list's order.

pub fn all(count: Size) -> List<Size> { List.filled_by(count, at => Size(at)) }

pub fn matching(count: Size, is_kept: pure fn(Size) -> Bool) -> List<Size> {
  var kept = all(count)
  kept.retain(at => is_kept(at))
  kept
}

// Returns the members whose flag in `sides` is `side`.
pub fn on_side<T: Copy + Owned>(members: [T], sides: [Bool], side: Bool) -> List<T> {
  var kept = List<T>()
  for at, member in members {
    if sides[at] == side { kept.push(member) }
  }

  kept
}
