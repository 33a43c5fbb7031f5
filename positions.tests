expect all(0).is_empty() and all(3) == [0, 1, 2]
expect matching(5, at => at % 2 == 0) == [0, 2, 4]

test "each member is on just one side, in its old order" {
  (members, sides) = ([9, 8, 7, 6], [true, false, false, true])
  expect on_side(members, sides, true) == [9, 6] and on_side(members, sides, false) == [8, 7]
}
