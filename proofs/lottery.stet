// The counting behind the claims in lottery.stet.
part of lottery

proof fn remainders_are_even(divisor: Int, rounds: Int, remainder: Int) {
  require 0 <= remainder < divisor and rounds >= 0
  decreases rounds
  claim range_list(0, rounds * divisor).count(n => n % divisor == remainder) == rounds

  if rounds == 0 { return }
  remainders_are_even(divisor, rounds - 1, remainder)
  first = (rounds - 1) * divisor
  prove every n in first..first + divisor { n % divisor == n - first } by {
    division_is_unique(n, divisor, rounds - 1, n - first)
  }

  prove range_list(first, first + divisor).count(n => n % divisor == remainder) == 1
  range_list_join(0, first, first + divisor)
}

// The offsets that pick a share are a run that begins at `first`, and may wrap around to zero.
proof fn offsets_with_point(start: Int, share: Int, whole: Int, limit: Int) {
  require 0 <= share <= whole and whole > 0 and 0 <= limit <= whole
  decreases limit

  spec first = start.floor_mod(whole)
  claim range_list(0, limit).count(offset => has_point(start, share, whole, offset))
    == max(0, min(limit, first + share) - first) + max(0, min(limit, first + share - whole))

  if limit == 0 { return }
  offsets_with_point(start, share, whole, limit - 1)
  last = limit - 1
  prove (last - start).floor_mod(whole)
    == if last >= first { last - first } else { last - first + whole }
}

proof fn any_order_has_same_length(shares: [Integer], order: [Size]) {
  require is_order(order, shares.size)
  claim length(shares, order) == shares.sum(share => share.value())

  positions = order.map(position => Int(position))
  permutation_sum(positions, range_list(0, shares.size), at => share_of(shares, at))
}

// Works a shuffle backward. The last roll is where the highest position is.
spec fn rolls_for(order: [Int]) -> [Int] {
  decreases order.size

  if order.size <= 1 { return [] }
  last = order.size - 1
  roll = order.find(last) else last
  rolls_for(order.with_item_at(roll, order[last])[..last]) + [roll]
}

proof fn rolls_for_undoes_shuffled(order: [Int]) {
  require order.size > 0 and every position in order { 0 <= position < order.size }
  require every j in 0..order.size {
    every i in 0..j { order[i] != order[j] }
  }

  decreases order.size
  claim are_rolls(rolls_for(order)) and shuffled(rolls_for(order)) == order

  if order.size == 1 { return }
  last = order.size - 1
  prove order.has(last) by {
    if not order.has(last) { pigeonhole_in_range(order, position => position, 0, last) }
  }

  roll = order.find(last) else last
  earlier = order.with_item_at(roll, order[last])[..last]
  rolls_for_undoes_shuffled(earlier)
}
