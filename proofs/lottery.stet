// The counting behind the claims in lottery.stet.
part of lottery

proof fn remainders_are_even(divisor: Int, rounds: Int, remainder: Int) {
  require 0 <= remainder < divisor and rounds >= 0
  decreases rounds
  claim range_list(0, rounds * divisor).count(n => n % divisor == remainder) == rounds

  if rounds == 0 { return }
  remainders_are_even(divisor, rounds - 1, remainder)
  first = (rounds - 1) * divisor
  prove every n in first..first + divisor { n % divisor == n - first } by {
    division_is_unique(n, divisor, rounds - 1, n - first)
  }

  prove range_list(first, first + divisor).count(n => n % divisor == remainder) == 1
  range_list_join(0, first, first + divisor)
}

// The offsets that pick a share are a run that begins at `first`, and may wrap around to zero.
proof fn offsets_with_point(start: Int, share: Int, whole: Int, limit: Int) {
  require 0 <= share <= whole and whole > 0 and 0 <= limit <= whole
  decreases limit

  spec first = start.floor_mod(whole)
  claim range_list(0, limit).count(offset => has_point(start, share, whole, offset))
    == max(0, min(limit, first + share) - first) + max(0, min(limit, first + share - whole))

  if limit == 0 { return }
  offsets_with_point(start, share, whole, limit - 1)
  last = limit - 1
  prove (last - start).floor_mod(whole)
    == if last >= first { last - first } else { last - first + whole }
}

proof fn any_order_has_same_length(shares: [Integer], order: [Size]) {
  require is_order(order, shares.size)
  claim length(shares, order) == shares.sum(share => share.value())

  positions = order.map(position => Int(position))
  permutation_sum(positions, range_list(0, shares.size), at => share_of(shares, at))
}
