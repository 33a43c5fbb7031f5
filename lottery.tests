import ./tests/helpers/numbers { integers }

type Share = Int where 0 <= it <= 12
type Shares = List<Share> where it.size <= 8

test "the points fall at even spacing along the shares" {
  (shares, whole) = (integers([3, 0, 10, 6, 1]), Integer.from_int(10))
  expect sample(shares, whole, [0, 1, 2, 3, 4], Integer.from_int(2)) == [0, 2]
  expect sample(shares, whole, [0, 1, 2, 3, 4], Integer.from_int(3)) == [2, 3]
  expect sample(shares, whole, [4, 3, 2, 1, 0], Integer.from_int(0)) == [4, 2]
}

test "in any order, a site is picked by as many offsets as its share" (shares: Shares) {
  order = random_order(shares.size)
  big_shares = shares.map(share => Integer.from_int(share))
  var times = List.filled(shares.size, 0)
  for offset in 0..12 {
    picked = sample(big_shares, Integer.from_int(12), order, Integer.from_int(offset))
    expect Set.of(picked).size == picked.size
    expect shares.sum() / 12 <= picked.size <= shares.sum().ceil_div(12)
    for position in picked { times[position] += 1 }
  }

  expect times == shares.map(share => Int(share))
}

test "each order comes from exactly one run of random numbers" {
  var orders = Set<List<Size>>()
  for run in 0..24 {
    for number in [run % 2, run / 2 % 3, run / 6] { Random.below.answer_next(number) }
    order = random_order(4)
    expect order.sorted() == [0, 1, 2, 3]
    orders.add(order)
  }

  expect orders.size == 24
  expect Random.below.calls.map(call => call.args.n).first_items(3) == [2, 3, 4]
}

test "each offset comes from equally many bytes, and the other bytes are drawn again" {
  var times = List.filled(5, 0)
  for byte in 0..256 {
    Random.bytes.answer_next([u8(byte)])
    if byte % 8 >= 5 {
      Random.bytes.answer_next([1])
      expect random_below(Integer.from_int(5)).to_int() == 1
    } else {
      times[random_below(Integer.from_int(5)).to_int() else panic("it's below 5")] += 1
    }
  }

  expect times == [32, 32, 32, 32, 32]
}

test "an offset can be as high as one below its limit, however many bits that takes" {
  bits = each(1, 8, 9, 64, 65, 1000)
  limit = Integer.from_int(1).shl(bits)
  Random.bytes.answer_next(List.filled(bits.ceil_div(8), u8(255)))
  expect random_below(limit) == limit.sub_int(1)
}

test "the only offset below one is zero" { expect random_below(Integer.from_int(1)).is_zero() }

test "a number may take more bytes than one call gives" {
  Random.bytes.answer_next(List.filled(bytes_per_call, u8(255)))
  Random.bytes.answer_next([255])
  expect random_bits(8 * bytes_per_call + 3).count_ones() == 8 * bytes_per_call + 3
}
