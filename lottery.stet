// Draws one day's sites, each with a chance of exactly its share out of `whole`.
part proofs/lottery

import big { Integer, Nat, power }
import ./positions

// Returns the positions of the sites to visit. Nothing is kept from one draw to the next.
pub fn draw(shares: [Integer], whole: Integer) -> List<Size> uses Random {
  proved require are_chances(shares, whole)
  claim has_no_repeats(result) and every position in result { position < shares.size }
  claim (result.size - 1) * whole.value() < shares.sum(share => share.value())

  // Drawing either of these again until it suited would change the chances.
  claim random_order.calls.size == 1 and random_below.calls.size == 1
  claim never uses Random except [random_order, random_below]
  claim any random_order(count) returned order {
    any random_below(limit) returned offset {
      count == shares.size
        and limit == whole
        and is_order(order, shares.size)
        and 0 <= offset.value() < whole.value()
        and every position in 0..shares.size {
          result.has(position) == is_picked(position, shares, whole.value(), order, offset.value())
        }
    }
  }

  // Any order gives the same chances. But in a fixed one, a site that saw where one inspector went
  // could work out where the others are going.
  sample(shares, whole, random_order(shares.size), random_below(whole))
}

// Lays the shares end to end in this order, and picks those that lie under `offset`,
// `offset + whole`, `offset + 2 * whole` and so on.
fn sample(shares: [Integer], whole: Integer, order: [Size], offset: Integer) -> List<Size> {
  proved require are_chances(shares, whole) and 0 <= offset.value() < whole.value()
  proved require is_order(order, shares.size)
  claim has_no_repeats(result) and every position in result { position < shares.size }
  claim (result.size - 1) * whole.value() < shares.sum(share => share.value())
  claim every position in 0..shares.size {
    result.has(position) == is_picked(position, shares, whole.value(), order, offset.value())
  }

  var picked = List<Size>(), to_next_point = copy offset
  for at, position in order {
    invariant 0 <= to_next_point.value() < whole.value()
    invariant length(shares, order[..at]) + to_next_point.value()
      == offset.value() + picked.size * whole.value()
    invariant has_no_repeats(picked) and every done in picked { order[..at].has(done) }
    invariant every i in 0..at {
      picked.has(order[i]) == has_point(
        length(shares, order[..i]),
        shares[order[i]].value(),
        whole.value(),
        offset.value(),
      )
    }

    prove (offset.value() - length(shares, order[..at])).floor_mod(whole.value())
      == to_next_point.value()
    to_next_point = to_next_point.sub(shares[position])
    if to_next_point.sign() < 0 {
      picked.push(position)
      to_next_point = to_next_point.add(whole)
    }
  }

  proof any_order_has_same_length(shares, order)
  picked
}

// The Fisher-Yates shuffle. Every order is equally likely, since each comes from exactly one run of
// rolls, as `every_order_is_rolled` and `no_order_is_rolled_twice` show.
pub fn random_order(count: Size) -> List<Size> {
  claim is_order(result, count)

  // It rolls a die of two sides, then one of three, and so on, and the order follows from those.
  claim before Random.below(sides) { sides == Random.below.calls.size + 2 }
  claim are_rolls(rolls_made())
  claim if count > 0 {
    result.map(position => Int(position)) == shuffled(rolls_made())
  }

  claim never uses Random except [Random.below]

  var order = positions.all(count)
  for at in 1..count {
    invariant Random.below.calls.size == at - 1 and are_rolls(rolls_made())
    invariant every i in 0..count {
      order[i] == if i < at { shuffled(rolls_made())[i] } else { i }
    }

    order.swap(at, Random.below(at + 1))
  }

  order
}

// Tries again when a number is too large, since taking a remainder would favor the small ones.
pub fn random_below(limit: Integer) -> Integer {
  proved require limit.value() > 0
  claim 0 <= result.value() < limit.value()

  // A try can give any number below the limit, and more than half of the tries succeed.
  claim before random_bits(count) { limit.value() <= power(2, count) < 2 * limit.value() }

  // The result is the first try that's small enough, so no number is favored.
  claim before random_bits(_) {
    every random_bits(_) returned earlier { earlier.value() >= limit.value() }
  }

  claim last random_bits returned kept and kept.value() == result.value()
  claim never uses Random except [random_bits]

  bits = limit.sub_int(1).magnitude.bit_length()
  loop {
    number = random_bits(bits).to_integer()
    if number.compare(limit) < 0 { return number }
  }
}

// The most that Random.bytes gives at once.
const bytes_per_call = 1 << 20

fn random_bits(count: Size) -> Nat {
  // Every byte that's drawn is used, and there are enough of them.
  claim bytes_drawn().size == count.ceil_div(8)
  claim result.value() == big_endian(bytes_drawn()) % power(2, count)
  claim never uses Random except [Random.bytes]

  size = count.ceil_div(8)
  var bytes = List<u8>()
  while bytes.size < size {
    invariant bytes == bytes_drawn() and bytes.size <= size

    bytes.append(Random.bytes(min(size - bytes.size, bytes_per_call)))
  }

  Nat.from_bytes(bytes).low_bits(count)
}

spec fn rolls_made() -> [Int] { Random.below.calls.map(call => call.result else 0) }

// The first roll is below 2, the next is below 3, and so on.
spec fn are_rolls(rolls: [Int]) -> Bool {
  every at, roll in rolls { 0 <= roll < at + 2 }
}

// Each roll says where the next position goes, and whatever was there moves to the end.
spec fn shuffled(rolls: [Int]) -> [Int] {
  claim result.size == rolls.size + 1
  claim every position in result { 0 <= position <= rolls.size }

  roll = rolls.last() else return [0]
  (earlier, next) = (shuffled(rolls[..rolls.size - 1]), rolls.size)
  if 0 <= roll < next {
    earlier.with_item_at(roll, next) + [earlier[roll]]
  } else {
    earlier + [next]
  }
}

pub proof fn every_order_is_rolled(order: [Size]) {
  require order.size > 0 and is_order(order, order.size)

  spec positions = order.map(position => Int(position))
  claim are_rolls(rolls_for(positions)) and shuffled(rolls_for(positions)) == positions

  rolls_for_undoes_shuffled(positions)
}

pub proof fn no_order_is_rolled_twice(a: [Int], b: [Int]) {
  require are_rolls(a) and are_rolls(b) and shuffled(a) == shuffled(b)
  decreases a.size
  claim a == b

  if a.size == 0 { return }
  last = a.size - 1

  // The last roll of each is where the highest position ended up, so those are the same.
  prove shuffled(a)[a[last]] == a.size and shuffled(b)[b[last]] == a.size
  no_order_is_rolled_twice(a[..last], b[..last])
}

spec fn bytes_drawn() -> [u8] { Random.bytes.calls.flat_map(call => call.result else []) }

// Each number of `count` bits comes from equally many values of the bytes that `random_bits` draws.
pub proof fn bits_are_even(count: Int, number: Int) {
  require count >= 0 and 0 <= number < power(2, count)

  spec size = count.ceil_div(8)
  claim range_list(0, pow256(size)).count(bytes => bytes % power(2, count) == number)
    == power(2, 8 * size - count)

  big.exponents_add(2, 8 * size - count, count)
  big.pow256_is_power_of_two(size)
  remainders_are_even(power(2, count), power(2, 8 * size - count), number)
}

pub spec fn are_chances(shares: [Integer], whole: Integer) -> Bool {
  whole.value() > 0 and every share in shares { 0 <= share.value() <= whole.value() }
}

pub spec fn has_no_repeats(positions: [Size]) -> Bool {
  every j in 0..positions.size {
    every i in 0..j { positions[i] != positions[j] }
  }
}

// Each position below `count` is there once.
pub spec fn is_order(order: [Size], count: Int) -> Bool {
  order.size == count
    and has_no_repeats(order)
    and (every position in order { position < count })
    and is_permutation(order.map(position => Int(position)), range_list(0, count))
}

// The length of these positions' shares, laid end to end.
spec fn length(shares: [Integer], positions: [Size]) -> Int {
  positions.sum(position => share_of(shares, position))
}

spec fn share_of(shares: [Integer], position: Int) -> Int {
  if 0 <= position < shares.size { shares[position].value() } else { 0 }
}

// Whether a share that begins at `start` lies under one of the points, which are `whole` apart.
spec fn has_point(start: Int, share: Int, whole: Int, offset: Int) -> Bool {
  (offset - start).floor_mod(whole) < share
}

// Whether this position's share lies under a point, when the shares are laid out in this order.
pub spec fn is_picked(
  position: Int,
  shares: [Integer],
  whole: Int,
  order: [Size],
  offset: Int,
) -> Bool {
  whole > 0
    and has_point(start_of(position, shares, order), share_of(shares, position), whole, offset)
}

spec fn start_of(position: Int, shares: [Integer], order: [Size]) -> Int {
  length(shares, order[..order.find_where(other => other == position) else 0])
}

// In any order, a position is picked by exactly as many of the `whole` offsets as its share.
pub proof fn chance_is_exact(position: Int, shares: [Integer], whole: Integer, order: [Size]) {
  require are_chances(shares, whole) and 0 <= position < shares.size

  spec offsets = range_list(0, whole.value())
  claim offsets.count(offset => is_picked(position, shares, whole.value(), order, offset))
    == shares[position].value()

  (start, share) = (start_of(position, shares, order), shares[position].value())
  offsets_with_point(start, share, whole.value(), whole.value())
}
