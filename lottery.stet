// Draws one day's sites, each with a chance of exactly its share out of `whole`.
import big { Integer, Nat }

// Returns the positions of the sites to visit. Nothing is kept from one draw to the next.
pub fn draw(shares: [Integer], whole: Integer) -> List<Size> uses Random {
  // Any order gives the same chances. But in a fixed one, a site that saw where one inspector went
  // could work out where the others are going.
  sample(shares, whole, random_order(shares.size), random_below(whole))
}

// Lays the shares end to end in this order, and picks those that lie under `offset`,
// `offset + whole`, `offset + 2 * whole` and so on.
fn sample(shares: [Integer], whole: Integer, order: [Size], offset: Integer) -> List<Size> {
  var picked = List<Size>(), to_next_point = copy offset
  for position in order {
    to_next_point = to_next_point.sub(shares[position])
    if to_next_point.sign() < 0 {
      picked.push(position)
      to_next_point = to_next_point.add(whole)
    }
  }

  picked
}

// The Fisher-Yates shuffle.
fn random_order(count: Size) -> List<Size> {
  var order = List.filled_by(count, at => Size(at))
  for at in 1..count { order.swap(at, Random.below(at + 1)) }
  order
}

// Tries again when a number is too large, since taking a remainder would favor the small ones. More
// than half of the tries succeed.
fn random_below(limit: Integer) -> Integer {
  bits = limit.sub_int(1).magnitude.bit_length()
  loop {
    number = random_bits(bits).to_integer()
    if number.compare(limit) < 0 { return number }
  }
}

// The most that Random.bytes gives at once.
const bytes_per_call = 1 << 20

fn random_bits(count: Size) -> Nat {
  size = count.ceil_div(8)
  var bytes = List<u8>()
  while bytes.size < size {
    bytes.append(Random.bytes(min(size - bytes.size, bytes_per_call)))
  }

  Nat.from_bytes(bytes).low_bits(count)
}
