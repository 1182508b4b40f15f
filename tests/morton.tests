import bitlinear { LinearMap, Width, from_columns }

// Which of the output's bits a word's low half goes to. Both are in use for Morton codes.
pub type Order = low_half_even | low_half_odd

pub fn interleaving(width: Width, order: Order) -> LinearMap {
  (half, low) = (width / 2, Int(order == :low_half_odd))
  from_columns(List.filled_by(width, bit => {
    u64(1) << if bit < half { 2 * bit + low } else { 2 * (bit - half) + 1 - low }
  }))
}

test "the low half goes to the odd bits, by the map and by its list" {
  map = interleaving(64, :low_half_odd)
  (input, output): (u64, u64) = each((0xffff_ffff, 0xaaaa_aaaa_aaaa_aaaa), (0x3_0000_0001, 7))
  expect map.apply(input) == output and map.to_program().run(input) == output
  expect map.inverse().to_program().run(output) == input
}

test "interleaving with the low half on the odd bits takes at most one more instruction" {
  (width, limit) = each((8, 15), (16, 22), (32, 29), (64, 36))
  map = interleaving(width, :low_half_odd)
  expect map.to_program().instruction_count() <= limit
  expect map.inverse().to_program().instruction_count() <= limit
  expect interleaving(width, :low_half_even).to_program().instruction_count() <= limit - 1
}
