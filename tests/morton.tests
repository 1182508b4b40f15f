import bitlinear { LinearMap, Shape, Width }
import ./known_maps { Order, interleaving }
import ./samples { cut }

test "the low half goes to the odd bits, by the map and by its list" {
  map = interleaving(64, :low_half_odd)
  (input, output): (u64, u64) = each((0xffff_ffff, 0xaaaa_aaaa_aaaa_aaaa), (0x3_0000_0001, 7))
  expect map.apply(input) == output and map.to_program().run(input) == output
  expect map.inverse().to_program().run(output) == input
}

test "interleaving with the low half on the odd bits takes at most one more instruction" {
  (width, limit) = each((8, 15), (16, 22), (32, 29), (64, 36))
  map = interleaving(width, :low_half_odd)
  expect map.to_program().instruction_count() <= limit
  expect map.inverse().to_program().instruction_count() <= limit

  other = interleaving(width, :low_half_even)
  expect other.to_program().instruction_count() <= limit - 1
  expect other.inverse().to_program().instruction_count() <= limit - 1
}

type Halves = both | low | high
type Direction = encode | decode

// The map that makes a Morton code of these halves, and drops the rest, or that takes them back
// out.
fn morton(width: Width, order: Order, halves: Halves, direction: Direction) -> LinearMap {
  low = cut(u64.max_value(), width / 2)
  mask = match halves {
    :both => u64.max_value()
    :low => low
    :high => ~low
  }

  code = interleaving(width, order)
  match direction {
    :encode => bitlinear.identity(width).mask(mask).then(code)
    :decode => (code.inverse() catch collision { panic("{collision}") }).mask(mask)
  }
}

// By hand, it takes a stage of at most 7 instructions for each power of two below half the width,
// and 1 to put the halves in order.
fn cost_by_hand(width: Width) -> Int { 7 * (u64(width).trailing_zeros() - 1) + 1 }

test "every Morton code of a word's halves is as short as its stages" {
  width = each(8, 16, 32, 64)
  constant: u64 = each(0, 0x5a)
  map = morton(width, each(Order.all), each(Halves.all), each(Direction.all)).xor_constant(constant)
  program = map.to_program()
  expect program.to_map() == map
  expect program.instruction_count() <= cost_by_hand(width) + Int(constant != 0)
}

test "a Morton code is as short when its word is mixed with another" {
  width = each(8, 16, 32, 64)
  s = bitlinear.state_words(Shape { words: 2, width })
  code = s[0].then(morton(width, each(Order.all), :both, each(Direction.all)))
  map = bitlinear.from_words([s[1], code.add(s[1])])
  program = map.to_program()
  expect program.to_map() == map
  expect program.instruction_count() <= cost_by_hand(width) + 1
}
