import bitlinear { Operation, Program, Term, Width, identity }
import ./chains { Step, chain, walk }
import ./known_maps { interleaving, moving_bits, spread, xorshift32, xorshift64 }
import ./samples { Sample, cut }

// An operation is linear, so it's right on every word if it's right on 0 and on each single bit.
fn telling_words(width: Width) -> List<u64> {
  List.filled_by(width + 1, bit => if bit == width { 0 } else { u64(1) << bit })
}

test "a program reproduces its map" (sample: Sample, word: u64) {
  program = sample.map().to_program()
  model = sample.model()
  for input in telling_words(sample.width) + [cut(word, sample.width)] {
    expect program.run(input) == model.apply(input)
  }
}

test "a program reproduces the steps that built its map" (
  width: Width,
  steps: List<Step>,
  word: u64,
) {
  input = cut(word, width)
  expect chain(width, steps).to_program().run(input) == walk(width, steps, input)
}

test "each kind of term is emitted where it's needed" {
  x = identity(8)
  map = x.shift_left(1).add(x.rotate_left(3)).add(x.shift_right(2).mask(0x0f)).xor_constant(9)
  terms: List<Term> = [
    Term { shift: :left(1), mask: 0xfe },
    Term { shift: :rotate_left(3), mask: 0xff },
    Term { shift: :right(2), mask: 0x0f },
  ]
  expect map.to_program() == Program { width: 8, operations: [Operation { terms, constant: 9 }] }
}

test "a program turns back into its map" (sample: Sample) {
  expect sample.map().to_program().to_map() == sample.map()
}

test "the identity needs no operations" {
  expect identity(each(1..=64)).to_program().operations == []
}

test "a generator's three xorshifts are found from its matrix" {
  expect "{xorshift32().to_program()}" == "x ^= x << 13;\nx ^= x >> 17;\nx ^= x << 5;"
  expect "{xorshift64().to_program()}" == "x ^= x << 13;\nx ^= x >> 7;\nx ^= x << 17;"
}

test "a Gray code is decoded by doubling shifts" {
  program = identity(16).xor_shift_right(1).inverse().to_program()
  expect "{program}" == "x ^= x >> 1;\nx ^= x >> 2;\nx ^= x >> 4;\nx ^= x >> 8;"
}

test "the Mersenne Twister's tempering is found, and undone in a few lines" {
  temper = identity(32)
    .xor_shift_right(11)
    .xor_shift_left(7, 0x9d2c5680)
    .xor_shift_left(15, 0xefc60000)
    .xor_shift_right(18)
  expect "{temper.to_program()}" == """
    x ^= x >> 11;
    x ^= (x << 7) & 0x9d2c5680;
    x ^= (x << 15) & 0xefc60000;
    x ^= x >> 18;
    """

  // Undoing each step by doubling shifts takes 2 + 3 + 9 + 4 instructions.
  expect temper.inverse().to_program().instruction_count() == 18
}

test "a rotation and a constant cost one instruction each in a chain of xorshifts" {
  map = identity(32).xor_shift_left(3).xor_constant(5).rotate_left(7).xor_shift_right(9)
  expect map.to_program().instruction_count() == 6
}

test "a program is never longer than a rotation, a mask and an xor for each bit" (sample: Sample) {
  expect sample.map().to_program().instruction_count() <= 3 * sample.width
}

test "16 bits are reversed in four stages" {
  expect "{moving_bits(16, bit => 15 - bit).to_program()}" == """
    x = ((x << 1) & 0xaaaa) ^ ((x >> 1) & 0x5555);
    x = ((x << 2) & 0xcccc) ^ ((x >> 2) & 0x3333);
    x = ((x << 4) & 0xf0f0) ^ ((x >> 4) & 0x0f0f);
    x = (x << 8) | (x >> 8);
    """
}

test "the usual rearrangements of 64 bits take a few instructions for each power of two" {
  reversal = moving_bits(64, bit => 63 - bit)
  byte_swap = moving_bits(64, bit => bit ^ 56)
  pack_thirds = moving_bits(64, bit => if bit % 3 == 0 { bit / 3 } else { none })
  interleave = interleaving(64, :low_half_even)
  maps = [reversal, byte_swap, spread(64), pack_thirds, interleave, interleave.inverse()]

  // A stage takes 5 to swap, 1 to swap halves, 4 to move bits one way and 7 to move them both ways.
  counts = maps.map(map => map.to_program().instruction_count())
  expect counts == [5 * 5 + 1, 2 * 5 + 1, 5 * 4, 5 * 4, 5 * 7, 5 * 7]
}

test "a list can have both a signed shift and a swap of the halves" {
  map = moving_bits(8, bit => if bit == 5 { 7 } else if bit == 7 { 3 } else { none })
  program = map.to_program()
  expect map.apply(0xa0) == 0x88 and program.run(0xa0) == 0x88
  expect "{program}" == "x = ((int8_t)x >> 2) & 0x88;\nx = (x << 4) | (x >> 4);"
  expect program.instruction_count() == 3
}

test "the halves are swapped even if the width isn't a power of two" {
  map = moving_bits(24, bit => [12, 15, 18, 21].find(bit))
  program = map.to_program()
  expect map.apply(0x209fff) == 0xb and program.run(0x209fff) == 0xb
  expect program.instruction_count() == 10
  expect "{program}".starts_with("x = ((x << 12) | (x >> 12)) & 0xffffff;\n")
}
