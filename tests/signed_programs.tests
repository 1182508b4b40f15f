// The lists that use a signed shift.
import bitlinear {
  Operation, Program, Shift, Term, Width, from_columns, from_words, state_words, Shape, identity,
}
import ./helpers { printed }
import ./known_maps { crc_step, zigzag }
import ./known_state_maps { doubling }

test printed {
  identity(32).shift_right_signed(4) => ("x = (int32_t)x >> 4;", 1)
  zigzag(32)                         => ("x = (x << 1) ^ ((int32_t)x >> 31);", 3)
  zigzag(64)                         => ("x = (x << 1) ^ ((int64_t)x >> 63);", 3)
  crc_step(32, 0x04c11db7)           => ("x = (x << 1) ^ (((int32_t)x >> 31) & 0x04c11db7);", 4)
  crc_step(8, 0x1b)                  => ("x = (x << 1) ^ (((int8_t)x >> 7) & 0x1b);", 4)
  zigzag(8).xor_constant(1)          => ("x = (x << 1) ^ ((int8_t)x >> 7) ^ 0x01;", 4)
}

test "a step of CRC-32 that's given by its columns has the same list" {
  columns = List.filled_by(31, bit => u64(2) << bit) + [0x04c11db7]
  expect from_columns(columns).to_program() == crc_step(32, 0x04c11db7).to_program()
}

test "a signed shift alone takes one instruction, and a mask if the word is narrower than its type" {
  (width, count) = each((8, 1), (64, 1), (2, 2), (12, 2), (33, 2))
  for n in 1..64 {
    expect identity(width).shift_right_signed(n).to_program().instruction_count() == count
  }
}

test "a signed shift and another term come out no longer than they were written" (
  width: Width,
  distance: u8,
  mask: u64?,
  other_shift: Shift,
  other_mask: u64?,
) {
  terms: List<Term> = [
    Term { shift: :right_signed(Int(distance) % width), mask: mask else u64.max_value() },
    Term { shift: other_shift, mask: other_mask else u64.max_value() },
  ]
  written = Program { width, operations: [Operation { terms }] }
  expect written.to_map().to_program().instruction_count() <= written.instruction_count()
}

test "several signed shifts are told apart, though their copies of the top bit cancel" {
  x = identity(32)
  map = x.shift_right_signed(3).add(x.shift_right_signed(7)).add(x.shift_right_signed(20))
  expect map.to_program().instruction_count() == 5
}

test "a signed shift is found before or after a xorshift" {
  (step, xorshift) = (crc_step(32, 0x04c11db7), identity(32).xor_shift_right(9))
  expect step.then(xorshift).to_program().instruction_count() <= 6

  // The search for xorshifts doesn't know of signed shifts, and here it keeps one in the same line.
  expect xorshift.then(step).to_program().instruction_count() == 7
}

// A signed shift would take 4 here too.
expect printed(crc_step(8, 0x10)) == ("x = (x << 1) ^ ((x >> 3) & 0x10);", 4)

test "a reflected CRC has its lowest bit rotated to the top" {
  x = identity(32)
  step = x.shift_right(1).add(x.shift_left(31).shift_right_signed(31).mask(0xedb88320))
  expect printed(step) == ("x = (x << 31) | (x >> 1);\nx ^= ((int32_t)x >> 31) & 0x6db88320;", 4)
}

test "a zigzag code and a step of a CRC are undone in four instructions" {
  width = each(8, 16, 32, 64)
  expect zigzag(width).inverse().to_program().instruction_count() <= 4
  polynomials: List<u64> = [3, 0x1b, 0x1021, 0x04c11db7, 0x42f0_e1eb_a9ea_3693]
  for polynomial in polynomials {
    expect crc_step(width, polynomial).inverse().to_program().instruction_count() <= 4
  }
}

test "the sign of a word's lowest bits is extended in two instructions" {
  n = each(1..32)
  expect identity(32).shift_left(n).shift_right_signed(n).to_program().instruction_count() == 2
}

test "a number of two words is doubled in seven instructions" {
  program = doubling().to_program()
  expect program.instruction_count() == 7
  expect program.to_c("twice") == """
    void twice(uint64_t s[2]) \{
      uint64_t t0 = 0;
      t0 = s[0];
      s[0] = (s[0] << 1) ^ (((int64_t)s[1] >> 63) & 0x0000000000000087);
      s[1] = (t0 >> 63) ^ (s[1] << 1);
    }
    """
}

test "a number of several words is doubled and halved with signed shifts, however it's cut" {
  (words, width) = each((2, 64), (4, 32), (8, 16), (16, 8))
  map = doubling().recut(Shape { words, width })
  expect map.to_program().instruction_count() <= 3 * words + 1
  expect map.inverse().to_program().instruction_count() <= 3 * words + 3
}

test "a word that's changed on its own has its own short list" {
  s = state_words(Shape { words: 2, width: 32 })
  a = s[0].then(crc_step(32, 0x04c11db7)).xor_shift_right(9)
  expect from_words([a, s[1].add(a)]).to_program().instruction_count() == 7
}
