// The signed right shift, and the codes and checksums that are written with it.
import bitlinear { Width, identity }
import ./helpers { is_stopped }
import ./known_maps { crc_step, zigzag }
import ./known_state_maps { doubling }
import ./samples { cut, is_set }

fn as_signed(word: u64, width: Width) -> i128 {
  if is_set(word, width - 1) { i128(word) - (i128(1) << width) } else { i128(word) }
}

test "a signed shift divides by a power of two, and rounds down" (width: Width, word: u64) {
  for input in [cut(word, width), cut(~word, width)] {
    for n in 0..64 {
      quotient = as_signed(identity(width).shift_right_signed(n).apply(input), width)
      divisor = i128(1) << n
      expect 0 <= as_signed(input, width) - quotient * divisor < divisor
    }
  }
}

test "a signed shift by 4 copies the top bit, and loses four others" {
  map = identity(32).shift_right_signed(4)
  expect map.apply(0x80000010) == 0xf8000001 and map.apply(0x70000010) == 0x07000001
  expect map.depends_on(29) == 0x80000000
  expect map.inverse() fails bitlinear.Collision { .. }
  expect map.inputs_for(0xf8000001) is some(inputs) and inputs.count() == 16
  expect map.inputs_for(0x80000000) is none
}

test "a zigzag code is done and undone" {
  expect [1, 0xffffffff, 0x80000000].map(word => zigzag(32).apply(u64(word))) == [2, 1, 0xffffffff]
  expect zigzag(32).inverse().apply(3) == 0xfffffffe
}

test "a step of CRC-32 has its full period" {
  step = crc_step(32, 0x04c11db7)
  expect step.power(32).apply(1) == 0x04c11db7
  expect step.power(0xffff_ffff) == identity(32)
}

expect crc_step(8, 0x1b).apply(0x57) == 0xae
expect crc_step(8, 0x1b).apply(0xae) == 0x47

test "a distance of the width or more fills the word, and one of 0 does nothing" {
  map = identity(16).shift_right_signed(40)
  expect map.apply(0x8000) == 0xffff and map.apply(0x7fff) == 0
  expect identity(16).shift_right_signed(0) == identity(16)
}

type Call = map | state_word | term

fn shift_by(call: Call, distance: Int) {
  match call {
    :map => _ = identity(16).shift_right_signed(distance)
    :state_word => _ = doubling().words()[0].shift_right_signed(distance)
    :term => _ = bitlinear.Term { shift: :right_signed(distance), mask: 1 }.value(1, 16)
  }
}

test "a distance over 63 stops the call" {
  call = each(Call.all)
  shift_by(call, 63)
  expect is_stopped(() => shift_by(call, 64))
}

test "a number of two words is doubled" {
  expect doubling().apply([1 << 63, 1 << 63]) == [0x87, 1]
  expect doubling().power(128).apply([1, 0]) == [0x87, 0]
}
