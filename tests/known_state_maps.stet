// Maps on states that several tests and scripts use. Each generator is copied from its source a
// line at a time.
import big { Nat }
import bitlinear { Distance, Shape, StateMap, Width, from_words, state_words }

pub fn xorshift128() -> StateMap {
  [a, b, c, d] = state_words(Shape { words: 4, width: 32 }) else panic("it has four words")
  t = a.xor_shift_left(11)
  from_words([b, c, d, d.xor_shift_right(19).add(t).add(t.shift_right(8))])
}

pub const marsaglia_seed: List<u64> = [123456789, 362436069, 521288629, 88675123]

pub fn xoroshiro(width: Width, a: Distance, b: Distance, c: Distance) -> StateMap {
  var s = state_words(Shape { words: 2, width })
  s[1] = s[1].add(s[0])
  s[0] = s[0].rotate_left(a).add(s[1]).add(s[1].shift_left(b))
  s[1] = s[1].rotate_left(c)
  from_words(s)
}

pub fn xoroshiro128() -> StateMap { xoroshiro(64, 24, 16, 37) }

pub fn xoshiro(width: Width, a: Distance, b: Distance) -> StateMap {
  var s = state_words(Shape { words: 4, width })
  t = s[1].shift_left(a)
  s[2] = s[2].add(s[0])
  s[3] = s[3].add(s[1])
  s[1] = s[1].add(s[2])
  s[0] = s[0].add(s[3])
  s[2] = s[2].add(t)
  s[3] = s[3].rotate_left(b)
  from_words(s)
}

pub fn xoshiro256() -> StateMap { xoshiro(64, 17, 45) }

pub fn xorshift1024() -> StateMap {
  s = state_words(Shape { words: 16, width: 64 })
  t = s[0].xor_shift_left(31)
  from_words(s[1..] + [t.xor_shift_right(11).add(s[15].xor_shift_right(30))])
}

// A register of three words of 5 bits, with a constant in its feedback.
pub fn small_register() -> StateMap {
  s = state_words(Shape { words: 3, width: 5 })
  t = s[0].add(s[2].rotate_left(2)).xor_constant(9)
  from_words([s[1], s[2], t])
}

// Doubles a number of two words in GF(2^128), as XTS does to its tweak.
pub fn doubling() -> StateMap {
  [a, b] = state_words(Shape { words: 2, width: 64 }) else panic("it has two words")
  t = b.shift_right_signed(63).mask(0x87)
  from_words([a.shift_left(1).add(t), b.shift_left(1).add(a.shift_right(63))])
}

// A step that loses a word: a ^= b; b = a.
pub fn folding() -> StateMap {
  var s = state_words(Shape { words: 2, width: 64 })
  s[0] = s[0].add(s[1])
  s[1] = s[0]
  from_words(s)
}

// For the length of a jump, or a count of states.
pub fn two_to_the(exponent: Size) -> Nat { Nat.from_u64(1).shl(exponent) }
