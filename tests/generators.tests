// Generators of several words, each copied from its source a line at a time.
import big { Nat }
import bitlinear { Distance, Shape, StateMap, from_words, state_identity, state_words }

pub fn xorshift128() -> StateMap {
  [a, b, c, d] = state_words(Shape { words: 4, width: 32 }) else panic("it has four words")
  t = a.xor_shift_left(11)
  from_words([b, c, d, d.xor_shift_right(19).add(t).add(t.shift_right(8))])
}

pub fn xoroshiro(width: bitlinear.Width, a: Distance, b: Distance, c: Distance) -> StateMap {
  var s = state_words(Shape { words: 2, width })
  s[1] = s[1].add(s[0])
  s[0] = s[0].rotate_left(a).add(s[1]).add(s[1].shift_left(b))
  s[1] = s[1].rotate_left(c)
  from_words(s)
}

pub fn xoroshiro128() -> StateMap { xoroshiro(64, 24, 16, 37) }

pub fn xoshiro(width: bitlinear.Width, a: Distance, b: Distance) -> StateMap {
  var s = state_words(Shape { words: 4, width })
  t = s[1].shift_left(a)
  s[2] = s[2].add(s[0])
  s[3] = s[3].add(s[1])
  s[1] = s[1].add(s[2])
  s[0] = s[0].add(s[3])
  s[2] = s[2].add(t)
  s[3] = s[3].rotate_left(b)
  from_words(s)
}

pub fn xoshiro256() -> StateMap { xoshiro(64, 17, 45) }

pub fn xorshift1024() -> StateMap {
  s = state_words(Shape { words: 16, width: 64 })
  t = s[0].xor_shift_left(31)
  from_words(s[1..] + [t.xor_shift_right(11).add(s[15].xor_shift_right(30))])
}

// A register of three words of 5 bits, with a constant in its feedback.
pub fn small_register() -> StateMap {
  s = state_words(Shape { words: 3, width: 5 })
  t = s[0].add(s[2].rotate_left(2)).xor_constant(9)
  from_words([s[1], s[2], t])
}

pub fn two_to_the(exponent: Size) -> Nat { Nat.from_u64(1).shl(exponent) }

pub const marsaglia_seed: List<u64> = [123456789, 362436069, 521288629, 88675123]

test "xorshift128 steps and jumps" {
  step = xorshift128()
  expect step.apply(marsaglia_seed) == [362436069, 521288629, 88675123, 3701687786]
  expect step.power(1_000_000_000_000).apply(marsaglia_seed)
    == [3692711603, 1064884878, 3457500391, 1774697625]
  expect step.depends_on(3, 0) == [0x101, 0, 0, 0x80001]
}

test "xoroshiro128 jumps by 2^64" {
  jump = xoroshiro128().big_power(two_to_the(64))
  expect jump.apply([1, 2]) == [0x66fbd4be1df0a7b5, 0x830c3ddbb4aa3172]
}

test "xoshiro256 steps, jumps by 2^128, and has its full period" {
  step = xoshiro256()
  expect step.apply([1, 2, 3, 4]) == [7, 0, 0x40002, 0xc00000000000]
  expect step.big_power(two_to_the(128)).apply([1, 2, 3, 4])
    == [0x8c7a153956b5f3d1, 0x701f1a713401d85e, 0x6527f66a65469085, 0x8386b786c4408050]
  period = Nat.from_limbs(List.filled(4, u64.max_value()))
  expect step.big_power(period) == state_identity(step.shape)
}

test "a register with a constant steps and jumps" {
  step = small_register()
  expect step.apply([1, 2, 3]) == [2, 3, 4]
  expect step.big_power(Nat.from_u64(10).pow(30)).apply([1, 2, 3]) == [1, 23, 2]
}

test "a generator of 1,024 bits jumps by 2^512, and back" {
  set_time_limit(120s)
  seed = List.filled_by(16, i => u64(i + 1))
  jump = xorshift1024().big_power(two_to_the(512))
  state = jump.apply(seed)
  expect state[0] == 0x3f2928a06e2d4a9f and state[15] == 0xa180fa56a25465e7
  expect jump.inverse().apply(state) == seed
}
