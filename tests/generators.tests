// Generators of several words, against their known outputs.
import big { Nat }
import bitlinear { state_identity }
import ./known_state_maps {
  marsaglia_seed, small_register, two_to_the, xoroshiro128, xorshift1024, xorshift128, xoshiro256,
}

test "xorshift128 steps and jumps" {
  step = xorshift128()
  expect step.apply(marsaglia_seed) == [362436069, 521288629, 88675123, 3701687786]
  expect step.power(1_000_000_000_000).apply(marsaglia_seed)
    == [3692711603, 1064884878, 3457500391, 1774697625]
  expect step.depends_on(3, 0) == [0x101, 0, 0, 0x80001]
}

test "xoroshiro128 jumps by 2^64" {
  jump = xoroshiro128().big_power(two_to_the(64))
  expect jump.apply([1, 2]) == [0x66fbd4be1df0a7b5, 0x830c3ddbb4aa3172]
}

test "xoshiro256 steps, jumps by 2^128, and has its full period" {
  step = xoshiro256()
  expect step.apply([1, 2, 3, 4]) == [7, 0, 0x40002, 0xc00000000000]
  expect step.big_power(two_to_the(128)).apply([1, 2, 3, 4])
    == [0x8c7a153956b5f3d1, 0x701f1a713401d85e, 0x6527f66a65469085, 0x8386b786c4408050]
  period = Nat.from_limbs(List.filled(4, u64.max_value()))
  expect step.big_power(period) == state_identity(step.shape)
}

test "a register with a constant steps and jumps" {
  step = small_register()
  expect step.apply([1, 2, 3]) == [2, 3, 4]
  expect step.big_power(Nat.from_u64(10).pow(30)).apply([1, 2, 3]) == [1, 23, 2]
}

test "a generator of 1,024 bits jumps by 2^512, and back" {
  set_time_limit(120s)
  seed = List.filled_by(16, i => u64(i + 1))
  jump = xorshift1024().big_power(two_to_the(512))
  state = jump.apply(seed)
  expect state[0] == 0x3f2928a06e2d4a9f and state[15] == 0xa180fa56a25465e7
  expect jump.inverse().apply(state) == seed
}
