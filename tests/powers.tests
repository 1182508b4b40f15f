import big { Nat }
import bitlinear { identity }
import ./known_maps { xorshift32, xorshift64 }
import ./samples { Sample, cut }

test "a power equals applying the map that many times" (sample: Sample, times: u8, word: u64) {
  map = sample.map()
  start = cut(word, sample.width)
  var expected = start
  for _ in 0..times { expected = map.apply(expected) }
  expect map.power(times).apply(start) == expected
}

test "the power 0 is the identity, even for a map that loses every bit" {
  expect identity(9).mask(0).xor_constant(5).power(0) == identity(9)
}

test "a generator is fast-forwarded by 100,000 steps" {
  var state: u64 = 88172645463325252
  for _ in 0..100_000 {
    state ^= state <<% 13
    state ^= state >> 7
    state ^= state <<% 17
  }

  expect xorshift64().power(100_000).apply(88172645463325252) == state
}

test "Marsaglia's generator of 64 bits has the period that he gives" {
  period = u64.max_value()
  expect xorshift64().power(period) == identity(64)
  primes: List<u64> = [3, 5, 17, 257, 641, 65537, 6700417]
  for prime in primes { expect xorshift64().power(period / prime) != identity(64) }
}

test "an exponent beyond 64 bits comes to the same as its remainder by the period" {
  googol = Nat.from_u64(10).pow(100)
  expect xorshift32().big_power(googol) == xorshift32().power(2204252950)
  expect identity(7).rotate_left(1).big_power(googol) == identity(7).rotate_left(4)
}
