import bitlinear { Collision, identity }
import ./known_maps { xorshift64 }
import ./samples { Sample, cut }

test "inversion succeeds exactly, or gives two words with one output" (sample: Sample, word: u64) {
  model = sample.model()
  inverse = sample.map().inverse() catch collision {
    expect collision.first != collision.second
    expect cut(collision.second, sample.width) == collision.second
    expect model.apply(collision.first) == model.apply(collision.second)
    return
  }

  input = cut(word, sample.width)
  expect inverse.apply(model.apply(input)) == input
  expect model.apply(inverse.apply(input)) == input
}

test "a Gray code is decoded" {
  decode = identity(8).xor_shift_right(1).inverse()
  for n in 0..256 { expect decode.apply(u64(n ^ (n >> 1))) == n }
}

test "a generator is run backward" {
  expect xorshift64().inverse().apply(8748534153485358512) == 88172645463325252
  expect xorshift64().inverse() == xorshift64().power(u64.max_value() - 1)
}

test "a word plus its rotation can't tell all ones from all zeros" {
  x = identity(64)
  expect x.add(x.rotate_left(1)).inverse() fails Collision {
    first: 0,
    second: 0xffff_ffff_ffff_ffff,
  }
}

expect "{Collision { first: 0, second: 128 }}"
  == "the map has no inverse, since 0x0 and 0x80 give the same output"
