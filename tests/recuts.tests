// How the bits are cut into words never changes an answer.
import big { Nat }
import bitlinear { Shape, from_words, identity, state_words }
import ./known_state_maps { small_register, two_to_the, xoroshiro128 }
import ./samples { Sample, cut, is_set }
import ./state_samples { StateSample, seeded_state, zeros }

// Every shape that has this many bits.
fn shapes_of(bits: Int) -> List<Shape> {
  var shapes = List<Shape>()
  for words in 1..=32 {
    if bits % words == 0 and bits / words <= 64 {
      shapes.push(Shape { words, width: bits / words })
    }
  }

  shapes
}

// The state of the second shape that's the same number.
fn moved(state: [u64], from: Shape, to: Shape) -> List<u64> {
  var words = zeros(to)
  for at in 0..from.words * from.width {
    words[at / to.width] += u64(is_set(state[at / from.width], at % from.width)) << (at % to.width)
  }

  words
}

test "a recut map gives the same answers" (sample: StateSample, seed: u32, times: u8) {
  (map, from) = (sample.map(), sample.shape())
  state = seeded_state(from, seed)
  at = Int(seed) % from.bits()
  for to in shapes_of(from.bits()) {
    other = map.recut(to)
    expect other.shape == to and other.recut(from) == map and "{other}" == "{map}"
    expect other.apply(moved(state, from, to)) == moved(map.apply(state), from, to)
    expect other.power(times) == map.power(times).recut(to)
    expect other.depends_on(at / to.width, at % to.width)
      == moved(map.depends_on(at / from.width, at % from.width), from, to)
  }
}

test "a one-word map gives the same answers in any shape" (sample: Sample, word: u64, times: u64) {
  (map, from) = (sample.map(), Shape { words: 1, width: sample.width })
  input = cut(word, sample.width)
  at = Int(word % u64(sample.width))
  for to in shapes_of(sample.width) {
    other = map.recut(to)
    expect other.shape == to and other.to_linear_map() == map and "{other}" == "{map}"
    expect other.apply(moved([input], from, to)) == moved([map.apply(input)], from, to)
    expect other.power(times) == map.power(times).recut(to)
    expect other.depends_on(at / to.width, at % to.width) == moved([map.depends_on(at)], from, to)
  }
}

test "a one-word map has the same inverse or collision in any shape" (sample: Sample) {
  (map, from) = (sample.map(), Shape { words: 1, width: sample.width })
  for to in shapes_of(sample.width) {
    inverse = map.inverse() catch collision {
      _ = map.recut(to).inverse() catch other {
        expect other.first == moved([collision.first], from, to)
        expect other.second == moved([collision.second], from, to)
        continue
      }

      panic("only the recut map has an inverse")
    }

    expect map.recut(to).inverse() == inverse.recut(to)
  }
}

test "a one-word map has the same inputs in any shape" (sample: Sample, word: u64) {
  (map, from) = (sample.map(), Shape { words: 1, width: sample.width })
  input = cut(word, sample.width)
  inputs = map.inputs_for(map.apply(input)) else panic("the word is an input")
  index = Nat.from_u64(inputs.index_of(input) else panic("the word is an input"))
  for to in shapes_of(sample.width) {
    other = map.recut(to)
    expect (other.inputs_for(moved([input], from, to)) is none) == (map.inputs_for(input) is none)
    states = other.inputs_for(moved([map.apply(input)], from, to)) else panic("it has inputs")
    expect states.first() == moved([inputs.first], from, to)
    expect states.basis() == inputs.basis().map(offset => moved([offset], from, to))
    expect states.get(index) == moved([input], from, to)
  }
}

const halves = Shape { words: 2, width: 32 }

test "a xorshift of 64 bits carries from one half into the other" {
  map = identity(64).xor_shift_left(13)
  expect map.recut(halves).apply([0x80000001, 0]) == [0x80002001, 0x1000]
  expect map.recut(halves).to_linear_map() == map
}

test "a rotation by half the word swaps the halves" {
  expect identity(64).rotate_left(32).recut(halves) == from_words(state_words(halves).reversed())
}

test "a 64-bit generator jumps in words of 32 bits" {
  jump = xoroshiro128().recut(Shape { words: 4, width: 32 }).big_power(two_to_the(64))
  expect jump.apply([1, 0, 2, 0]) == [0x1df0a7b5, 0x66fbd4be, 0xb4aa3172, 0x830c3ddb]
}

expect small_register().to_linear_map().apply(3137) == 4194
