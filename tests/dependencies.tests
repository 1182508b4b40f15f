import bitlinear { identity }
import ./samples { Sample, cut, is_set }

expect identity(8).xor_shift_right(1).depends_on(2) == 0b1100
expect identity(8).shift_left(3).xor_constant(1).depends_on(0) == 0

// An input that's added twice cancels itself.
expect identity(8).xor_shift_right(1).xor_shift_right(1).depends_on(2) == 0b10100

test "an output bit depends on just the input bits that flip it" (sample: Sample, word: u64) {
  map = sample.map()
  input = cut(word, sample.width)
  rows = List.filled_by(sample.width, bit => map.depends_on(bit))
  expect rows.all(row => cut(row, sample.width) == row)
  for input_bit in 0..sample.width {
    flipped = map.apply(input) ^ map.apply(input ^ (u64(1) << input_bit))
    for bit, row in rows { expect is_set(row, input_bit) == is_set(flipped, bit) }
  }
}

test "a map prints as its matrix and its constant" {
  expect "{identity(3).xor_shift_right(1).xor_constant(1)}" == "100 + 0\n110 + 0\n011 + 1"
}

test "any map prints a row for each output bit, highest first" (sample: Sample) {
  model = sample.model()
  var rows = List<Text>()
  for bit in reverse 0..sample.width {
    digits = model.columns.reversed().map(column => "{Int(is_set(column, bit))}")
    rows.push("{digits.join("")} + {Int(is_set(model.constant, bit))}")
  }

  expect "{sample.map()}" == rows.join("\n")
}
