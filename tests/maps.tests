import bitlinear { Width, from_columns, identity }
import ./samples { Sample, cut }

expect from_columns([0b01, 0b11], 0b10).apply(0b11) == 0b00

test "the identity leaves a word alone" (width: Width, word: u64) {
  expect identity(width).apply(cut(word, width)) == cut(word, width)
}

test "a map agrees with its table of bits" (sample: Sample, word: u64) {
  input = cut(word, sample.width)
  expect sample.map().apply(input) == sample.model().apply(input)
}

test "a map can be rebuilt from its columns" (sample: Sample) {
  map = sample.map()
  expect map.columns() == sample.model().columns and map.constant == sample.model().constant
  expect from_columns(map.columns(), map.constant) == map
}

test "adding maps adds their outputs" (first: Sample, seed: u32, word: u64) {
  second = Sample { ..first, seed }
  input = cut(word, first.width)
  expected = first.model().apply(input) ^ second.model().apply(input)
  expect first.map().add(second.map()).apply(input) == expected
}

test "composing maps chains their outputs" (first: Sample, seed: u32, word: u64) {
  second = Sample { ..first, seed }
  input = cut(word, first.width)
  expected = second.model().apply(first.model().apply(input))
  expect first.map().then(second.map()).apply(input) == expected
}
