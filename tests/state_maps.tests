import bitlinear { Shape, state_from_columns, state_identity }
import ./samples { is_set }
import ./state_samples {
  SmallShape, StateSample, extreme_shapes, one_bit, random_model, seeded_state, xor,
}

test "the identity leaves a state alone" (size: SmallShape, seed: u32) {
  state = seeded_state(size.shape(), seed)
  expect state_identity(size.shape()).apply(state) == state
}

test "a state's map agrees with its table of bits" (sample: StateSample, seed: u32) {
  state = seeded_state(sample.shape(), seed)
  expect sample.map().apply(state) == sample.model().apply(state)
}

test "a map of an extreme shape agrees with its table of bits" {
  model = random_model(each(extreme_shapes), :dense, 1)
  state = seeded_state(model.shape, 2)
  expect model.map().apply(state) == model.apply(state)
  expect model.map().columns() == model.columns
}

test "a state's map can be rebuilt from its columns" (sample: StateSample) {
  map = sample.map()
  expect map.columns() == sample.model().columns and map.constant() == sample.model().constant
  expect state_from_columns(map.shape, map.columns(), map.constant()) == map
}

test "maps are equal just if their shapes, columns and constants are" {
  shape = Shape { words: 2, width: 1 }
  map = state_identity(shape)
  expect map == state_from_columns(shape, [[1, 0], [0, 1]], [0, 0])
  expect map != state_from_columns(shape, [[1, 0], [1, 1]], [0, 0])
  expect map != state_from_columns(shape, [[1, 0], [0, 1]], [0, 1])
  expect map != state_identity(Shape { words: 1, width: 2 })
}

test "an output bit depends on the bits of a state that flip it" (sample: StateSample, at: u16) {
  (shape, model) = (sample.shape(), sample.model())
  (word, bit) = (Int(at) % shape.words, Int(at) / shape.words % shape.width)
  state = seeded_state(shape, at)
  before = is_set(model.apply(state)[word], bit)
  var expected = state_samples.zeros(shape)
  for position in 0..shape.bits() {
    flip = one_bit(shape, position)
    if is_set(model.apply(xor(state, flip))[word], bit) != before { expected = xor(expected, flip) }
  }

  expect sample.map().depends_on(word, bit) == expected
}

test "a state's map prints with its last word's top bit first" {
  map = state_from_columns(Shape { words: 2, width: 2 }, [[1, 0], [2, 1], [0, 1], [0, 0]], [0, 2])
  expect "{map}" == "0000 + 1\n0110 + 0\n0010 + 0\n0001 + 0"
}

test "a state's map prints the constant of a word beyond the first 64 bits" {
  s = bitlinear.state_words(Shape { words: 2, width: 64 })
  text = "{bitlinear.from_words([s[0], s[1].xor_constant(0x8000_0000_0000_0001)])}"
  rows = text.lines()
  expect rows.size == 128
  for at, row in rows {
    expect row.ends_with(if at == 0 or at == 63 { "+ 1" } else { "+ 0" })
  }
}

test "adding and composing maps adds and chains their states" (first: StateSample, seed: u32) {
  second = StateSample { ..first, seed }
  (a, b) = (first.model(), second.model())
  state = seeded_state(first.shape(), seed ^ 1)
  expect a.map().add(b.map()).apply(state) == xor(a.apply(state), b.apply(state))
  expect a.map().then(b.map()).apply(state) == b.apply(a.apply(state))
}

test "maps of an extreme shape are added and composed" {
  shape = each(extreme_shapes)
  (a, b) = (random_model(shape, :dense, 1), random_model(shape, :dense, 2))
  state = seeded_state(shape, 3)
  expect a.map().add(b.map()).apply(state) == xor(a.apply(state), b.apply(state))
  expect a.map().then(b.map()).apply(state) == b.apply(a.apply(state))
}

test "a power equals applying the map to a state that many times" (
  sample: StateSample,
  times: u8,
  seed: u32,
) {
  map = sample.map()
  start = seeded_state(sample.shape(), seed)
  var expected = copy start
  for _ in 0..times { expected = map.apply(expected) }
  expect map.power(times).apply(start) == expected
}

test "the power 0 of a state's map is the identity" (sample: StateSample) {
  expect sample.map().power(0) == state_identity(sample.shape())
}
