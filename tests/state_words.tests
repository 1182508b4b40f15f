import bitlinear { from_words }
import ./lines { Line, describe, follow }
import ./state_samples { SmallShape, StateSample, seeded_state }

test "a described step does what its lines do" (size: SmallShape, lines: List<Line>, seed: u32) {
  state = seeded_state(size.shape(), seed)
  expect describe(size.shape(), lines).apply(state) == follow(size.shape(), lines, state)
}

test "a step can go on from a map's words" (sample: StateSample, seed: u32) {
  state = seeded_state(sample.shape(), seed)
  words = sample.map().words()
  expect from_words(words) == sample.map()
  expect from_words(words.reversed()).apply(state) == sample.model().apply(state).reversed()
}
