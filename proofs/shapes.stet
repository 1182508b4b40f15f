// Cutting a number into words and joining them again loses nothing.
part of bitlinear

// Where a bit of a word is in the whole number.
proof fn position_of(shape: Shape, index: Int, bit: Int) {
  require 0 <= index < shape.words, 0 <= bit < shape.width

  spec position = index * shape.width + bit
  claim 0 <= position < shape.bits()
  claim position / shape.width == index and position % shape.width == bit
}

proof fn cut_and_join(shape: Shape, vector: Vector) {
  require vector.fits(shape.bits())
  claim shape.join(shape.state_of(vector)) == vector

  vectors.same_bits(shape.join(shape.state_of(vector)), vector)
}

proof fn join_and_cut(shape: Shape, state: [u64]) {
  require shape.fits(state)
  claim shape.state_of(shape.join(state)) == state

  prove every index in 0..shape.words {
    shape.word_of(shape.join(state), index) == state[index]
  } by {
    word_of_join(shape, state, index)
  }
}

proof fn word_of_join(shape: Shape, state: [u64], index: Size) {
  require shape.fits(state), index < shape.words

  spec word = shape.word_of(shape.join(state), index)
  claim word == state[index]
}

proof fn word_of_xor(shape: Shape, a: Vector, b: Vector, index: Size) {
  require index < shape.words

  spec word = shape.word_of(a.xor(b), index)
  spec sum = shape.word_of(a, index) ^ shape.word_of(b, index)
  claim word == sum
}

proof fn number_is_value(shape: Shape, state: [u64]) {
  require shape.fits(state)
  claim shape.number(state) == shape.join(state).value()

  number_of_first_words(shape, state, shape.words)
  vectors.fits_by_value(shape.join(state), shape.bits(), 1024)
}

proof fn number_of_first_words(shape: Shape, state: [u64], n: Int) {
  require shape.fits(state), 0 <= n <= shape.words
  claim shape.number(state[..n]) == shape.join(state).low_value(n * shape.width)

  if n > 0 {
    number_of_first_words(shape, state, n - 1)
    words.masking_keeps(state[n - 1], shape.width)
    vectors.value_of_run(shape.join(state), (n - 1) * shape.width, state[n - 1], shape.width)
  }
}
