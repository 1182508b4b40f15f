// A map's matrix doesn't depend on its shape, so nor do its answers.
part of bitlinear

proof fn same_matrix_is_recut(a: StateMap, b: StateMap) {
  require identical(a.matrix, b.matrix), a.offset == b.offset
  claim a.is_recut_of(b)

  prove every x: List<u64> {
    every y: List<u64> {
      if a.shape.fits(x) and b.shape.fits(y) and a.shape.number(x) == b.shape.number(y) {
        a.shape.number(a.output(x)) == b.shape.number(b.output(y))
      }
    }
  } by {
    if a.shape.fits(x) and b.shape.fits(y) and a.shape.number(x) == b.shape.number(y) {
      same_number_in_same_out(a, b, x, y)
    }
  }
}

proof fn same_number_in_same_out(a: StateMap, b: StateMap, a_state: [u64], b_state: [u64]) {
  require identical(a.matrix, b.matrix), a.offset == b.offset
  require a.shape.fits(a_state),
    b.shape.fits(b_state),
    a.shape.number(a_state) == b.shape.number(b_state)
  claim a.shape.number(a.output(a_state)) == b.shape.number(b.output(b_state))

  // States that are the same number are joined into the same vector, which is all a matrix sees.
  number_is_value(a.shape, a_state)
  vectors.same_value(a.shape.join(a_state), b.shape.join(b_state))
}

// A map that agrees with a LinearMap as a state of one word agrees with it in any shape.
proof fn agrees_by_one_word(map: StateMap, single: StateMap, linear: LinearMap) {
  require single.shape.words == 1,
    single.shape.width == linear.width,
    map.shape.bits() == linear.width
  require map.is_recut_of(single)
  require every state: List<u64> {
    if single.shape.fits(state) { single.output(state)[0] == linear.output(state[0]) }
  }

  claim map.agrees_with(linear)

  prove every state: List<u64> {
    every word: u64 {
      if map.shape.fits(state) and map.shape.number(state) == word {
        map.shape.number(map.output(state)) == linear.output(word)
      }
    }
  } by {
    if map.shape.fits(state) and map.shape.number(state) == word {
      number_is_value(map.shape, state)
      vectors.fits_by_value(map.shape.join(state), linear.width, 1024)
      big.power_of_two_is_shift(linear.width)
      number_of_one_word(single.shape, [word])
      number_of_one_word(single.shape, single.output([word]))
    }
  }
}

proof fn number_of_one_word(shape: Shape, state: [u64]) {
  require state.size == 1
  claim shape.number(state) == state[0]
}

// Whether the map has just those of the word's columns that one of the state's words picks from.
spec fn LinearMap.is_block_of(self, word: StateWord, index: Int) -> Bool {
  0 <= index < word.shape.words and @width == word.shape.width and every i in 0..@width {
    0 <= index * @width + i < word.columns.size and @matrix[i] == word.columns[index * @width + i]
  }
}

proof fn picked_from_block(word: StateWord, block: LinearMap, state: [u64], index: Size, n: Int) {
  spec start = index * block.width
  spec vector = word.shape.join(state)

  require word.shape.fits(state), block.is_block_of(word, index), 0 <= n <= block.width

  claim start + n <= word.columns.size
    and picked(word.columns, vector, start + n)
      == picked(word.columns, vector, start) ^ matrix.partial_image(block.matrix, state[index], n)

  position_of(word.shape, index, max(n - 1, 0))
  if n > 0 {
    picked_from_block(word, block, state, index, n - 1)
    words.associate(
      picked(word.columns, vector, start),
      matrix.partial_image(block.matrix, state[index], n - 1),
      block.matrix[n - 1],
    )
  }
}

proof fn one_word_is_its_block(word: StateWord, linear: LinearMap) {
  require word.shape.words == 1, linear.is_block_of(word, 0), linear.constant == word.constant
  claim every state: List<u64> {
    if word.shape.fits(state) { word.output(state) == linear.output(state[0]) }
  } by {
    if word.shape.fits(state) {
      picked_from_block(word, linear, state, 0, linear.width)
      matrix.image_of_narrow_word(linear.matrix, state[0], linear.width, 64)
    }
  }
}
