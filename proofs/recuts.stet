// A map's matrix doesn't depend on its shape, so nor do its answers.
part of bitlinear

proof fn same_matrix_is_recut(a: StateMap, b: StateMap) {
  require identical(a.matrix, b.matrix), a.offset == b.offset
  claim a.is_recut_of(b)

  prove every x: List<u64> {
    every y: List<u64> {
      if a.shape.fits(x) and b.shape.fits(y) and a.shape.number(x) == b.shape.number(y) {
        a.shape.number(a.output(x)) == b.shape.number(b.output(y))
      }
    }
  } by {
    if a.shape.fits(x) and b.shape.fits(y) and a.shape.number(x) == b.shape.number(y) {
      same_number_in_same_out(a, b, x, y)
    }
  }
}

proof fn same_number_in_same_out(a: StateMap, b: StateMap, a_state: [u64], b_state: [u64]) {
  require identical(a.matrix, b.matrix), a.offset == b.offset
  require a.shape.fits(a_state),
    b.shape.fits(b_state),
    a.shape.number(a_state) == b.shape.number(b_state)
  claim a.shape.number(a.output(a_state)) == b.shape.number(b.output(b_state))

  // States that are the same number are joined into the same vector, which is all a matrix sees.
  number_is_value(a.shape, a_state)
  vectors.same_value(a.shape.join(a_state), b.shape.join(b_state))
}

// A map that agrees with a LinearMap as a state of one word agrees with it in any shape.
proof fn agrees_by_one_word(map: StateMap, single: StateMap, linear: LinearMap) {
  require single.shape.words == 1,
    single.shape.width == linear.width,
    map.shape.bits() == linear.width
  require map.is_recut_of(single)
  require every state: List<u64> {
    if single.shape.fits(state) { single.output(state)[0] == linear.output(state[0]) }
  }

  claim map.agrees_with(linear)

  prove every state: List<u64> {
    every word: u64 {
      if map.shape.fits(state) and map.shape.number(state) == word {
        map.shape.number(map.output(state)) == linear.output(word)
      }
    }
  } by {
    if map.shape.fits(state) and map.shape.number(state) == word {
      number_is_value(map.shape, state)
      vectors.fits_by_value(map.shape.join(state), linear.width, 1024)
      big.power_of_two_is_shift(linear.width)
      number_of_one_word(single.shape, [word])
      number_of_one_word(single.shape, single.output([word]))
    }
  }
}

proof fn number_of_one_word(shape: Shape, state: [u64]) {
  require state.size == 1
  claim shape.number(state) == state[0]
}
