// Lemmas about whole maps on states. Each goes from a map's matrix to its states.
part of bitlinear

// What the map turns a state into, with both read as numbers.
spec fn StateMap.value(self, vector: Vector) -> Vector {
  claim result.fits(@shape.bits()) by { wide_matrix.image_fits(@matrix, vector, @shape.bits()) }

  wide_matrix.image(@matrix, vector).xor(@offset)
}

proof fn identity_keeps(map: StateMap, vector: Vector) {
  require vector.fits(map.shape.bits()), map.offset == vectors.zero
  require every i, column in map.matrix { column == vectors.unit(i) }
  claim map.value(vector) == vector

  wide_matrix.image_by_identity(map.matrix, vector, map.matrix.size)
  vectors.same_bits(map.value(vector), vector)
}

proof fn values_add(sum: StateMap, a: StateMap, b: StateMap, vector: Vector) {
  require sum.shape == a.shape, a.shape == b.shape, sum.offset == a.offset.xor(b.offset)
  require every i, column in sum.matrix { column == a.matrix[i].xor(b.matrix[i]) }
  claim sum.value(vector) == a.value(vector).xor(b.value(vector))

  wide_matrix.image_by_sum(sum.matrix, a.matrix, b.matrix, vector, sum.matrix.size)
  vectors.same_bits(sum.value(vector), a.value(vector).xor(b.value(vector)))
}

proof fn outputs_add(sum: StateMap, a: StateMap, b: StateMap, state: [u64]) {
  require sum.shape == a.shape, a.shape == b.shape, a.shape.fits(state)
  require sum.offset == a.offset.xor(b.offset)
  require every i, column in sum.matrix { column == a.matrix[i].xor(b.matrix[i]) }
  claim every index, word in sum.output(state) {
    word == a.output(state)[index] ^ b.output(state)[index]
  } by {
    word_of_xor(a.shape, a.value(a.shape.join(state)), b.value(a.shape.join(state)), index)
  }

  values_add(sum, a, b, a.shape.join(state))
}

proof fn values_chain(chain: StateMap, first: StateMap, second: StateMap, vector: Vector) {
  require chain.shape == first.shape, first.shape == second.shape
  require chain.offset == second.value(first.offset)
  require every i, column in chain.matrix {
    column == wide_matrix.image(second.matrix, first.matrix[i])
  }

  claim chain.value(vector) == second.value(first.value(vector))

  size = first.matrix.size
  wide_matrix.image_by_product(chain.matrix, second.matrix, first.matrix, vector, size)
  wide_matrix.image_of_xor(
    second.matrix,
    wide_matrix.image(first.matrix, vector),
    first.offset,
    size,
  )
  vectors.same_bits(chain.value(vector), second.value(first.value(vector)))
}

proof fn value_of_zero(map: StateMap) {
  claim map.value(vectors.zero) == map.offset

  wide_matrix.image_of_zero(map.matrix, vectors.zero, map.matrix.size)
  vectors.same_bits(map.value(vectors.zero), map.offset)
}

// Flipping an input bit adds its column to the output.
proof fn value_after_flip(map: StateMap, vector: Vector, position: Position) {
  require position < map.shape.bits()

  spec flipped = map.value(vector.xor(vectors.unit(position)))
  claim flipped == map.value(vector).xor(map.matrix[position])

  wide_matrix.image_of_xor(map.matrix, vector, vectors.unit(position), map.matrix.size)
  wide_matrix.image_of_unit(map.matrix, position, map.matrix.size)
  vectors.same_bits(flipped, map.value(vector).xor(map.matrix[position]))
}

proof fn output_after_flip(map: StateMap, a: [u64], b: [u64], position: Position) {
  require position < map.shape.bits(), map.shape.differ_just_at(a, b, position)
  claim every i in 0..map.shape.bits() {
    (map.shape.bit(map.output(a), i) != map.shape.bit(map.output(b), i))
      == map.matrix[position].bit(i)
  }

  vectors.same_bits(map.shape.join(b), map.shape.join(a).xor(vectors.unit(position)))
  value_after_flip(map, map.shape.join(a), position)
}

proof fn entry_is_dependency(map: StateMap, input: Position, output: Position) {
  require input < map.shape.bits(), output < map.shape.bits()
  claim map.is_dependency(input, output, map.matrix[input].bit(output))

  prove every a: List<u64> {
    every b: List<u64> {
      if map.shape.differ_just_at(a, b, input) {
        (map.shape.bit(map.output(a), output) != map.shape.bit(map.output(b), output))
          == map.matrix[input].bit(output)
      }
    }
  } by {
    if map.shape.differ_just_at(a, b, input) { output_after_flip(map, a, b, input) }
  }
}

proof fn column_is_flipped(map: StateMap, position: Position) {
  require position < map.shape.bits()

  spec column = map.shape.state_of(map.matrix[position])
  claim map.flips(position, column)

  prove every i in 0..map.shape.bits() {
    map.is_dependency(position, i, map.shape.bit(column, i))
  } by {
    entry_is_dependency(map, position, i)
  }
}

proof fn output_of_zeros(map: StateMap) {
  spec zeros = range_list(0, map.shape.words).map(_ => u64(0))
  claim map.output(zeros) == map.shape.state_of(map.offset)

  vectors.same_bits(map.shape.join(zeros), vectors.zero)
  value_of_zero(map)
}

proof fn state_repeats_add(map: StateMap, first: Int, second: Int, state: [u64]) {
  require first >= 0, second >= 0, map.shape.fits(state)
  claim map.repeated(second, map.repeated(first, state)) == map.repeated(first + second, state)

  if second > 0 { state_repeats_add(map, first, second - 1, state) }
}

proof fn state_power_doubles(base: StateMap, map: StateMap, times: Int) {
  require times >= 0, map.is_power(base, times)
  claim every state: List<u64> {
    if base.shape.fits(state) {
      map.output(map.output(state)) == base.repeated(2 * times, state)
    }
  } by {
    if base.shape.fits(state) { state_repeats_add(base, times, times, state) }
  }
}

proof fn agreeing_state_maps_are_equal(a: StateMap, b: StateMap) {
  require a.shape == b.shape
  require every state: List<u64> {
    if a.shape.fits(state) { a.output(state) == b.output(state) }
  }

  claim a == b

  values_agree(a, b, vectors.zero)
  value_of_zero(a)
  prove every i in 0..a.matrix.size { a.matrix[i] == b.matrix[i] } by {
    values_agree(a, b, vectors.zero.xor(vectors.unit(i)))
    value_after_flip(a, vectors.zero, i)
    value_after_flip(b, vectors.zero, i)
    vectors.same_bits(a.matrix[i], b.matrix[i])
  }
}

proof fn values_agree(a: StateMap, b: StateMap, vector: Vector) {
  require a.shape == b.shape, vector.fits(a.shape.bits())
  require a.output(a.shape.state_of(vector)) == b.output(a.shape.state_of(vector))
  claim a.value(vector) == b.value(vector)

  cut_and_join(a.shape, vector)
}

proof fn is_collision(map: StateMap, input: Vector, bit: Position) {
  require input.fits(map.shape.bits()), input.bit(bit)
  require wide_matrix.image(map.matrix, input) == vectors.zero

  spec first = map.shape.state_of(vectors.zero)
  spec second = map.shape.state_of(input)
  claim first != second and map.output(first) == map.output(second)

  cut_and_join(map.shape, vectors.zero)
  wide_matrix.image_of_zero(map.matrix, vectors.zero, map.matrix.size)
}

proof fn is_state_inverse(inverse: StateMap, map: StateMap, r: wide_elimination.Reduction) {
  require r.covers(map.matrix, map.matrix.size), r.lost.is_empty(), r.misses_nothing()
  require inverse.shape == map.shape, identical(inverse.matrix, r.undo)
  require inverse.offset == wide_matrix.image(r.undo, map.offset)
  claim inverse.undoes(map) and map.undoes(inverse)

  size = map.matrix.size
  wide_elimination.undo_is_exact(r, map.matrix, map.offset)
  prove every state: List<u64> {
    if map.shape.fits(state) {
      inverse.output(map.output(state)) == state and map.output(inverse.output(state)) == state
    }
  } by {
    if map.shape.fits(state) {
      vector = map.shape.join(state)
      join_and_cut(map.shape, state)
      wide_elimination.undo_is_exact(r, map.matrix, vector)
      wide_matrix.image_of_xor(r.undo, wide_matrix.image(map.matrix, vector), map.offset, size)
      wide_matrix.image_of_xor(map.matrix, wide_matrix.image(r.undo, vector), inverse.offset, size)
      vectors.same_bits(inverse.value(map.value(vector)), vector)
      vectors.same_bits(map.value(inverse.value(vector)), vector)
    }
  }
}
