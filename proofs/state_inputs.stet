// A StateInputs holds just the states that give its output, each at one index.
part of bitlinear

proof fn choice_is_read_back(inputs: StateInputs, choice: Vector) {
  require choice.fits(inputs.dimension)

  spec vector = inputs.chosen(choice)
  claim vector.fits(inputs.shape.bits()) and vector.gather(inputs.free_bits) == choice

  wide_matrix.image_fits(inputs.offsets, choice, inputs.shape.bits())
  prove every i, bit in inputs.free_bits { vector.bit(bit) == choice.bit(i) } by {
    wide_matrix.image_at_top(inputs.offsets, inputs.free_bits, choice, i, inputs.dimension)
  }

  vectors.same_bits(vector.gather(inputs.free_bits), choice)
}

proof fn chosen_state_is_held(inputs: StateInputs, choice: Vector) {
  require choice.fits(inputs.dimension)

  spec state = inputs.shape.state_of(inputs.chosen(choice))
  claim inputs.holds(state) and inputs.index(state) == choice.value()

  choice_is_read_back(inputs, choice)
  cut_and_join(inputs.shape, inputs.chosen(choice))
}

proof fn first_state_is_held(inputs: StateInputs) {
  spec state = inputs.shape.state_of(inputs.smallest)
  claim inputs.holds(state) and inputs.index(state) == 0

  wide_matrix.image_of_zero(inputs.offsets, vectors.zero, inputs.dimension)
  vectors.same_bits(inputs.chosen(vectors.zero), inputs.smallest)
  chosen_state_is_held(inputs, vectors.zero)
}

proof fn larger_choice_is_larger(inputs: StateInputs, low: Vector, high: Vector) {
  require low.fits(inputs.dimension), high.fits(inputs.dimension), low.value() < high.value()
  claim inputs.chosen(low).value() < inputs.chosen(high).value()

  top = vectors.top_difference(low, high, 1024)
  vectors.top_difference_decides(low, high, 1024)
  wide_matrix.image_at_top(inputs.offsets, inputs.free_bits, low, top, inputs.dimension)
  wide_matrix.image_at_top(inputs.offsets, inputs.free_bits, high, top, inputs.dimension)
  wide_matrix.images_agree_above(inputs.offsets, inputs.free_bits, low, high, top, inputs.dimension)
  prove vectors.top_difference(inputs.chosen(low), inputs.chosen(high), 1024)
    == inputs.free_bits[top]
  vectors.top_difference_decides(inputs.chosen(low), inputs.chosen(high), 1024)
}

// The map gives the output just if its matrix gives the target.
proof fn gives_output(map: StateMap, state: [u64], output: [u64]) {
  require map.shape.fits(state), map.shape.fits(output)

  spec reached = wide_matrix.image(map.matrix, map.shape.join(state))
  spec target = map.shape.join(output).xor(map.offset)
  claim (map.output(state) == output) == (reached == target)

  join_and_cut(map.shape, output)
  if reached == target {
    vectors.same_bits(reached.xor(map.offset), map.shape.join(output))
  }

  if map.output(state) == output { vectors.same_bits(reached, target) }
}

proof fn has_no_states(map: StateMap, r: wide_elimination.Reduction, output: [u64]) {
  require r.covers(map.matrix, map.matrix.size), map.shape.fits(output)
  require wide_matrix.image(r.missed, map.shape.join(output).xor(map.offset)) != vectors.zero
  claim every state: List<u64> {
    if map.shape.fits(state) { map.output(state) != output }
  } by {
    if map.shape.fits(state) {
      gives_output(map, state, output)
      wide_elimination.input_is_recovered(r, map.matrix, map.shape.join(state), map.matrix.size)
    }
  }
}

proof fn holds_the_vectors(
  inputs: StateInputs,
  columns: [Vector],
  r: wide_elimination.Reduction,
  target: Vector,
  vector: Vector,
) {
  spec size = columns.size

  require r.covers(columns, size), size == inputs.shape.bits(), target.fits(size), vector.fits(size)
  require wide_matrix.image(r.missed, target) == vectors.zero
  require inputs.smallest == wide_matrix.image(r.undo, target)
  require identical(inputs.offsets, r.kernel), identical(inputs.free_bits, r.lost)

  spec choice = vector.gather(inputs.free_bits)
  spec chosen = inputs.chosen(choice)
  claim (chosen == vector) == (wide_matrix.image(columns, vector) == target)

  // Every choice gives the target.
  vectors.zero_has_no_bits()
  wide_elimination.output_is_reached(r, columns, target)
  wide_matrix.image_is_canceled(columns, r.kernel, choice, r.kernel.size)
  wide_matrix.image_of_xor(columns, inputs.smallest, wide_matrix.image(r.kernel, choice), size)
  vectors.same_bits(wide_matrix.image(columns, chosen), target)

  // Another input with the same lost bits would differ by one that's recovered from zero.
  if wide_matrix.image(columns, vector) == target {
    difference = chosen.xor(vector)
    choice_is_read_back(inputs, choice)
    prove every i, bit in r.lost { not difference.bit(bit) } by {
      prove chosen.gather(r.lost).bit(i) == choice.bit(i)
    }

    wide_matrix.image_of_xor(columns, chosen, vector, size)
    wide_matrix.image_of_zero(r.undo, wide_matrix.image(columns, difference), size)
    wide_elimination.input_is_recovered(r, columns, difference, size)
    vectors.same_bits(chosen, vector)
  }
}
