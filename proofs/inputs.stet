// An Inputs holds just the words that give its output, each at one index.
part of bitlinear

proof fn index_of_item(inputs: Inputs, index: u64) {
  require fits(index, inputs.dimension)
  claim inputs.index(inputs.item(index)) == index

  round_trip = matrix.composed(inputs.indexes, inputs.offsets)
  matrix.image_by_product(round_trip, inputs.indexes, inputs.offsets, index, 64)
  matrix.image_by_identity(round_trip, inputs.dimension, index, 64)
  matrix.image_of_xor(inputs.indexes, inputs.first, image(inputs.offsets, index), 64)
  prove image(inputs.indexes, image(inputs.offsets, index)) == index
  words.xor_zero(
    image(inputs.indexes, inputs.first),
    image(inputs.indexes, image(inputs.offsets, index)),
  )
}

proof fn has_no_inputs(map: LinearMap, r: Reduction, output: u64) {
  require r.covers(map.matrix, map.width, map.width), image(r.missed, output ^ map.constant) != 0
  claim every word: u64 {
    if fits(word, map.width) { map.output(word) != output }
  } by {
    elimination.input_splits(r, map.matrix, map.width, word)
    words.cancel(image(map.matrix, word), map.constant)
  }
}

proof fn holds_the_inputs(inputs: Inputs, map: LinearMap, r: Reduction, output: u64, word: u64) {
  spec target = output ^ map.constant

  require r.covers(map.matrix, map.width, map.width), fits(target, map.width)
  require image(r.missed, target) == 0, inputs.first == image(r.undo, target)
  require identical(inputs.offsets, r.kernel), identical(inputs.indexes, r.choice)

  claim inputs.holds(word) == (fits(word, map.width) and map.output(word) == output)

  if inputs.holds(word) {
    offset = image(r.kernel, inputs.index(word))
    elimination.output_splits(r, map.matrix, map.width, map.width, target)
    elimination.kernel_gives_zero(r, map.matrix, map.width, inputs.index(word))
    words.xor_fits(inputs.first, offset, map.width)
    matrix.image_of_xor(map.matrix, inputs.first, offset, 64)
    words.cancel(output, map.constant)
  }

  if fits(word, map.width) and map.output(word) == output {
    elimination.input_splits(r, map.matrix, map.width, word)
    words.cancel(image(map.matrix, word), map.constant)
  }
}

proof fn combination_is_image(basis: [u64], columns: Matrix, choice: u64) {
  require basis.size <= 64, fits(choice, basis.size), every i, word in basis { word == columns[i] }
  claim combination(basis, choice) == image(columns, choice)

  combination_is_partial_image(basis, columns, choice)
  matrix.image_of_narrow_word(columns, choice, basis.size, 64)
}

proof fn combination_is_partial_image(basis: [u64], columns: Matrix, choice: u64) {
  require basis.size <= 64, every i, word in basis { word == columns[i] }
  claim combination(basis, choice) == matrix.partial_image(columns, choice, basis.size)

  if basis.size > 0 {
    combination_is_partial_image(basis[..basis.size - 1], columns, choice)
  }
}
