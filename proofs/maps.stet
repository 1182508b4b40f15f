// Lemmas about whole maps.
part of bitlinear

proof fn repeats_add(map: LinearMap, first: Int, second: Int, word: u64) {
  require first >= 0, second >= 0
  claim map.repeated(second, map.repeated(first, word)) == map.repeated(first + second, word)

  if second > 0 { repeats_add(map, first, second - 1, word) }
}

proof fn powers_add(base: LinearMap, a: LinearMap, a_times: Int, b: LinearMap, b_times: Int) {
  require a_times >= 0, b_times >= 0, a.is_power(base, a_times), b.is_power(base, b_times)
  claim every word: u64 {
    if fits(word, base.width) {
      b.output(a.output(word)) == base.repeated(a_times + b_times, word)
    }
  } by {
    repeats_add(base, a_times, b_times, word)
  }
}

// A number without its lowest bits.
spec fn high_bits(number: Int, dropped: Int) -> Int {
  require dropped >= 0

  number / big.power(2, dropped)
}

proof fn one_more_high_bit(number: Int, bit: Int) {
  require number >= 0, bit >= 0
  claim high_bits(number, bit + 1) >= 0
  claim high_bits(number, bit) == 2 * high_bits(number, bit + 1) + high_bits(number, bit) % 2
}

proof fn is_inverse(inverse: LinearMap, map: LinearMap, r: Reduction) {
  require r.covers(map.matrix, map.width, map.width)
  require r.nullity == 0, every i in 0..64 { r.missed[i] == 0 }
  require inverse.width == map.width, identical(inverse.matrix, r.undo)
  require inverse.constant == image(r.undo, map.constant)
  claim inverse.undoes(map) and map.undoes(inverse)

  prove every word: u64 {
    if fits(word, map.width) { inverse.output(map.output(word)) == word }
  } by {
    elimination.undo_is_exact(r, map.matrix, map.width, word)
    matrix.image_of_xor(r.undo, image(map.matrix, word), map.constant, 64)
    words.cancel(word, inverse.constant)
  }

  prove every word: u64 {
    if fits(word, map.width) { map.output(inverse.output(word)) == word }
  } by {
    elimination.undo_is_exact(r, map.matrix, map.width, word)
    elimination.undo_is_exact(r, map.matrix, map.width, map.constant)
    matrix.image_of_xor(map.matrix, image(r.undo, word), inverse.constant, 64)
    words.cancel(word, map.constant)
  }
}

proof fn flipping_adds_a_column(map: LinearMap, input_bit: Bit, output_bit: Bit) {
  spec column = map.matrix[input_bit]
  claim every word: u64 {
    has_bit(map.output(word ^ unit(input_bit)), output_bit)
      == (has_bit(map.output(word), output_bit) != has_bit(column, output_bit))
  } by {
    matrix.image_of_xor(map.matrix, word, unit(input_bit), 64)
    matrix.image_of_unit(map.matrix, input_bit, 64)
    words.bit_of_xor(image(map.matrix, word), column, output_bit)
  }
}

proof fn agreeing_maps_are_equal(a: LinearMap, b: LinearMap) {
  require a.width == b.width
  require every word: u64 {
    if fits(word, a.width) { a.output(word) == b.output(word) }
  }

  claim a == b

  matrix.image_of_zero(a.matrix, 64)
  matrix.image_of_zero(b.matrix, 64)
  prove a.output(0) == b.output(0)
  prove a.constant == b.constant
  prove every i in 0..a.width { a.matrix[i] == b.matrix[i] } by {
    words.unit_fits(i, a.width)
    matrix.image_of_unit(a.matrix, i, 64)
    matrix.image_of_unit(b.matrix, i, 64)
    words.cancel(a.matrix[i], a.constant)
    words.cancel(b.matrix[i], a.constant)
  }
}
