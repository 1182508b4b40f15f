// A StateWord's columns add up as a matrix's do. Each lemma with an n is about the first n columns.
part of bitlinear

// The exclusive-or of those of the first few columns that a vector's bits pick.
spec fn picked(columns: [u64], vector: Vector, count: Int) -> u64 {
  require 0 <= count <= columns.size

  if count == 0 { return 0 }
  rest = picked(columns, vector, count - 1)
  if vector.bit(count - 1) { rest ^ columns[count - 1] } else { rest }
}

proof fn picked_fits(word: StateWord, vector: Vector, n: Int) {
  require 0 <= n <= word.columns.size
  claim fits(picked(word.columns, vector, n), word.shape.width)

  if n > 0 {
    picked_fits(word, vector, n - 1)
    words.xor_fits(picked(word.columns, vector, n - 1), word.columns[n - 1], word.shape.width)
  }
}

proof fn zeros_add_nothing(columns: [u64], vector: Vector, start: Int, end: Int) {
  require 0 <= start <= end <= columns.size, every i in start..end { (columns.get(i) else 0) == 0 }
  claim picked(columns, vector, end) == picked(columns, vector, start)

  if end > start { zeros_add_nothing(columns, vector, start, end - 1) }
}

proof fn picked_from_sum(sum: [u64], a: [u64], b: [u64], vector: Vector, n: Int) {
  require 0 <= n <= sum.size, a.size == sum.size, b.size == sum.size
  require every i, column in sum { column == a[i] ^ b[i] }
  claim picked(sum, vector, n) == picked(a, vector, n) ^ picked(b, vector, n)

  if n > 0 {
    picked_from_sum(sum, a, b, vector, n - 1)
    words.regroup(picked(a, vector, n - 1), picked(b, vector, n - 1), a[n - 1], b[n - 1])
  }
}

proof fn picked_after_matrix(after: [u64], before: [u64], step: Matrix, vector: Vector, n: Int) {
  require 0 <= n <= after.size, before.size == after.size
  require every i, column in after { column == image(step, before[i]) }
  claim picked(after, vector, n) == image(step, picked(before, vector, n))

  if n > 0 {
    picked_after_matrix(after, before, step, vector, n - 1)
    matrix.image_of_xor(step, picked(before, vector, n - 1), before[n - 1], 64)
  }
}

proof fn picked_after_term(after: [u64], before: StateWord, term: Term, vector: Vector, n: Int) {
  spec width = before.shape.width

  require 0 <= n <= after.size, before.columns.size == after.size
  require every i, column in after { column == term.value(before.columns[i], width) }

  claim fits(picked(before.columns, vector, n), width)
    and picked(after, vector, n) == term.value(picked(before.columns, vector, n), width)

  picked_fits(before, vector, n)
  if n > 0 {
    picked_after_term(after, before, term, vector, n - 1)
    terms.value_of_xor(term, picked(before.columns, vector, n - 1), before.columns[n - 1], width)
  }
}

// Whether the word's columns and constant are one word's share of the map's.
spec fn StateWord.is_cut_from(self, map: StateMap, index: Size) -> Bool {
  @shape == map.shape
    and index < @shape.words
    and @constant == @shape.word_of(map.offset, index)
    and every i, column in @columns { column == @shape.word_of(map.matrix[i], index) }
}

proof fn picked_is_word_of_image(
  word: StateWord,
  map: StateMap,
  index: Size,
  vector: Vector,
  n: Int,
) {
  require 0 <= n <= word.columns.size, word.is_cut_from(map, index)
  claim picked(word.columns, vector, n)
    == map.shape.word_of(wide_matrix.partial_image(map.matrix, vector, n), index)

  if n == 0 {
    vectors.zero_has_no_bits()
  } else {
    picked_is_word_of_image(word, map, index, vector, n - 1)
    word_of_xor(
      map.shape,
      wide_matrix.partial_image(map.matrix, vector, n - 1),
      map.matrix[n - 1],
      index,
    )
  }
}

proof fn word_of_output(word: StateWord, map: StateMap, index: Size) {
  require word.is_cut_from(map, index)
  claim every state: List<u64> {
    if map.shape.fits(state) { word.output(state) == map.output(state)[index] }
  } by {
    if map.shape.fits(state) {
      vector = map.shape.join(state)
      picked_is_word_of_image(word, map, index, vector, word.columns.size)
      word_of_xor(map.shape, wide_matrix.image(map.matrix, vector), map.offset, index)
    }
  }
}

proof fn joined_words_are_cut_back(list: [StateWord], map: StateMap, index: Size) {
  require index < list.size,
    list.size == map.shape.words,
    every word in list { word.shape == map.shape }
  require map.offset == map.shape.join(list.map(word => word.constant))
  require every i, column in map.matrix {
    column == map.shape.join(list.map(word => word.columns[i]))
  }

  claim list[index].is_cut_from(map, index)

  word_of_join(map.shape, list.map(word => word.constant), index)
  prove every i, column in list[index].columns {
    column == map.shape.word_of(map.matrix[i], index)
  } by {
    word_of_join(map.shape, list.map(word => word.columns[i]), index)
  }
}
