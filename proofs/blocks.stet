// What each of a word's blocks adds to it.
part of bitlinear

// Whether the map has just those of the word's columns that one of the state's words picks from.
spec fn LinearMap.is_block_of(self, word: StateWord, index: Int) -> Bool {
  0 <= index < word.shape.words and @width == word.shape.width and every i in 0..@width {
    0 <= index * @width + i < word.columns.size and @matrix[i] == word.columns[index * @width + i]
  }
}

// What `reads` returns.
spec fn StateWord.is_affected_by(self, index: Int) -> Bool {
  opaque
  any i in index * @shape.width..(index + 1) * @shape.width { (@columns.get(i) else 0) != 0 }
}

spec fn StateWord.reads_only(self, index: Int) -> Bool {
  every other in 0..@shape.words { other == index or not @is_affected_by(other) }
}

proof fn picked_from_block(word: StateWord, block: LinearMap, state: [u64], index: Size, n: Int) {
  spec start = index * block.width
  spec vector = word.shape.join(state)

  require word.shape.fits(state), block.is_block_of(word, index), 0 <= n <= block.width

  claim start + n <= word.columns.size
    and picked(word.columns, vector, start + n)
      == picked(word.columns, vector, start) ^ matrix.partial_image(block.matrix, state[index], n)

  position_of(word.shape, index, max(n - 1, 0))
  if n > 0 {
    picked_from_block(word, block, state, index, n - 1)
    words.associate(
      picked(word.columns, vector, start),
      matrix.partial_image(block.matrix, state[index], n - 1),
      block.matrix[n - 1],
    )
  }
}

proof fn separate_word_is_its_block(word: StateWord, map: LinearMap, index: Size) {
  require word.reads_only(index), map.is_block_of(word, index), map.constant == word.constant
  claim every state: List<u64> {
    if word.shape.fits(state) { word.output(state) == map.output(state[index]) }
  } by {
    if word.shape.fits(state) {
      picked_from_own_block(word, map, state, index, word.shape.words)
    }
  }
}

// Of the first n words, only the word's own adds anything.
proof fn picked_from_own_block(word: StateWord, map: LinearMap, state: [u64], index: Size, n: Int) {
  require word.shape.is_state(state), 0 <= n <= word.shape.words
  require word.reads_only(index), map.is_block_of(word, index)
  claim n * map.width <= word.columns.size
    and picked(word.columns, word.shape.join(state), n * map.width)
      == if index < n { image(map.matrix, state[index]) } else { 0 }

  if n > 0 {
    picked_from_own_block(word, map, state, index, n - 1)
    if n - 1 == index {
      picked_from_block(word, map, state, index, map.width)
      matrix.image_of_narrow_word(map.matrix, state[index], map.width, 64)
    } else {
      prove not word.is_affected_by(n - 1)
      zeros_add_nothing(word.columns, word.shape.join(state), (n - 1) * map.width, n * map.width)
    }
  }
}
