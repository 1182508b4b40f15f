// Cutting the same bits into other words. Read as numbers, the inputs and outputs don't change.
part of bitlinear

// The same map, for states of another shape with as many bits.
pub fn StateMap.recut(self, shape: Shape) -> StateMap {
  require shape.bits() == @shape.bits()
  claim never panics
  claim result.shape == shape and result.is_recut_of(self) by { same_matrix_is_recut(result, self) }

  StateMap { ..self, shape }
}

// The same map, for states whose words have as many bits in all as this map's word.
pub fn LinearMap.recut(self, shape: Shape) -> StateMap {
  require shape.bits() == @width
  claim never panics
  claim result.shape == shape and result.agrees_with(self)

  single = from_words([state_words(Shape { words: 1, width: @width })[0].then(self)])
  proof agrees_by_one_word(single.recut(shape), single, self)
  single.recut(shape)
}

// The same map, for a single word that holds the whole state.
pub fn StateMap.to_linear_map(self) -> LinearMap {
  require @shape.bits() <= 64
  claim never panics
  claim @agrees_with(result)

  single = @recut(Shape { words: 1, width: @shape.bits() })
  whole = single.word(0)
  map = from_columns(whole.columns, whole.constant)
  proof separate_word_is_its_block(whole, map, 0)
  proof agrees_by_one_word(self, single, map)
  map
}

// Whether the two maps turn states that are the same number into states that are the same number.
pub spec fn StateMap.is_recut_of(self, other: StateMap) -> Bool {
  every a: List<u64> {
    every b: List<u64> {
      if @shape.fits(a) and other.shape.fits(b) and @shape.number(a) == other.shape.number(b) {
        @shape.number(@output(a)) == other.shape.number(other.output(b))
      }
    }
  }
}

// Whether this map does to each state, read as a number, what the other does to that word.
pub spec fn StateMap.agrees_with(self, other: LinearMap) -> Bool {
  @shape.bits() == other.width and every state: List<u64> {
    every word: u64 {
      if @shape.fits(state) and @shape.number(state) == word {
        @shape.number(@output(state)) == other.output(word)
      }
    }
  }
}
