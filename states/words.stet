// Describing a step a line at a time, as a generator's source does. With `var s = state_words(…)`,
// the line `s[2] ^= s[1] << 17` is `s[2] = s[2].add(s[1].shift_left(17))`.
part of bitlinear

// A word that's worked out from the state that a step starts with. Input bit i flips the bits of
// columns[i]. It's a value, so one that's saved is still good after the state's words have changed.
pub type StateWord { pub readonly shape: Shape, columns: List<u64>, constant: u64 }
  claim @columns.size == @shape.bits() and fits(@constant, @shape.width)
  claim every column in @columns { fits(column, @shape.width) }

// The word's value, for the state that the step starts with.
pub spec fn StateWord.output(self, state: [u64]) -> u64 {
  require @shape.fits(state)
  claim fits(result, @shape.width) by { picked_fits(self, @shape.join(state), @columns.size) }

  picked(@columns, @shape.join(state), @columns.size) ^ @constant
}

// The words of a state, before anything is done to them.
pub fn state_words(shape: Shape) -> List<StateWord> {
  claim never panics
  claim result.size == shape.words and every word in result { word.shape == shape }
  claim every index, word in result {
    every state: List<u64> {
      if shape.fits(state) { word.output(state) == state[index] }
    }
  }

  state_identity(shape).words()
}

// The words of this map's output, for a step that goes on from there.
pub fn StateMap.words(self) -> List<StateWord> {
  claim never panics
  claim @has_words(result)

  List.filled_by(@shape.words, index => @word(index))
}

fn StateMap.word(self, index: Size) -> StateWord {
  require index < @shape.words
  claim result.shape == @shape
  claim every state: List<u64> {
    if @shape.fits(state) { result.output(state) == @output(state)[index] }
  } by {
    word_of_output(result, self, index)
  }

  StateWord {
    shape: @shape,
    columns: @matrix.map(column => @shape.word_of(column, index)),
    constant: @shape.word_of(@offset, index),
  }
}

// The map whose output has these words.
pub fn from_words(list: [StateWord]) -> StateMap {
  require list.size > 0, list.size == list[0].shape.words
  require every word in list { word.shape == list[0].shape }
  claim never panics
  claim result.has_words(list) by {
    prove every index, word in list { word.is_cut_from(result, index) } by {
      joined_words_are_cut_back(list, result, index)
    }

    prove every index, word in list {
      every state: List<u64> {
        if word.shape.fits(state) { word.output(state) == result.output(state)[index] }
      }
    } by {
      word_of_output(word, result, index)
    }
  }

  shape = list[0].shape
  StateMap {
    shape,
    matrix: List.filled_by(shape.bits(), i => shape.join(list.map(word => word.columns[i]))),
    offset: shape.join(list.map(word => word.constant)),
  }
}

// Whether these are the words of the map's output, for every state.
pub spec fn StateMap.has_words(self, list: [StateWord]) -> Bool {
  list.size == @shape.words and every index, word in list {
    word.shape == @shape and every state: List<u64> {
      if @shape.fits(state) { word.output(state) == @output(state)[index] }
    }
  }
}

// A word that's the same for every state.
fn constant_word(shape: Shape, constant: u64) -> StateWord {
  proved require fits(constant, shape.width)
  claim result.shape == shape
  claim every state: List<u64> {
    if shape.fits(state) { result.output(state) == constant }
  } by {
    if shape.fits(state) {
      zeros_add_nothing(result.columns, shape.join(state), 0, shape.bits())
    }
  }

  StateWord { shape, columns: List.filled(shape.bits(), u64(0)), constant }
}

// The exclusive-or of two words.
pub fn StateWord.add(self, other: StateWord) -> StateWord {
  require other.shape == @shape
  claim never panics
  claim result.shape == @shape
  claim every state: List<u64> {
    if @shape.fits(state) { result.output(state) == @output(state) ^ other.output(state) }
  } by {
    if @shape.fits(state) {
      (vector, size) = (@shape.join(state), @columns.size)
      picked_from_sum(result.columns, @columns, other.columns, vector, size)
      words.regroup(
        picked(@columns, vector, size),
        picked(other.columns, vector, size),
        @constant,
        other.constant,
      )
    }
  }

  StateWord {
    shape: @shape,
    columns: List.filled_by(@columns.size, i => @columns[i] ^ other.columns[i]),
    constant: @constant ^ other.constant,
  }
}

// What a one-word map turns this word into.
pub fn StateWord.then(self, map: LinearMap) -> StateWord {
  require map.width == @shape.width
  claim never panics
  claim result.shape == @shape
  claim every state: List<u64> {
    if @shape.fits(state) { result.output(state) == map.output(@output(state)) }
  } by {
    if @shape.fits(state) {
      sum = picked(@columns, @shape.join(state), @columns.size)
      picked_after_matrix(result.columns, @columns, map.matrix, @shape.join(state), @columns.size)
      matrix.image_of_xor(map.matrix, sum, @constant, 64)
      words.associate(image(map.matrix, sum), image(map.matrix, @constant), map.constant)
    }
  }

  prove every column in @columns { fits(image(map.matrix, column), map.width) } by {
    matrix.image_fits(map.matrix, column, map.width)
  }

  StateWord {
    shape: @shape,
    columns: @columns.map(column => matrix.times(map.matrix, column)),
    constant: map.apply(@constant),
  }
}

// Whether this word is always what the map turns the other into.
pub spec fn StateWord.is_after(self, other: StateWord, map: LinearMap) -> Bool {
  @shape == other.shape and every state: List<u64> {
    if @shape.fits(state) { @output(state) == map.output(other.output(state)) }
  }
}

// The same as `then` for a single term, which is many times as fast as making a map of it.
fn StateWord.then_term(self, term: Term) -> StateWord {
  claim result.shape == @shape
  claim every state: List<u64> {
    if @shape.fits(state) {
      result.output(state) == term.value(@output(state), @shape.width)
    }
  } by {
    if @shape.fits(state) {
      (vector, size) = (@shape.join(state), @columns.size)
      picked_after_term(result.columns, self, term, vector, size)
      terms.value_of_xor(term, picked(@columns, vector, size), @constant, @shape.width)
    }
  }

  StateWord {
    shape: @shape,
    columns: @columns.map(column => term.value(column, @shape.width)),
    constant: term.value(@constant, @shape.width),
  }
}

// The rest are a LinearMap's steps. Each returns the word after that step.

pub fn StateWord.shift_left(self, distance: Distance) -> StateWord {
  claim never panics
  claim result.is_after(self, identity(@shape.width).shift_left(distance))

  @then(identity(@shape.width).shift_left(distance))
}

pub fn StateWord.shift_right(self, distance: Distance) -> StateWord {
  claim never panics
  claim result.is_after(self, identity(@shape.width).shift_right(distance))

  @then(identity(@shape.width).shift_right(distance))
}

pub fn StateWord.shift_right_signed(self, distance: Distance) -> StateWord {
  claim never panics
  claim result.is_after(self, identity(@shape.width).shift_right_signed(distance))

  @then(identity(@shape.width).shift_right_signed(distance))
}

pub fn StateWord.rotate_left(self, distance: Distance) -> StateWord {
  claim never panics
  claim result.is_after(self, identity(@shape.width).rotate_left(distance))

  @then(identity(@shape.width).rotate_left(distance))
}

pub fn StateWord.rotate_right(self, distance: Distance) -> StateWord {
  claim never panics
  claim result.is_after(self, identity(@shape.width).rotate_right(distance))

  @then(identity(@shape.width).rotate_right(distance))
}

pub fn StateWord.mask(self, mask: u64) -> StateWord {
  claim never panics
  claim result.is_after(self, identity(@shape.width).mask(mask))

  @then(identity(@shape.width).mask(mask))
}

pub fn StateWord.xor_constant(self, constant: u64) -> StateWord {
  require fits(constant, @shape.width)
  claim never panics
  claim result.is_after(self, identity(@shape.width).xor_constant(constant))

  @then(identity(@shape.width).xor_constant(constant))
}

pub fn StateWord.xor_shift_left(self, distance: Distance, mask: u64 = every_bit) -> StateWord {
  claim never panics
  claim result.is_after(self, identity(@shape.width).xor_shift_left(distance, mask))

  @then(identity(@shape.width).xor_shift_left(distance, mask))
}

pub fn StateWord.xor_shift_right(self, distance: Distance, mask: u64 = every_bit) -> StateWord {
  claim never panics
  claim result.is_after(self, identity(@shape.width).xor_shift_right(distance, mask))

  @then(identity(@shape.width).xor_shift_right(distance, mask))
}
