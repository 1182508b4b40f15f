// Describing a step a line at a time, as a generator's source does. With `var s = state_words(…)`,
// the line `s[2] ^= s[1] << 17` is `s[2] = s[2].add(s[1].shift_left(17))`.
part of bitlinear

// A word that's worked out from the state that a step starts with. Input bit i flips the bits of
// columns[i]. It's a value, so one that's saved is still good after the state's words have changed.
pub type StateWord { pub readonly shape: Shape, columns: List<u64>, constant: u64 }

// The words of a state, before anything is done to them.
pub fn state_words(shape: Shape) -> List<StateWord> { state_identity(shape).words() }

// The words of this map's output, for a step that goes on from there.
pub fn StateMap.words(self) -> List<StateWord> {
  List.filled_by(@shape.words, index => @word(index))
}

fn StateMap.word(self, index: Size) -> StateWord {
  require index < @shape.words

  StateWord {
    shape: @shape,
    columns: @matrix.map(column => @shape.word_of(column, index)),
    constant: @shape.word_of(@offset, index),
  }
}

// The map whose output has these words.
pub fn from_words(list: [StateWord]) -> StateMap {
  require list.size > 0
  require every word in list {
    word.shape == list[0].shape and word.shape.words == list.size
  }

  shape = list[0].shape
  StateMap {
    shape,
    matrix: List.filled_by(shape.bits(), i => shape.join(list.map(word => word.columns[i]))),
    offset: shape.join(list.map(word => word.constant)),
  }
}

// A word that's the same for every state.
fn constant_word(shape: Shape, constant: u64) -> StateWord {
  StateWord { shape, columns: List.filled(shape.bits(), u64(0)), constant }
}

// The exclusive-or of two words.
pub fn StateWord.add(self, other: StateWord) -> StateWord {
  require other.shape == @shape

  StateWord {
    shape: @shape,
    columns: List.filled_by(@columns.size, i => @columns[i] ^ other.columns[i]),
    constant: @constant ^ other.constant,
  }
}

// What a one-word map turns this word into.
pub fn StateWord.then(self, map: LinearMap) -> StateWord {
  require map.width == @shape.width

  StateWord {
    shape: @shape,
    columns: @columns.map(column => matrix.times(map.matrix, column)),
    constant: map.apply(@constant),
  }
}

// The same for a single term, which is many times as fast as making a map of it.
fn StateWord.then_term(self, term: Term) -> StateWord {
  StateWord {
    shape: @shape,
    columns: @columns.map(column => term.value(column, @shape.width)),
    constant: term.value(@constant, @shape.width),
  }
}

// The rest are a LinearMap's steps. Each returns the word after that step.

pub fn StateWord.shift_left(self, distance: Distance) -> StateWord {
  @then(identity(@shape.width).shift_left(distance))
}

pub fn StateWord.shift_right(self, distance: Distance) -> StateWord {
  @then(identity(@shape.width).shift_right(distance))
}

pub fn StateWord.rotate_left(self, distance: Distance) -> StateWord {
  @then(identity(@shape.width).rotate_left(distance))
}

pub fn StateWord.rotate_right(self, distance: Distance) -> StateWord {
  @then(identity(@shape.width).rotate_right(distance))
}

pub fn StateWord.mask(self, mask: u64) -> StateWord { @then(identity(@shape.width).mask(mask)) }

pub fn StateWord.xor_constant(self, constant: u64) -> StateWord {
  require fits(constant, @shape.width)

  @then(identity(@shape.width).xor_constant(constant))
}

pub fn StateWord.xor_shift_left(self, distance: Distance, mask: u64 = every_bit) -> StateWord {
  @then(identity(@shape.width).xor_shift_left(distance, mask))
}

pub fn StateWord.xor_shift_right(self, distance: Distance, mask: u64 = every_bit) -> StateWord {
  @then(identity(@shape.width).xor_shift_right(distance, mask))
}
