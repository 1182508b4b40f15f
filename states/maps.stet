// Maps on states of several words.
part of bitlinear

// A function from states to states of the same shape. It works on the state as one number, so the
// shape only says how states are passed in and out. Two maps are `==` if they have the same shape
// and agree on every state.
pub type StateMap { pub readonly shape: Shape, matrix: List<Vector>, offset: Vector }
  claim wide_matrix.is_square(@matrix, @shape.bits()) and @offset.fits(@shape.bits())

StateMap is Equal

// As a LinearMap prints, with the state read as one number.
StateMap is Shown {
  fn text(self) -> Text {
    var lines = List<Text>()
    for position in reverse 0..@shape.bits() {
      row = wide_matrix.row(@matrix, position).to_nat()
      lines.push("{row.to_radix(2).pad_start(@shape.bits(), '0')} + {Int(@offset.has(position))}")
    }

    lines.join("\n")
  }
}

// The map that leaves every state as it is.
pub fn state_identity(shape: Shape) -> StateMap {
  claim never panics
  claim result.shape == shape
  claim every state: List<u64> {
    if shape.fits(state) { result.output(state) == state }
  } by {
    if shape.fits(state) {
      identity_keeps(result, shape.join(state))
      join_and_cut(shape, state)
    }
  }

  StateMap { shape, matrix: wide_matrix.identity(shape.bits()), offset: vectors.zero }
}

// The map in which bit b of input word w flips the bits of columns[w * width + b], and the state of
// all zeros turns into the constant.
pub fn state_from_columns(shape: Shape, columns: [List<u64>], constant: [u64]) -> StateMap {
  require columns.size == shape.bits()
  require shape.fits(constant), every column in columns { shape.fits(column) }
  claim never panics
  claim result.shape == shape
  claim result.constant() == constant by { join_and_cut(shape, constant) }
  claim result.columns() == columns

  StateMap {
    shape,
    matrix: columns.map(column => shape.join(column)),
    offset: shape.join(constant),
  }
}

// The matrix's columns, as `state_from_columns` takes them.
pub fn StateMap.columns(self) -> List<List<u64>> {
  claim never panics
  claim result.size == @shape.bits() and every column in result { @shape.fits(column) }
  claim every position, column in result { @flips(position, column) } by {
    column_is_flipped(self, position)
  }

  @matrix.map(column => @shape.cut(column))
}

// What the state of all zeros turns into.
pub fn StateMap.constant(self) -> List<u64> {
  claim never panics
  claim result == @output(range_list(0, @shape.words).map(_ => u64(0))) by { output_of_zeros(self) }

  @shape.cut(@offset)
}

// The output for a state.
pub fn StateMap.apply(self, state: [u64]) -> List<u64> {
  require @shape.fits(state)
  claim never panics
  claim result == @output(state)

  @shape.cut(wide_matrix.times(@matrix, @shape.join(state)).xor(@offset))
}

// What `apply` returns. The claims about states are written in terms of this.
pub spec fn StateMap.output(self, state: [u64]) -> [u64] {
  require @shape.fits(state)
  claim @shape.fits(result)
  claim @shape.join(result) == @value(@shape.join(state)) by {
    cut_and_join(@shape, @value(@shape.join(state)))
  }

  @shape.state_of(@value(@shape.join(state)))
}

// Whether flipping an input bit always flips just these bits of the output.
pub spec fn StateMap.flips(self, position: Int, bits: [u64]) -> Bool {
  every i in 0..@shape.bits() { @is_dependency(position, i, @shape.bit(bits, i)) }
}

// Whether flipping an input bit always flips an output bit, or else never does, as `flips` says.
pub spec fn StateMap.is_dependency(self, input: Int, output: Int, flips: Bool) -> Bool {
  every a: List<u64> {
    every b: List<u64> {
      if @shape.differ_just_at(a, b, input) {
        (@shape.bit(@output(a), output) != @shape.bit(@output(b), output)) == flips
      }
    }
  }
}

// A mask for each input word, of the bits that this bit of this output word depends on.
pub fn StateMap.depends_on(self, output_word: Size, output_bit: Bit) -> List<u64> {
  require output_word < @shape.words, output_bit < @shape.width
  claim never panics
  claim @shape.fits(result)
  claim every input in 0..@shape.bits() {
    @is_dependency(input, output_word * @shape.width + output_bit, @shape.bit(result, input))
  } by {
    position_of(@shape, output_word, output_bit)
    entry_is_dependency(self, input, output_word * @shape.width + output_bit)
  }

  @shape.cut(wide_matrix.row(@matrix, output_word * @shape.width + output_bit))
}

// The map whose output is the exclusive-or of the two maps' outputs.
pub fn StateMap.add(self, other: StateMap) -> StateMap {
  require other.shape == @shape
  claim never panics
  claim result.shape == @shape
  claim every state: List<u64> {
    if @shape.fits(state) {
      every index, word in result.output(state) {
        word == @output(state)[index] ^ other.output(state)[index]
      }
    }
  } by {
    if @shape.fits(state) { outputs_add(result, self, other, state) }
  }

  StateMap {
    shape: @shape,
    matrix: List.filled_by(@matrix.size, i => @matrix[i].xor(other.matrix[i])),
    offset: @offset.xor(other.offset),
  }
}

// The map that applies this one first, and then the next.
pub fn StateMap.then(self, next: StateMap) -> StateMap {
  require next.shape == @shape
  claim never panics
  claim result.shape == @shape
  claim every state: List<u64> {
    if @shape.fits(state) { result.output(state) == next.output(@output(state)) }
  } by {
    if @shape.fits(state) { values_chain(result, self, next, @shape.join(state)) }
  }

  product = wide_lookup.product(next.matrix, @matrix)
  prove every i, column in product { column.fits(@shape.bits()) } by {
    wide_matrix.image_fits(next.matrix, @matrix[i], @shape.bits())
  }

  StateMap {
    shape: @shape,
    matrix: product,
    offset: wide_matrix.times(next.matrix, @offset).xor(next.offset),
  }
}

// Maps of one shape are `==` exactly when they agree on every state.
pub proof fn state_equality_is_agreement(a: StateMap, b: StateMap) {
  require a.shape == b.shape

  spec agree = every state: List<u64> {
    if a.shape.fits(state) { a.output(state) == b.output(state) }
  }

  claim (a == b) == agree

  if agree { agreeing_state_maps_are_equal(a, b) }
}
