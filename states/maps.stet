// Maps on states of several words.
part of bitlinear

// A function from states to states of the same shape. It works on the state as one number, so the
// shape only says how states are passed in and out. Two maps are `==` if they have the same shape
// and agree on every state.
pub type StateMap { pub readonly shape: Shape, matrix: List<Vector>, offset: Vector }

StateMap is Equal

// As a LinearMap prints, with the state read as one number.
StateMap is Shown {
  fn text(self) -> Text {
    var lines = List<Text>()
    for position in reverse 0..@shape.bits() {
      row = wide_matrix.row(@matrix, position).to_nat()
      lines.push("{row.to_radix(2).pad_start(@shape.bits(), '0')} + {Int(@offset.has(position))}")
    }

    lines.join("\n")
  }
}

// The map that leaves every state as it is.
pub fn state_identity(shape: Shape) -> StateMap {
  StateMap { shape, matrix: wide_matrix.identity(shape.bits()), offset: vectors.zero }
}

// The map in which bit b of input word w flips the bits of columns[w * width + b], and the state of
// all zeros turns into the constant.
pub fn state_from_columns(shape: Shape, columns: [List<u64>], constant: [u64]) -> StateMap {
  require columns.size == shape.bits()
  require shape.fits(constant), every column in columns { shape.fits(column) }

  StateMap {
    shape,
    matrix: columns.map(column => shape.join(column)),
    offset: shape.join(constant),
  }
}

// The matrix's columns, as `state_from_columns` takes them.
pub fn StateMap.columns(self) -> List<List<u64>> { @matrix.map(column => @shape.cut(column)) }

// What the state of all zeros turns into.
pub fn StateMap.constant(self) -> List<u64> { @shape.cut(@offset) }

// The output for a state.
pub fn StateMap.apply(self, state: [u64]) -> List<u64> {
  require @shape.fits(state)

  @shape.cut(wide_matrix.times(@matrix, @shape.join(state)).xor(@offset))
}

// A mask for each input word, of the bits that this bit of this output word depends on.
pub fn StateMap.depends_on(self, output_word: Size, output_bit: Bit) -> List<u64> {
  require output_word < @shape.words, output_bit < @shape.width

  @shape.cut(wide_matrix.row(@matrix, output_word * @shape.width + output_bit))
}

// The map whose output is the exclusive-or of the two maps' outputs.
pub fn StateMap.add(self, other: StateMap) -> StateMap {
  require other.shape == @shape

  StateMap {
    shape: @shape,
    matrix: List.filled_by(@matrix.size, i => @matrix[i].xor(other.matrix[i])),
    offset: @offset.xor(other.offset),
  }
}

// The map that applies this one first, and then the next.
pub fn StateMap.then(self, next: StateMap) -> StateMap {
  require next.shape == @shape

  StateMap {
    shape: @shape,
    matrix: wide_lookup.product(next.matrix, @matrix),
    offset: wide_matrix.times(next.matrix, @offset).xor(next.offset),
  }
}
