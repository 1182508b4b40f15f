// All the states that give one output.
part of bitlinear

// A set of 2^dimension states: `first()`, plus the exclusive-or of any of those in `basis()`. It
// may hold all 2^1024 states, so its count and its indexes are big numbers.
pub type StateInputs {
  pub readonly shape: Shape,
  pub readonly dimension: Length,
  smallest: Vector,
  // Bit i of an index adds offsets[i], and can be read back from the state at free_bits[i].
  offsets: List<Vector>,
  free_bits: List<Position>,
}

// Returns the states that the map turns into this output, or none if there are none.
pub fn StateMap.inputs_for(self, output: [u64]) -> StateInputs? {
  require @shape.fits(output)

  reduction = wide_elimination.reduce(@matrix)
  target = @shape.join(output).xor(@offset)
  if wide_matrix.times(reduction.missed, target) != vectors.zero { return none }
  StateInputs {
    shape: @shape,
    dimension: reduction.kernel.size,
    smallest: wide_matrix.times(reduction.undo, target),
    offsets: reduction.kernel,
    free_bits: reduction.lost,
  }
}

// How many states there are.
pub fn StateInputs.count(self) -> big.Nat { big.Nat.from_u64(1).shl(@dimension) }

// The smallest of the states.
pub fn StateInputs.first(self) -> List<u64> { @shape.cut(@smallest) }

// The states whose exclusive-ors are the differences between the inputs. The bits of an index pick
// the ones to add to `first()`.
pub fn StateInputs.basis(self) -> List<List<u64>> { @offsets.map(offset => @shape.cut(offset)) }

// Counts from 0 through the states, from the smallest up. Returns none past the last.
pub fn StateInputs.get(self, index: big.Nat) -> List<u64>? {
  if index.bit_length() > @dimension { return none }
  @shape.cut(@chosen(vectors.from_nat(index)))
}

fn StateInputs.chosen(self, choice: Vector) -> Vector {
  @smallest.xor(wide_matrix.times(@offsets, choice))
}

// Returns the index at which `get` has the state, or none if it isn't one of these.
pub fn StateInputs.index_of(self, state: [u64]) -> big.Nat? {
  if not @shape.fits(state) { return none }
  vector = @shape.join(state)
  choice = vector.gather(@free_bits)
  if @chosen(choice) == vector { choice.to_nat() } else { none }
}

pub fn StateInputs.has(self, state: [u64]) -> Bool { @index_of(state) is not none }

// Goes through the states for a `for` loop, from the smallest up.
pub fn StateInputs.iter(self) -> StateInputsIterator {
  StateInputsIterator { inputs: self, index: big.Nat.zero() }
}

pub type StateInputsIterator { inputs: StateInputs, index: big.Nat }

pub StateInputsIterator is Iterator {
  fn next(edit self) -> List<u64>? {
    state = try @inputs.get(@index)
    @index = @index.add(big.Nat.from_u64(1))
    state
  }
}
