// All the states that give one output.
part of bitlinear

// A set of 2^dimension states: `first()`, plus the exclusive-or of any of those in `basis()`. It
// may hold all 2^1024 states, so its count and its indexes are big numbers.
pub type StateInputs {
  pub readonly shape: Shape,
  pub readonly dimension: Length,
  smallest: Vector,
  // Bit i of an index adds offsets[i], and can be read back from the state at free_bits[i].
  offsets: List<Vector>,
  free_bits: List<Position>,
}
  claim @offsets.size == @dimension and wide_matrix.is_echelon(@offsets, @free_bits, @shape.bits())
  claim @smallest.fits(@shape.bits()) and @smallest.lacks(@free_bits)

// Returns the states that the map turns into this output, or none if there are none.
pub fn StateMap.inputs_for(self, output: [u64]) -> StateInputs? {
  require @shape.fits(output)
  claim never panics
  claim terminates
  claim every state: List<u64> {
    (result is some(inputs) and inputs.holds(state))
      == (@shape.fits(state) and @output(state) == output)
  }

  reduction = wide_elimination.reduce(@matrix)
  target = @shape.join(output).xor(@offset)
  if wide_matrix.times(reduction.missed, target) != vectors.zero {
    proof has_no_states(self, reduction, output)
    return none
  }

  spec reduced = reduction
  proof wide_elimination.undo_lacks_lost_bits(reduction, @matrix, @matrix.size, target)
  inputs = StateInputs {
    shape: @shape,
    dimension: reduction.kernel.size,
    smallest: wide_matrix.times(reduction.undo, target),
    offsets: reduction.kernel,
    free_bits: reduction.lost,
  }

  prove every state: List<u64> {
    if @shape.fits(state) { inputs.holds(state) == (@output(state) == output) }
  } by {
    if @shape.fits(state) {
      gives_output(self, state, output)
      holds_the_vectors(inputs, @matrix, reduced, target, @shape.join(state))
    }
  }

  inputs
}

// How many states there are.
pub fn StateInputs.count(self) -> big.Nat {
  claim result.value() == big.power(2, @dimension)

  big.Nat.from_u64(1).shl(@dimension)
}

// The smallest of the states.
pub fn StateInputs.first(self) -> List<u64> {
  claim never panics
  claim @holds(result) and @index(result) == 0 by { first_state_is_held(self) }

  @shape.cut(@smallest)
}

// The states whose exclusive-ors are the differences between the inputs. The bits of an index pick
// the ones to add to `first()`.
pub fn StateInputs.basis(self) -> List<List<u64>> {
  claim never panics
  claim result.size == @dimension

  @offsets.map(offset => @shape.cut(offset))
}

// Counts from 0 through the states, from the smallest up. Returns none past the last.
pub fn StateInputs.get(self, index: big.Nat) -> List<u64>? {
  claim never panics
  claim (result is not none) == (index.value() < big.power(2, @dimension))
  claim if result is some(state) { @holds(state) and @index(state) == index.value() }

  if index.bit_length() > @dimension { return none }
  choice = vectors.from_nat(index)
  proof big.power_of_two_is_monotonic(index.bit_length(), @dimension)
  proof big.power_of_two_is_monotonic(@dimension, 1024)
  proof vectors.fits_by_value(choice, @dimension, 1024)
  proof chosen_state_is_held(self, choice)
  @shape.cut(@chosen(choice))
}

// Of two inputs, the one with the lower index is the smaller, and no two have the same index.
pub proof fn states_come_smallest_first(inputs: StateInputs, a: [u64], b: [u64]) {
  require inputs.holds(a), inputs.holds(b)
  claim if inputs.index(a) < inputs.index(b) { inputs.shape.number(a) < inputs.shape.number(b) }
  claim if inputs.index(a) == inputs.index(b) { a == b }

  low = inputs.shape.join(a).gather(inputs.free_bits)
  high = inputs.shape.join(b).gather(inputs.free_bits)
  number_is_value(inputs.shape, a)
  if low.value() < high.value() { larger_choice_is_larger(inputs, low, high) }
  if low.value() == high.value() {
    vectors.same_value(low, high)
    join_and_cut(inputs.shape, a)
  }
}

fn StateInputs.chosen(self, choice: Vector) -> Vector {
  @smallest.xor(wide_matrix.times(@offsets, choice))
}

// Returns the index at which `get` has the state, or none if it isn't one of these.
pub fn StateInputs.index_of(self, state: [u64]) -> big.Nat? {
  claim never panics
  claim (result is not none) == @holds(state)
  claim if result is some(index) {
    index.value() == @index(state) and index.value() < big.power(2, @dimension)
  }

  if not @shape.fits(state) { return none }
  vector = @shape.join(state)
  choice = vector.gather(@free_bits)
  proof vectors.fits_by_value(choice, @dimension, 1024)
  if @chosen(choice) == vector { choice.to_nat() } else { none }
}

pub fn StateInputs.has(self, state: [u64]) -> Bool {
  claim never panics
  claim result == @holds(state)

  @index_of(state) is not none
}

// Goes through the states for a `for` loop, from the smallest up.
pub fn StateInputs.iter(self) -> StateInputsIterator {
  claim never panics
  claim result.is_at(self, 0)

  StateInputsIterator { inputs: self, index: big.Nat.zero() }
}

pub type StateInputsIterator { inputs: StateInputs, index: big.Nat }

pub StateInputsIterator is Iterator {
  fn next(edit self) -> List<u64>? {
    claim if result is some(state) {
      (old self).gives(state) and @is_at(old @inputs, (old @index).value() + 1)
    } else {
      (old self).is_at(@inputs, @index.value())
        and @index.value() >= big.power(2, @inputs.dimension)
    }

    state = try @inputs.get(@index)
    @index = @index.add(big.Nat.from_u64(1))
    state
  }
}

// Whether `next` will go on through these inputs, from this index.
pub spec fn StateInputsIterator.is_at(self, inputs: StateInputs, index: Int) -> Bool {
  identical(@inputs, inputs) and @index.value() == index
}

spec fn StateInputsIterator.gives(self, state: [u64]) -> Bool {
  @inputs.holds(state) and @inputs.index(state) == @index.value()
}

// What `has` returns.
pub spec fn StateInputs.holds(self, state: [u64]) -> Bool {
  @shape.is_state(state) and @chosen(@shape.join(state).gather(@free_bits)) == @shape.join(state)
}

// The index of a state that's one of these.
pub spec fn StateInputs.index(self, state: [u64]) -> Int {
  require @shape.fits(state)

  @shape.join(state).gather(@free_bits).value()
}
