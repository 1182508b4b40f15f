import big { Nat }
import bitlinear { Shape, from_words, state_words }
import ./known_state_maps { folding, two_to_the }
import ./samples { Density }
import ./state_samples { StateSample, one_bit, random_model, seeded_state, xor, zeros }

// Every state of a tiny shape, from the smallest up.
fn every_state(shape: Shape) -> List<List<u64>> {
  List.filled_by(1 << shape.bits(), n => {
    List.filled_by(shape.words, i => u64((n >> (i * shape.width)) % (1 << shape.width)))
  })
}

// Builds the inputs as a user would, by doubling the list for each state of the basis.
fn span(first: [u64], basis: [List<u64>]) -> List<List<u64>> {
  var states: List<List<u64>> = [copy first]
  for offset in basis { states.append(states.map(state => xor(state, offset))) }
  states
}

test "the inputs are those that a search of every state finds, in order" (
  density: Density,
  seed: u32,
) {
  (words, width) = each((1, 5), (2, 3), (3, 2), (7, 1))
  model = random_model(Shape { words, width }, density, seed)
  output = seeded_state(model.shape, seed ^ 1)
  states = every_state(model.shape)
  expected = states.filter(state => model.apply(state) == output)
  inputs = model.map().inputs_for(output) else {
    expect expected.is_empty()
    return
  }

  count = Nat.from_u64(u64(expected.size))
  expect inputs.iter().list() == expected and span(inputs.first(), inputs.basis()) == expected
  expect inputs.count() == count and 1 << inputs.dimension == expected.size
  expect states.filter(state => inputs.has(state)) == expected
  expect inputs.get(count) is none
  for index, state in expected { expect inputs.index_of(state) == Nat.from_u64(u64(index)) }
}

test "a state is among the inputs for its own output" (sample: StateSample, seed: u32) {
  model = sample.model()
  state = seeded_state(model.shape, seed)
  output = model.apply(state)
  inputs = model.map().inputs_for(output) else panic("the state is an input")
  index = inputs.index_of(state) else panic("the state is an input")
  expect inputs.get(index) == state
  expect inputs.basis().all(offset => model.apply(xor(state, offset)) == output)
  if index.checked_sub(Nat.from_u64(1)) is some(before) {
    expect inputs.get(before) is some(earlier) and earlier.reversed() < state.reversed()
  }
}

test "a step that loses a word has 2^64 inputs for an output, or none" {
  inputs = folding().inputs_for([5, 5]) else panic("(5, 0) gives it")
  expect inputs.count() == two_to_the(64)
  var states = inputs.iter()
  expect [states.next(), states.next(), states.next()] == [[5, 0], [4, 1], [7, 2]]
  expect folding().inputs_for([5, 6]) is none
}

test "a map that clears 1,024 bits has every state as an input" {
  shape = Shape { words: 16, width: 64 }
  clear = from_words(state_words(shape).map(word => word.mask(0)))
  inputs = clear.inputs_for(zeros(shape)) else panic("it's the only output")
  expect inputs.count() == two_to_the(1024)
  expect inputs.basis() == List.filled_by(1024, position => one_bit(shape, position))

  index = two_to_the(64).add(Nat.from_u64(3))
  state: List<u64> = [3, 1, 0, 0, 0, 0, 0, 0, 0, 0, 0, 0, 0, 0, 0, 0]
  expect inputs.get(index) == state and inputs.index_of(state) == index

  largest = List.filled(16, u64.max_value())
  expect inputs.get(Nat.from_limbs(largest)) == largest
  expect inputs.index_of(largest) == Nat.from_limbs(largest)
  expect inputs.get(two_to_the(1024)) is none and inputs.get(two_to_the(5000)) is none
}
