import bitlinear { from_columns, identity }
import ./samples { Density, Sample, cut }

test "the inputs for an output are those that a search of every word finds, in order" (
  density: Density,
  seed: u32,
  width: Narrow,
  word: u64,
) {
  sample = Sample { width, density, seed }
  model = sample.model()
  output = cut(word, width)
  every_word = List.filled_by(1 << width, n => u64(n))
  expected = every_word.filter(input => model.apply(input) == output)
  inputs = sample.map().inputs_for(output) else {
    expect expected.is_empty()
    return
  }

  expect inputs.iter().list() == expected
  expect span(inputs.first, inputs.basis()) == expected
  expect inputs.count() == expected.size and inputs.first == expected[0]
  expect every_word.filter(input => inputs.has(input)) == expected
  expect inputs.get(u64(expected.size)) is none and not inputs.has(u64(1 << width))
}

type Narrow = Int where 1 <= it <= 7

// Builds the inputs as a user would, by doubling the list for each word of the basis.
fn span(first: u64, basis: [u64]) -> List<u64> {
  var words: List<u64> = [first]
  for offset in basis { words.append(words.map(word => word ^ offset)) }
  words
}

test "a word is among the inputs for its own output" (sample: Sample, word: u64) {
  model = sample.model()
  input = cut(word, sample.width)
  output = model.apply(input)
  inputs = sample.map().inputs_for(output) else panic("the word is an input")
  index = inputs.index_of(input) else panic("the word is an input")
  expect inputs.get(index) == input
  expect inputs.basis().all(offset => offset != 0 and model.apply(input ^ offset) == output)
  if index > 0 {
    expect inputs.get(index - 1) is some(earlier) and earlier < input
  }
}

test "every two-bit matrix and constant" {
  map = from_columns([u64(each(0..4)), u64(each(0..4))], u64(each(0..4)))
  every_word: List<u64> = [0, 1, 2, 3]
  for output in every_word {
    found = if map.inputs_for(output) is some(inputs) { inputs.iter().list() } else { [] }
    expect found == every_word.filter(word => map.apply(word) == output)
  }
}

test "going through a large set gives every input, and then stays at the end" {
  // Bits 1 to 17 are lost, so the inputs are 2^17 odd numbers in a row.
  inputs = identity(20).mask(0xc0001).inputs_for(0x80001) else panic("the mask keeps those bits")
  var words = inputs.iter()
  for n in 0..1 << 17 { expect words.next() == u64(0x80001 + 2 * n) }
  expect words.next() is none
  expect words.next() is none
}

test "a map that loses every bit has all 2^64 words as inputs" {
  map = identity(64).mask(0).xor_constant(7)
  expect map.inputs_for(6) is none
  inputs = map.inputs_for(7) else panic("7 is the only output")
  expect inputs.count() == i128(1) << 64
  expect inputs.get(u64.max_value()) == u64.max_value()
  expect inputs.basis() == List.filled_by(64, bit => u64(1) << bit)
}
