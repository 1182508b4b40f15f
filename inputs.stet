// All the inputs that give one output.
part of bitlinear

// A set of 2^dimension words: `first`, plus the exclusive-or of any of the words in `basis()`. It
// isn't a list, since it may hold all 2^64 words.
pub type Inputs {
  pub readonly first: u64,
  pub readonly dimension: BitCount,
  // These turn an index into a word's difference from `first`, and a word back into its index.
  offsets: Matrix,
  indexes: Matrix,
}
  claim image(@indexes, @first) == 0
  claim every i in 0..64 { fits(@indexes[i], @dimension) }
  claim every i in 0..@dimension { image(@indexes, @offsets[i]) == unit(i) }
  claim echelon.is_echelon(@offsets, @dimension) and echelon.all_raise(@offsets, @dimension, @first)

// Returns the words that the map turns into this output, or none if there are none.
pub fn LinearMap.inputs_for(self, output: u64) -> Inputs? {
  require fits(output, @width)
  claim never panics
  claim terminates
  claim every word: u64 {
    (result is some(inputs) and inputs.holds(word))
      == (fits(word, @width) and @output(word) == output)
  }

  reduction = elimination.reduce(@matrix, @width)
  target = output ^ @constant
  proof words.xor_fits(output, @constant, @width)
  if matrix.times(reduction.missed, target) != 0 {
    proof has_no_inputs(self, reduction, output)
    return none
  }

  proof echelon.all_raise_image(reduction.kernel, reduction.nullity, reduction.undo, target, 64)
  inputs = Inputs {
    first: matrix.times(reduction.undo, target),
    dimension: reduction.nullity,
    offsets: reduction.kernel,
    indexes: reduction.choice,
  }

  prove every word: u64 {
    inputs.holds(word) == (fits(word, @width) and @output(word) == output)
  } by {
    holds_the_inputs(inputs, self, reduction, output, word)
  }

  inputs
}

// How many words there are.
pub fn Inputs.count(self) -> i128 {
  claim never panics
  claim result == 1 << @dimension

  i128(1) << @dimension
}

// The words whose exclusive-ors are the differences between the inputs. The bits of an index pick
// the ones to add to `first`.
pub fn Inputs.basis(self) -> List<u64> {
  claim never panics
  claim result.size == @dimension
  claim every index: u64 {
    if fits(index, @dimension) { @get(index) == @first ^ combination(result, index) }
  } by {
    if fits(index, @dimension) { combination_is_image(result, @offsets, index) }
  }

  copy @offsets[..@dimension]
}

// Counts from 0 through the words, from the smallest up. Returns none past the last.
pub fn Inputs.get(self, index: u64) -> u64? {
  claim never panics
  claim (result is not none) == (index < 1 << @dimension)
  claim if result is some(word) { @holds(word) and @index(word) == index } by {
    if fits(index, @dimension) { index_of_item(self, index) }
  }

  claim if result is some(word) { word == @item(index) }
  claim if index == 0 { result == @first } by { matrix.image_of_zero(@offsets, 64) }

  if not fits(index, @dimension) { return none }
  @first ^ matrix.times(@offsets, index)
}

// Each word from `get` is larger than those before it.
pub proof fn inputs_come_smallest_first(inputs: Inputs, earlier: u64, later: u64) {
  require earlier < later < inputs.count()
  claim inputs.get(earlier) is some(a) and inputs.get(later) is some(b) and a < b

  echelon.images_rise(inputs.offsets, inputs.dimension, inputs.first, earlier, later)
}

// Returns the index at which `get` has the word, or none if it isn't one of these.
pub fn Inputs.index_of(self, word: u64) -> u64? {
  claim never panics
  claim (result is not none) == @holds(word)
  claim if result is some(index) { @get(index) == word }

  index = matrix.times(@indexes, word)
  proof matrix.image_fits(@indexes, word, @dimension)
  if @get(index) == word { index } else { none }
}

pub fn Inputs.has(self, word: u64) -> Bool {
  claim never panics
  claim result == @holds(word)

  @index_of(word) is not none
}

// Goes through the words for a `for` loop, from the smallest up.
pub fn Inputs.iter(self) -> InputsIterator {
  claim never panics
  claim result.remaining().size == @count()
  claim every index, word in result.remaining() { @get(u64(index)) == word }

  InputsIterator { inputs: self, index: 0 }
}

// The index is none once it has passed the largest u64.
pub type InputsIterator { inputs: Inputs, index: u64? }

pub InputsIterator is Iterator {
  fn next(edit self) -> u64? {
    claim never panics
    claim if result is some(word) {
      (old self).remaining() == [word] + @remaining()
    } else {
      (old self).remaining().is_empty() and @remaining().is_empty()
    }

    index = try @index
    word = try @inputs.get(index)
    @index = index.checked_add(1)
    word
  }
}

// The words that `next` has yet to give.
pub spec fn InputsIterator.remaining(self) -> [u64] {
  start = @index else return []
  range_list(start, 1 << @inputs.dimension).map(index => @inputs.item(u64(index)))
}

// What `has` returns.
pub spec fn Inputs.holds(self, word: u64) -> Bool { @item(@index(word)) == word }

spec fn Inputs.item(self, index: u64) -> u64 { @first ^ image(@offsets, index) }

spec fn Inputs.index(self, word: u64) -> u64 { image(@indexes, word) }

// The exclusive-or of the words that the choice's bits pick, where bit 0 picks the first.
pub spec fn combination(basis: [u64], choice: u64) -> u64 {
  require basis.size <= 64

  last = basis.last() else return 0
  rest = combination(basis[..basis.size - 1], choice)
  if has_bit(choice, basis.size - 1) { rest ^ last } else { rest }
}
