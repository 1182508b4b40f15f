// How a state's bits are cut into words.
part of bitlinear

// The number of words in a state, from 1 to 32.
pub type WordCount = Int where 1 <= it <= 32

// A number of a state's bits, from 0 to 1,024.
pub type Length = vectors.Length

// A state of this shape is a list of that many words, each of that width. Where it's read as one
// number, word 0 is the lowest.
pub data Shape { words: WordCount, width: Width } where words * width <= 1024

// The number of bits in a state.
pub fn Shape.bits(self) -> Length { @words * @width }

// Whether the state has the right number of words, and none is too wide.
pub fn Shape.fits(self, state: [u64]) -> Bool {
  state.size == @words and state.all(word => fits(word, @width))
}

// What `fits` returns, for a spec function to ask of a proof's list. Such a list may be too long to
// pass to code, so its size has to be tested first, or the proofs fail in a user's release.
spec fn Shape.is_state(self, state: [u64]) -> Bool { state.size == @words and @fits(state) }

// Reads a state as one number.
fn Shape.join(self, state: [u64]) -> Vector {
  require @fits(state)
  claim every i in 0..1024 { result.bit(i) == (i < @bits() and @bit(state, i)) }

  var vector = vectors.zero
  for position in 0..@bits() {
    invariant every i in 0..1024 { vector.bit(i) == (i < position and @bit(state, i)) }

    if (state[position / @width] >> (position % @width)) & 1 == 1 { vector.set(position) }
  }

  vector
}

// Cuts a number into a state.
fn Shape.cut(self, vector: Vector) -> List<u64> {
  claim result == @state_of(vector)

  List.filled_by(@words, index => @word_of(vector, index))
}

fn Shape.word_of(self, vector: Vector, index: Size) -> u64 {
  require index < @words
  claim fits(result, @width)
  claim every bit in 0..64 {
    has_bit(result, bit) == (bit < @width and vector.bit(index * @width + bit))
  }

  var word: u64 = 0
  for bit in 0..@width {
    invariant fits(word, @width)
    invariant every i in 0..64 {
      has_bit(word, i) == (i < bit and vector.bit(index * @width + i))
    }

    if vector.has(index * @width + bit) { word |= unit(bit) }
  }

  word
}

// The state as one number.
pub spec fn Shape.number(self, state: [u64]) -> Int {
  last = state.last() else return 0
  @number(state[..state.size - 1]) + big.power(2, (state.size - 1) * @width) * last
}

// A bit of the state, when it's read as one number.
pub spec fn Shape.bit(self, state: [u64], position: Int) -> Bool {
  0 <= position and has_bit(state.get(position / @width) else 0, position % @width)
}

// Whether both states fit, and one is the other with just this bit flipped.
pub spec fn Shape.differ_just_at(self, a: [u64], b: [u64], position: Int) -> Bool {
  @is_state(a)
    and @is_state(b)
    and every i in 0..@bits() { (@bit(a, i) != @bit(b, i)) == (i == position) }
}

// What `cut` returns.
spec fn Shape.state_of(self, vector: Vector) -> [u64] {
  opaque

  claim result.size == @words and every index, word in result { word == @word_of(vector, index) }
  claim @fits(result)

  range_list(0, @words).map(index => @word_of(vector, index))
}
