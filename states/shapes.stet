// How a state's bits are cut into words.
part of bitlinear

// The number of words in a state, from 1 to 32.
pub type WordCount = Int where 1 <= it <= 32

// A number of a state's bits, from 0 to 1,024.
pub type Length = vectors.Length

// A state of this shape is a list of that many words, each of that width. Where it's read as one
// number, word 0 is the lowest.
pub data Shape { words: WordCount, width: Width } where words * width <= 1024

// The number of bits in a state.
pub fn Shape.bits(self) -> Length { @words * @width }

// Whether the state has the right number of words, and none is too wide.
pub fn Shape.fits(self, state: [u64]) -> Bool {
  state.size == @words and state.all(word => fits(word, @width))
}

// Reads a state as one number.
fn Shape.join(self, state: [u64]) -> Vector {
  require @fits(state)

  var vector = vectors.zero
  for position in 0..@bits() {
    if (state[position / @width] >> (position % @width)) & 1 == 1 { vector.set(position) }
  }

  vector
}

// Cuts a number into a state.
fn Shape.cut(self, vector: Vector) -> List<u64> {
  List.filled_by(@words, index => @word_of(vector, index))
}

fn Shape.word_of(self, vector: Vector, index: Size) -> u64 {
  require index < @words

  var word: u64 = 0
  for bit in 0..@width {
    if vector.has(index * @width + bit) { word |= unit(bit) }
  }

  word
}
