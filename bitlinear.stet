// Shifts, rotations, masks and exclusive-ors of bit words, as values that compose, invert and take
// huge powers, and turn back into short lists of operations.

pub module

import big
import masks
import ./core/c_code
import ./core/echelon
import ./core/elimination { Reduction }
import ./core/lookup
import ./core/matrix { Matrix, clutter, image, is_within }
import ./core/operations
import ./core/signs
import ./core/terms
import ./core/vectors { Position, Vector }
import ./core/wide_elimination
import ./core/wide_lookup
import ./core/wide_matrix
import ./core/words { every_bit, fits, ones, unit }

part steps, powers, inverses, inputs, programs, choice, emitting, factors, routes
part states/shapes, states/maps, states/words, states/powers, states/recuts
part states/inverses, states/inputs, states/programs, states/blocks
part states/emitting, states/plain, states/mixes, states/signs, states/separate
part proofs/maps, proofs/inputs, proofs/programs, proofs/factors
part proofs/shapes, proofs/state_maps, proofs/state_words, proofs/recuts, proofs/state_inputs
part proofs/state_programs, proofs/blocks, proofs/plain, proofs/separate

// The number of bits in a word, from 1 to 64. A word is kept in the low bits of a u64.
pub type Width = words.Width

// A number of bits, from 0 to 64.
pub type BitCount = words.BitCount

// The position of a bit, where 0 is the lowest.
pub type Bit = words.Bit

// How many places a word is shifted or rotated by, from 0 to 63.
pub type Distance = terms.Distance

// A function from words to words of the same width: a matrix of bits, with a constant added. Two
// maps are `==` if they have the same width and agree on every word.
pub type LinearMap { pub readonly width: Width, matrix: Matrix, pub readonly constant: u64 }
  claim is_within(@matrix, @width) and fits(@constant, @width)

LinearMap is Equal

// A line for each output bit, with a column for each input bit and then the constant. The highest
// bits come first, as they do in a binary number.
LinearMap is Shown {
  fn text(self) -> Text {
    var lines = List<Text>()
    for bit in reverse 0..@width {
      lines.push("{@depends_on(bit).to_radix(2, @width)} + {(@constant >> bit) & 1}")
    }

    lines.join("\n")
  }
}

// The map that leaves every word as it is.
pub fn identity(width: Width) -> LinearMap {
  claim never panics
  claim result.width == width
  claim every word: u64 {
    if fits(word, width) { result.output(word) == word }
  } by {
    if fits(word, width) { matrix.image_by_identity(result.matrix, width, word, 64) }
  }

  LinearMap { width, matrix: matrix.identity(width), constant: 0 }
}

// The map in which input bit i flips the bits of columns[i], and 0 turns into the constant. Its
// width is the number of columns.
pub fn from_columns(columns: [u64], constant: u64 = 0) -> LinearMap {
  require 1 <= columns.size <= 64
  require fits(constant, columns.size), every column in columns { fits(column, columns.size) }
  claim never panics
  claim result.width == columns.size
  claim result.columns() == columns and result.constant == constant
  claim result.output(0) == constant
  claim every i, column in columns { result.output(unit(i)) == column ^ constant }

  var padded = matrix.zero
  for i, column in columns { padded[i] = column }
  LinearMap { width: columns.size, matrix: padded, constant }
}

// The matrix's columns, as `from_columns` takes them.
pub fn LinearMap.columns(self) -> List<u64> {
  claim never panics
  claim result.size == @width
  claim every i, column in result { @output(unit(i)) == column ^ @constant } by {
    matrix.image_of_unit(@matrix, i, 64)
  }

  copy @matrix[..@width]
}

// The output for a word.
pub fn LinearMap.apply(self, word: u64) -> u64 {
  require fits(word, @width)
  claim never panics
  claim result == @output(word)
  claim fits(result, @width)

  matrix.times(@matrix, word) ^ @constant
}

// What `apply` returns. The package's claims are written in terms of this.
pub spec fn LinearMap.output(self, word: u64) -> u64 {
  claim fits(result, @width) by { matrix.image_fits(@matrix, word, @width) }

  image(@matrix, word) ^ @constant
}

// A mask of the input bits that an output bit depends on. That bit is the exclusive-or of these
// and of its bit of the constant.
pub fn LinearMap.depends_on(self, output_bit: Bit) -> u64 {
  require output_bit < @width
  claim never panics
  claim every input_bit in 0..64 {
    every word: u64 {
      has_bit(result, input_bit)
        == (has_bit(@output(word ^ unit(input_bit)), output_bit)
          != has_bit(@output(word), output_bit))
    }
  } by {
    flipping_adds_a_column(self, input_bit, output_bit)
  }

  masks.bitmask_x64(input_bit => (@matrix[input_bit] >> output_bit) & 1 == 1)
}

// The map whose output is the exclusive-or of the two maps' outputs.
pub fn LinearMap.add(self, other: LinearMap) -> LinearMap {
  require other.width == @width
  claim never panics
  claim result.width == @width
  claim every word: u64 { result.output(word) == @output(word) ^ other.output(word) } by {
    matrix.image_by_sum(result.matrix, @matrix, other.matrix, word, 64)
    words.regroup(image(@matrix, word), image(other.matrix, word), @constant, other.constant)
  }

  LinearMap {
    width: @width,
    matrix: matrix.sum(@matrix, other.matrix),
    constant: @constant ^ other.constant,
  }
}

// The map that applies this one first, and then the next.
pub fn LinearMap.then(self, next: LinearMap) -> LinearMap {
  require next.width == @width
  claim never panics
  claim result.width == @width
  claim every word: u64 { result.output(word) == next.output(@output(word)) } by {
    matrix.image_by_product(result.matrix, next.matrix, @matrix, word, 64)
    matrix.image_of_xor(next.matrix, image(@matrix, word), @constant, 64)
    words.associate(
      image(next.matrix, image(@matrix, word)),
      image(next.matrix, @constant),
      next.constant,
    )
  }

  product = lookup.product(next.matrix, @matrix)
  proof matrix.product_is_within(product, next.matrix, @matrix, @width)
  LinearMap { width: @width, matrix: product, constant: next.apply(@constant) }
}

// A map's `constant` is what 0 turns into.
pub proof fn zero_gives_the_constant(map: LinearMap) { claim map.output(0) == map.constant }

// Maps of one width are `==` exactly when they agree on every word.
pub proof fn equality_is_agreement(a: LinearMap, b: LinearMap) {
  require a.width == b.width
  claim (a == b) == every word: u64 {
    if fits(word, a.width) { a.output(word) == b.output(word) }
  }

  if every word: u64 {
    if fits(word, a.width) { a.output(word) == b.output(word) }
  } {
    agreeing_maps_are_equal(a, b)
  }
}
