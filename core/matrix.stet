// Matrices of bits, in which adding is exclusive-or.
import ./words { Bit, Width, fits, if_set, ones, unit }

part proofs/matrix

// Item i is column i, which is what the word with only bit i turns into. A matrix for narrower
// words is padded with zeros.
pub type Matrix = [u64; 64]

pub const zero: Matrix = [0; 64]

pub fn identity(width: Width) -> Matrix {
  claim every i in 0..64 {
    result[i] == if i < width { unit(i) } else { 0 }
  }

  var columns = zero
  for i in 0..width { columns[i] = unit(i) }
  columns
}

// The exclusive-or of the columns that a word's bits pick.
pub simd fn times(matrix: Matrix, word: u64) -> u64 {
  claim result == image(matrix, word)

  var total: u64 = 0
  for i in 0..64 { total ^= if_set(word, i, matrix[i]) }

  total
}

pub fn sum(a: Matrix, b: Matrix) -> Matrix {
  claim every i in 0..64 { result[i] == a[i] ^ b[i] }

  var columns = a
  for i in 0..64 { columns[i] ^= b[i] }
  columns
}

// How much a matrix has in it: the diagonals that it uses, each of which is one shift, and the bits
// that are set. The diagonals are compared first.
pub data Clutter { diagonals: Int, entries: Int }

Clutter is Ordered

pub fn clutter(matrix: Matrix) -> Clutter {
  var lefts: u64 = 0, rights: u64 = 0, entries = 0
  for i, column in matrix {
    lefts |= column >> i
    rights |= (column <<% (63 - i)) <<% 1
    entries += column.count_ones()
  }

  Clutter { diagonals: lefts.count_ones() + rights.count_ones(), entries }
}

// What a matrix turns a word into.
pub spec fn image(matrix: Matrix, word: u64) -> u64 { partial_image(matrix, word, 64) }

// The same, counting only the word's lowest bits.
pub spec fn partial_image(matrix: Matrix, word: u64, bits: Int) -> u64 {
  require 0 <= bits <= 64

  if bits == 0 { return 0 }
  partial_image(matrix, word, bits - 1) ^ if_set(word, bits - 1, matrix[bits - 1])
}

// Whether a matrix only reads and writes bits within the width.
pub spec fn is_within(matrix: Matrix, width: Width) -> Bool {
  every i in 0..64 { fits(matrix[i], width) and (i < width or matrix[i] == 0) }
}
