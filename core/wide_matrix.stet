// Matrices of bits for states. Each is a list of columns, and column i is what the vector with only
// bit i turns into.
import ./vectors { Length, Position, Vector, same_bits, unit }

part proofs/wide_matrix

pub fn identity(size: Length) -> List<Vector> { List.filled_by(size, i => unit(i)) }

// The exclusive-or of the columns that a vector's bits pick.
pub fn times(columns: [Vector], vector: Vector) -> Vector {
  require columns.size <= 1024
  claim result == image(columns, vector)

  var total = vectors.zero
  for i, column in columns {
    if vector.has(i) { total = total.xor(column) }
  }

  total
}

// Which of the columns have this bit.
pub fn row(columns: [Vector], position: Position) -> Vector {
  require columns.size <= 1024
  claim every i in 0..1024 {
    result.bit(i) == (i < columns.size and columns[i].bit(position))
  }

  var found = vectors.zero
  for i, column in columns {
    if column.has(position) { found.set(i) }
  }

  found
}

// What a matrix turns a vector into.
pub spec fn image(columns: [Vector], vector: Vector) -> Vector {
  partial_image(columns, vector, columns.size)
}

// The same, counting only the first few columns.
pub spec fn partial_image(columns: [Vector], vector: Vector, count: Int) -> Vector {
  require 0 <= count <= columns.size

  if count == 0 { return vectors.zero }
  rest = partial_image(columns, vector, count - 1)
  if vector.bit(count - 1) { rest.xor(columns[count - 1]) } else { rest }
}

// Whether a matrix has this many columns, and as many rows.
pub spec fn is_square(columns: [Vector], size: Int) -> Bool {
  columns.size == size and size <= 1024 and every column in columns { column.fits(size) }
}

// Whether each column's top bit is the one that's listed for it, those rise and are within the
// length, and no other column has one. That's reduced echelon form.
pub spec fn is_echelon(columns: [Vector], tops: [Position], length: Int) -> Bool {
  columns.size == tops.size and columns.size <= length and length <= 1024 and every i, top in tops {
    top < length and columns[i].fits(top + 1) and every j, other in tops {
      columns[i].bit(other) == (j == i) and (other < top) == (j < i)
    }
  }
}
