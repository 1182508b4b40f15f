// Matrices of bits for states. Each is a list of columns, and column i is what the vector with only
// bit i turns into.
import ./vectors { Length, Position, Vector }

pub fn identity(size: Length) -> List<Vector> { List.filled_by(size, i => vectors.unit(i)) }

// The exclusive-or of the columns that a vector's bits pick.
pub fn times(columns: [Vector], vector: Vector) -> Vector {
  require columns.size <= 1024

  var total = vectors.zero
  for i, column in columns {
    if vector.has(i) { total = total.xor(column) }
  }

  total
}

// Which of the columns have this bit.
pub fn row(columns: [Vector], position: Position) -> Vector {
  require columns.size <= 1024

  var found = vectors.zero
  for i, column in columns {
    if column.has(position) { found.set(i) }
  }

  found
}
