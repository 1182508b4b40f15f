// Gaussian elimination for states. It takes the same steps as elimination.stet does for words, so
// the two give the same answers.
import ./vectors { Position, Vector }
import ./wide_matrix { image, is_square, times }

pub data Reduction {
  // Turns an output into the smallest input that gives it, if there is one.
  undo: List<Vector>,
  // Turns an output into the part of it that `undo` misses, which is 0 if it has an input.
  missed: List<Vector>,
  // A basis for the inputs that give 0.
  kernel: List<Vector>,
  // The top bit of each of the kernel's columns, lowest first. No other column has that bit.
  lost: List<Position>,
}

// Takes in one input bit at a time. Each either reaches a new output, or adds to the kernel.
pub fn reduce(columns: [Vector]) -> Reduction {
  require columns.size <= 1024
  claim is_square(result.undo, columns.size)

  proof vectors.zero_has_no_bits()
  var reduction = Reduction {
    undo: List.filled(columns.size, vectors.zero),
    missed: wide_matrix.identity(columns.size),
    kernel: [],
    lost: [],
  }

  for bit, column in columns {
    invariant is_square(reduction.undo, columns.size)

    proof wide_matrix.image_fits(reduction.undo, column, columns.size)
    input = vectors.unit(bit).xor(times(reduction.undo, column))
    output = times(reduction.missed, column)
    if output.lowest() is some(pivot) {
      reduction.undo = add_where_set(reduction.undo, reduction.missed, pivot, input)
      reduction.missed = add_where_set(reduction.missed, reduction.missed, pivot, output)
    } else {
      reduction.kernel.push(input)
      reduction.lost.push(bit)
    }
  }

  reduction
}

// Adds the value to each column whose selector has the bit.
fn add_where_set(
  columns: [Vector],
  selectors: [Vector],
  bit: Position,
  value: Vector,
) -> List<Vector> {
  require selectors.size == columns.size

  List.filled_by(columns.size, i => if selectors[i].has(bit) {
    columns[i].xor(value)
  } else {
    columns[i]
  })
}
