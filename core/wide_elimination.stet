// Gaussian elimination for states. It takes the same steps as elimination.stet does for words, so
// the two give the same answers.
import ./vectors { Position, Vector, same_bits }
import ./wide_matrix { image, is_echelon, is_square, times }

part proofs/wide_elimination

pub data Reduction {
  // Turns an output into the smallest input that gives it, if there is one.
  undo: List<Vector>,
  // Turns an output into the part of it that `undo` misses, which is 0 if it has an input.
  missed: List<Vector>,
  // A basis for the inputs that give 0.
  kernel: List<Vector>,
  // The top bit of each of the kernel's columns, lowest first. No other column has that bit.
  lost: List<Position>,
}

// Takes in one input bit at a time. Each either reaches a new output, or adds to the kernel.
pub fn reduce(columns: [Vector]) -> Reduction {
  proved require is_square(columns, columns.size)
  claim result.covers(columns, columns.size)
  claim if result.lost.is_empty() { result.misses_nothing() }

  var reduction = Reduction {
    undo: List.filled(columns.size, vectors.zero),
    missed: wide_matrix.identity(columns.size),
    kernel: [],
    lost: [],
  }

  proof covers_at_first(reduction, columns)
  spec var is_pivot = range_list(0, columns.size).map(_ => false)
  for bit, column in columns {
    invariant reduction.covers(columns, bit)

    // No pivot is ever missed again.
    invariant all_lack(reduction.missed, is_pivot)

    // Each bit so far added a pivot or was lost. So if none is lost, every bit is a pivot, and
    // nothing is missed.
    invariant is_pivot.size == columns.size and is_pivot.count_of(true) + reduction.lost.size == bit

    spec before = reduction
    input = vectors.unit(bit).xor(times(reduction.undo, column))
    output = times(reduction.missed, column)
    if output.lowest() is some(pivot) {
      reduction.undo = add_where_set(reduction.undo, reduction.missed, pivot, input)
      reduction.missed = add_where_set(reduction.missed, reduction.missed, pivot, output)
      proof covers_after_pivot(reduction, before, columns, bit, input, pivot)
      proof one_more_pivot(reduction.missed, before.missed, column, is_pivot, pivot)
      spec is_pivot = is_pivot.with_item_at(pivot, true)
    } else {
      reduction.kernel.push(input)
      reduction.lost.push(bit)
      proof covers_after_loss(reduction, before, columns, bit, input)
    }
  }

  reduction
}

// Adds the value to each column whose selector has the bit.
fn add_where_set(
  columns: [Vector],
  selectors: [Vector],
  bit: Position,
  value: Vector,
) -> List<Vector> {
  require selectors.size == columns.size
  claim is_update(result, columns, selectors, bit, value)

  List.filled_by(columns.size, i => if selectors[i].has(bit) {
    columns[i].xor(value)
  } else {
    columns[i]
  })
}

// Whether the fields are what their comments say, for the inputs of `done` bits.
pub spec fn Reduction.covers(self, columns: [Vector], done: Int) -> Bool {
  0 <= done <= columns.size
    and is_square(columns, columns.size)
    and is_square(@missed, columns.size)
    and @undo.size == columns.size
    and (every column in @undo { column.fits(done) and column.lacks(@lost) })
    and (every output: Vector { @splits(columns, output) })
    and (every i in 0..done { @has_taken_in(columns, i) })
    and is_echelon(@kernel, @lost, done)
    and (every input in @kernel { image(columns, input) == vectors.zero })
}

// Whether an output is what `undo` reaches, plus what it misses.
spec fn Reduction.splits(self, columns: [Vector], output: Vector) -> Bool {
  every i in 0..1024 {
    (image(columns, image(@undo, output)).bit(i) != image(@missed, output).bit(i))
      == (i < columns.size and output.bit(i))
  }
}

// Whether nothing of an input bit's output is missed, and the bit is either recovered or lost.
spec fn Reduction.has_taken_in(self, columns: [Vector], bit: Position) -> Bool {
  bit < columns.size
    and image(@missed, columns[bit]) == vectors.zero
    and (@lost.has(bit) or image(@undo, columns[bit]) == vectors.unit(bit))
}

pub spec fn Reduction.misses_nothing(self) -> Bool {
  every column in @missed { column.fits(0) }
}

spec fn is_update(
  updated: [Vector],
  columns: [Vector],
  selectors: [Vector],
  bit: Position,
  value: Vector,
) -> Bool {
  updated.size == columns.size and selectors.size == columns.size and every i, column in columns {
    updated[i] == if selectors[i].bit(bit) { column.xor(value) } else { column }
  }
}
