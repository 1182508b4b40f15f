// Gaussian elimination, which works out how much of what a matrix does can be undone.
import ./echelon { all_raise, is_echelon }
import ./matrix { Matrix, image, is_within, partial_image, times }
import ./words { Bit, BitCount, Width, fits, if_set, ones, unit }

part proofs/elimination, proofs/ordering

pub data Reduction {
  // Turns an output into an input that gives it, if there is one.
  undo: Matrix,
  // Turns an output into the part of it that `undo` misses, which is 0 if it has an input.
  missed: Matrix,
  // The first `nullity` columns are a basis for the inputs that give 0.
  kernel: Matrix,
  nullity: BitCount,
  // Turns an input that gives 0 into the choice of the kernel's columns that adds up to it.
  choice: Matrix,
}

// Takes in one input bit at a time. Each either reaches a new output, or adds to the kernel.
pub fn reduce(columns: Matrix, width: Width) -> Reduction {
  proved require is_within(columns, width)
  claim result.covers(columns, width, width)
  claim result.is_ordered()
  claim if result.nullity == 0 {
    every i in 0..64 { result.missed[i] == 0 }
  }

  var reduction = Reduction {
    undo: matrix.zero,
    missed: matrix.identity(width),
    kernel: matrix.zero,
    nullity: 0,
    choice: matrix.zero,
  }

  proof covers_at_first(reduction, columns, width)
  spec var pivots: u64 = 0
  for bit in 0..width {
    // The fields are right for the input bits that have been taken in.
    invariant reduction.covers(columns, width, bit)

    // A lost bit is the top bit of its column of the kernel, and no later step uses it.
    invariant reduction.is_ordered()

    // Each of those bits added a pivot or a column of the kernel, and no pivot is ever missed
    // again. So if the kernel ends up empty, every bit is a pivot, and nothing is missed.
    invariant fits(pivots, width) and pivots.count_ones() + reduction.nullity == bit
    invariant every i in 0..64 { reduction.missed[i] & pivots == 0 }

    spec before = reduction
    input = unit(bit) ^ times(reduction.undo, columns[bit])
    output = times(reduction.missed, columns[bit])
    if output == 0 {
      reduction.kernel[reduction.nullity] = input
      reduction.choice[bit] = unit(reduction.nullity)
      reduction.nullity += 1
      proof covers_after_loss(reduction, before, columns, width, bit, input)
      proof ordered_after_loss(reduction, before, columns, width, bit, input)
    } else {
      pivot = output.trailing_zeros()
      reduction.undo = add_where_set(reduction.undo, reduction.missed, pivot, input)
      reduction.missed = add_where_set(reduction.missed, reduction.missed, pivot, output)
      proof covers_after_pivot(reduction, before, columns, width, bit, input, output, pivot)
      proof ordered_after_pivot(reduction, before, columns, width, bit, input, pivot)
      proof one_more_pivot(reduction.missed, before.missed, width, columns[bit], pivots, pivot)
      spec pivots |= unit(pivot)
    }
  }

  proof if reduction.nullity == 0 { nothing_is_missed(reduction.missed, pivots, width) }
  reduction
}

// Adds the value to each column whose selector has the bit.
simd fn add_where_set(columns: Matrix, selectors: Matrix, bit: Bit, value: u64) -> Matrix {
  claim is_update(result, columns, selectors, bit, value)

  var updated = columns
  for i in 0..64 { updated[i] ^= if_set(selectors[i], bit, value) }
  updated
}

// Whether the fields are what their comments say, for the inputs of `done` bits.
pub spec fn Reduction.covers(self, columns: Matrix, width: Width, done: BitCount) -> Bool {
  @nullity <= done <= width
    and is_within(columns, width)
    and is_within(@undo, width)
    and is_within(@missed, width)
    and all_fit(@undo, done)
    and all_fit(@kernel, done)
    and all_fit(@choice, @nullity)
    and (every i in done..64 { @choice[i] == 0 })
    and (every i in 0..width { image(columns, @undo[i]) ^ @missed[i] == unit(i) })
    and (every i in 0..done {
      image(@undo, columns[i]) ^ image(@kernel, @choice[i]) == unit(i)
    })
    and (every i in 0..@nullity { image(@choice, @kernel[i]) == unit(i) })
    and cancels(@missed, columns, done)
    and cancels(columns, @kernel, 64)
    and cancels(@choice, @undo, 64)
}

// Whether `undo` gives the smallest input, and the kernel's columns count up from there.
pub spec fn Reduction.is_ordered(self) -> Bool {
  is_echelon(@kernel, @nullity) and every i in 0..64 { all_raise(@kernel, @nullity, @undo[i]) }
}

spec fn all_fit(columns: Matrix, width: BitCount) -> Bool {
  every i in 0..64 { fits(columns[i], width) }
}

// Whether `second` turns each of the first few columns of `first` into 0.
spec fn cancels(second: Matrix, first: Matrix, count: BitCount) -> Bool {
  every i in 0..count { image(second, first[i]) == 0 }
}

spec fn is_update(
  updated: Matrix,
  columns: Matrix,
  selectors: Matrix,
  bit: Bit,
  value: u64,
) -> Bool {
  every i in 0..64 { updated[i] == columns[i] ^ if_set(selectors[i], bit, value) }
}
