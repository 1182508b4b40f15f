// What `covers` means for whole vectors, and that each step of the elimination keeps it.
part of wide_elimination

// The smallest input for an output has none of the lost bits.
pub proof fn undo_lacks_lost_bits(r: Reduction, columns: [Vector], done: Int, output: Vector) {
  require r.covers(columns, done)
  claim image(r.undo, output).fits(done) and image(r.undo, output).lacks(r.lost)

  wide_matrix.image_fits(r.undo, output, done)
  prove every bit in r.lost { not image(r.undo, output).bit(bit) } by {
    wide_matrix.image_lacks(r.undo, output, bit, columns.size)
  }
}

// No input's output is missed, and an input with none of the lost bits is recovered from it.
pub proof fn input_is_recovered(r: Reduction, columns: [Vector], input: Vector, n: Int) {
  require 0 <= n <= columns.size, r.covers(columns, columns.size)

  spec output = wide_matrix.partial_image(columns, input, n)
  claim image(r.missed, output) == vectors.zero
  claim if input.lacks(r.lost) {
    every i in 0..1024 { image(r.undo, output).bit(i) == (i < n and input.bit(i)) }
  }

  if n == 0 {
    wide_matrix.image_of_zero(r.undo, output, columns.size)
  } else {
    before = wide_matrix.partial_image(columns, input, n - 1)
    input_is_recovered(r, columns, input, n - 1)
    wide_matrix.image_of_xor(r.undo, before, columns[n - 1], columns.size)
    wide_matrix.image_of_xor(r.missed, before, columns[n - 1], columns.size)
    same_bits(image(r.missed, output), vectors.zero)
  }
}

pub proof fn output_is_reached(r: Reduction, columns: [Vector], output: Vector) {
  require r.covers(columns, columns.size), output.fits(columns.size)
  require image(r.missed, output) == vectors.zero
  claim image(columns, image(r.undo, output)) == output

  same_bits(image(columns, image(r.undo, output)), output)
}

pub proof fn undo_is_exact(r: Reduction, columns: [Vector], vector: Vector) {
  require r.covers(columns, columns.size), r.lost.is_empty(), r.misses_nothing()
  require vector.fits(columns.size)
  claim image(columns, image(r.undo, vector)) == vector
  claim image(r.undo, image(columns, vector)) == vector

  wide_matrix.image_fits(r.missed, vector, 0)
  same_bits(image(r.missed, vector), vectors.zero)
  output_is_reached(r, columns, vector)
  input_is_recovered(r, columns, vector, columns.size)
  same_bits(image(r.undo, image(columns, vector)), vector)
}

proof fn covers_at_first(r: Reduction, columns: [Vector]) {
  require is_square(columns, columns.size), r.kernel.is_empty(), r.lost.is_empty()
  require r.undo.size == columns.size, every column in r.undo { column == vectors.zero }
  require r.missed.size == columns.size, every i, column in r.missed { column == vectors.unit(i) }
  claim r.covers(columns, 0)

  prove every output: Vector { r.splits(columns, output) } by {
    wide_matrix.image_fits(r.undo, output, 0)
    wide_matrix.image_of_zero(columns, image(r.undo, output), columns.size)
    wide_matrix.image_by_identity(r.missed, output, columns.size)
  }
}

// What's known of the input that a step tries.
proof fn next_input(r: Reduction, columns: [Vector], bit: Position, input: Vector) {
  require r.covers(columns, bit), bit < columns.size
  require input == vectors.unit(bit).xor(image(r.undo, columns[bit]))
  claim input.bit(bit) and input.fits(bit + 1) and input.lacks(r.lost)
  claim image(columns, input) == image(r.missed, columns[bit])

  undo_lacks_lost_bits(r, columns, bit, columns[bit])
  wide_matrix.image_of_xor(columns, vectors.unit(bit), image(r.undo, columns[bit]), columns.size)
  wide_matrix.image_of_unit(columns, bit, columns.size)
  same_bits(image(columns, input), image(r.missed, columns[bit]))
}

proof fn covers_after_loss(
  r: Reduction,
  before: Reduction,
  columns: [Vector],
  bit: Position,
  input: Vector,
) {
  require before.covers(columns, bit), bit < columns.size
  require input == vectors.unit(bit).xor(image(before.undo, columns[bit]))
  require image(before.missed, columns[bit]) == vectors.zero
  require identical(r.undo, before.undo), identical(r.missed, before.missed)
  require r.kernel == before.kernel + [input], r.lost == before.lost + [bit]
  claim r.covers(columns, bit + 1)

  next_input(before, columns, bit, input)
}

proof fn covers_after_pivot(
  r: Reduction,
  before: Reduction,
  columns: [Vector],
  bit: Position,
  input: Vector,
  pivot: Position,
) {
  spec output = image(before.missed, columns[bit])

  require before.covers(columns, bit), bit < columns.size, output.bit(pivot)
  require input == vectors.unit(bit).xor(image(before.undo, columns[bit]))
  require identical(r.kernel, before.kernel), identical(r.lost, before.lost)
  require is_update(r.undo, before.undo, before.missed, pivot, input)
  require is_update(r.missed, before.missed, before.missed, pivot, output)

  claim r.covers(columns, bit + 1)

  size = columns.size
  vectors.zero_has_no_bits()
  next_input(before, columns, bit, input)
  wide_matrix.image_fits(before.missed, columns[bit], size)
  prove is_square(r.missed, size)
  prove every vector: Vector { r.splits(columns, vector) } by {
    image_by_update(r.undo, before.undo, before.missed, pivot, input, vector, size)
    image_by_update(r.missed, before.missed, before.missed, pivot, output, vector, size)
    wide_matrix.image_of_xor(columns, image(before.undo, vector), input, size)
    prove before.splits(columns, vector)
  }

  // The earlier columns had nothing missed, so the update leaves them alone.
  prove every i in 0..bit + 1 { r.has_taken_in(columns, i) } by {
    image_by_update(r.undo, before.undo, before.missed, pivot, input, columns[i], size)
    image_by_update(r.missed, before.missed, before.missed, pivot, output, columns[i], size)
    if i == bit {
      same_bits(image(r.undo, columns[i]), vectors.unit(i))
      same_bits(image(r.missed, columns[i]), vectors.zero)
    }
  }
}

proof fn image_by_update(
  updated: [Vector],
  columns: [Vector],
  selectors: [Vector],
  bit: Position,
  value: Vector,
  vector: Vector,
  n: Int,
) {
  require 0 <= n <= columns.size <= 1024, is_update(updated, columns, selectors, bit, value)

  spec before = wide_matrix.partial_image(columns, vector, n)
  spec after = if wide_matrix.partial_image(selectors, vector, n).bit(bit) {
    before.xor(value)
  } else {
    before
  }

  claim wide_matrix.partial_image(updated, vector, n) == after

  if n > 0 {
    image_by_update(updated, columns, selectors, bit, value, vector, n - 1)
  }

  same_bits(wide_matrix.partial_image(updated, vector, n), after)
}

// Whether no column has any of the bits that are marked.
spec fn all_lack(columns: [Vector], is_marked: [Bool]) -> Bool {
  every bit in 0..is_marked.size {
    if is_marked[bit] {
      every column in columns { not column.bit(bit) }
    }
  }
}

// Each pivot is a new bit, which nothing misses from then on.
proof fn one_more_pivot(
  missed: [Vector],
  before: [Vector],
  vector: Vector,
  is_pivot: [Bool],
  pivot: Position,
) {
  spec output = image(before, vector)

  require is_square(before, is_pivot.size), all_lack(before, is_pivot), output.bit(pivot)
  require is_update(missed, before, before, pivot, output)

  claim pivot < is_pivot.size
    and not is_pivot[pivot]
    and all_lack(missed, is_pivot.with_item_at(pivot, true))

  wide_matrix.image_fits(before, vector, before.size)
  prove every bit in 0..is_pivot.size {
    if is_pivot[bit] { not output.bit(bit) }
  } by {
    if is_pivot[bit] { wide_matrix.image_lacks(before, vector, bit, before.size) }
  }
}
