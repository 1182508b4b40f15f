// Each step of the elimination keeps the inputs in order. A lost bit is the top bit of its column
// of the kernel, and nothing else ever uses it.
part of elimination

proof fn input_lacks_lost_bits(r: Reduction, columns: Matrix, width: Width, bit: Bit, input: u64) {
  require r.covers(columns, width, bit), r.is_ordered(), bit < width
  require input == unit(bit) ^ image(r.undo, columns[bit])
  claim all_raise(r.kernel, r.nullity, input)
  claim every i in 0..64 { echelon.is_below(r.kernel[i], input) } by {
    echelon.new_top_bit(bit, image(r.undo, columns[bit]), r.kernel[i])
  }

  claim every i in 0..64 { echelon.is_below(r.undo[i], input) } by {
    echelon.new_top_bit(bit, image(r.undo, columns[bit]), r.undo[i])
  }

  matrix.image_fits(r.undo, columns[bit], bit)
  echelon.all_raise_image(r.kernel, r.nullity, r.undo, columns[bit], 64)
  prove every i in 0..r.nullity { echelon.raises(r.kernel[i], input) } by {
    echelon.new_top_bit(bit, image(r.undo, columns[bit]), r.kernel[i])
  }
}

proof fn ordered_after_loss(
  r: Reduction,
  before: Reduction,
  columns: Matrix,
  width: Width,
  bit: Bit,
  input: u64,
) {
  require before.covers(columns, width, bit), before.is_ordered(), bit < width
  require input == unit(bit) ^ image(before.undo, columns[bit])
  require r.undo == before.undo, r.nullity == before.nullity + 1
  require every i in 0..64 {
    r.kernel[i] == if i == before.nullity { input } else { before.kernel[i] }
  }

  claim r.is_ordered()

  input_lacks_lost_bits(before, columns, width, bit, input)
}

proof fn ordered_after_pivot(
  r: Reduction,
  before: Reduction,
  columns: Matrix,
  width: Width,
  bit: Bit,
  input: u64,
  pivot: Bit,
) {
  require before.covers(columns, width, bit), before.is_ordered(), bit < width
  require input == unit(bit) ^ image(before.undo, columns[bit])
  require identical(r.kernel, before.kernel), r.nullity == before.nullity
  require is_update(r.undo, before.undo, before.missed, pivot, input)
  claim r.is_ordered()

  input_lacks_lost_bits(before, columns, width, bit, input)
  prove every i in 0..64 { all_raise(r.kernel, r.nullity, r.undo[i]) } by {
    echelon.all_raise_xor(r.kernel, r.nullity, before.undo[i], input)
  }
}
