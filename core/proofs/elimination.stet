// `covers` speaks of columns. These lemmas say what it means for words, and that each step of the
// elimination keeps it.
part of elimination

// An output is what `undo` reaches, plus what it misses.
pub proof fn output_splits(r: Reduction, columns: Matrix, width: Width, done: BitCount, word: u64) {
  require r.covers(columns, width, done), fits(word, width)
  claim image(columns, image(r.undo, word)) ^ image(r.missed, word) == word
  claim fits(image(r.undo, word), done)
  claim image(r.choice, image(r.undo, word)) == 0

  reached = matrix.composed(columns, r.undo)
  matrix.image_by_product(reached, columns, r.undo, word, 64)
  adds_to_identity(reached, r.missed, width, word)
  matrix.image_fits(r.undo, word, done)
  cancels_word(r.choice, r.undo, 64, word)
}

// An input is what `undo` recovers from its output, plus a part of the kernel.
pub proof fn input_splits(r: Reduction, columns: Matrix, width: Width, word: u64) {
  require r.covers(columns, width, width), fits(word, width)
  claim image(r.undo, image(columns, word)) ^ image(r.kernel, image(r.choice, word)) == word
  claim image(r.missed, image(columns, word)) == 0
  claim fits(image(r.choice, word), r.nullity)

  recovered = matrix.composed(r.undo, columns)
  lost = matrix.composed(r.kernel, r.choice)
  matrix.image_by_product(recovered, r.undo, columns, word, 64)
  matrix.image_by_product(lost, r.kernel, r.choice, word, 64)
  adds_to_identity(recovered, lost, width, word)
  cancels_word(r.missed, columns, width, word)
  matrix.image_fits(r.choice, word, r.nullity)
}

pub proof fn kernel_gives_zero(r: Reduction, columns: Matrix, width: Width, choice: u64) {
  require r.covers(columns, width, width)
  claim fits(image(r.kernel, choice), width) and image(columns, image(r.kernel, choice)) == 0

  matrix.image_fits(r.kernel, choice, width)
  cancels_word(columns, r.kernel, 64, choice)
}

proof fn adds_to_identity(a: Matrix, b: Matrix, width: BitCount, word: u64) {
  require fits(word, width), every i in 0..width { a[i] ^ b[i] == unit(i) }
  claim image(a, word) ^ image(b, word) == word

  total = matrix.sum(a, b)
  matrix.image_by_sum(total, a, b, word, 64)
  matrix.image_by_identity(total, width, word, 64)
}

proof fn cancels_word(second: Matrix, first: Matrix, width: BitCount, word: u64) {
  require cancels(second, first, width), fits(word, width)
  claim image(second, image(first, word)) == 0

  product = matrix.composed(second, first)
  matrix.image_by_product(product, second, first, word, 64)
  matrix.images_agree(product, matrix.zero, width, word, 64)
}

proof fn covers_at_first(r: Reduction, columns: Matrix, width: Width) {
  require is_within(columns, width), r.nullity == 0
  require every i in 0..64 { r.undo[i] == 0 and r.kernel[i] == 0 and r.choice[i] == 0 }
  require every i in 0..64 {
    r.missed[i] == if i < width { unit(i) } else { 0 }
  }

  claim r.covers(columns, width, 0)
}

// What's known of the input that a step tries.
proof fn next_input(r: Reduction, columns: Matrix, width: Width, bit: Bit, input: u64) {
  require r.covers(columns, width, bit), bit < width
  require input == unit(bit) ^ image(r.undo, columns[bit])
  claim fits(input, bit + 1) and fits(input, width)
  claim image(columns, input) == image(r.missed, columns[bit])
  claim image(r.choice, input) == 0
  claim image(r.undo, columns[bit]) ^ input == unit(bit)

  earlier = image(r.undo, columns[bit])
  output_splits(r, columns, width, bit, columns[bit])
  matrix.image_of_xor(columns, unit(bit), earlier, 64)
  matrix.image_of_xor(r.choice, unit(bit), earlier, 64)
  matrix.image_of_unit(r.choice, bit, 64)
  words.cancel(image(columns, earlier), image(r.missed, columns[bit]))
  words.xor_fits(unit(bit), earlier, bit + 1)
}

proof fn all_fit_wider(columns: Matrix, width: BitCount, wider: BitCount) {
  require all_fit(columns, width), width <= wider
  claim all_fit(columns, wider)
}

proof fn covers_after_loss(
  r: Reduction,
  before: Reduction,
  columns: Matrix,
  width: Width,
  bit: Bit,
  input: u64,
) {
  spec slot = before.nullity

  require before.covers(columns, width, bit), bit < width
  require input == unit(bit) ^ image(before.undo, columns[bit])
  require image(before.missed, columns[bit]) == 0
  require r.undo == before.undo, r.missed == before.missed, r.nullity == slot + 1
  require every i in 0..64 {
    r.kernel[i] == if i == slot { input } else { before.kernel[i] }
  }

  require every i in 0..64 {
    r.choice[i] == if i == bit { unit(slot) } else { before.choice[i] }
  }

  claim r.covers(columns, width, bit + 1)

  earlier = image(r.undo, columns[bit])
  next_input(before, columns, width, bit, input)
  output_splits(before, columns, width, bit, columns[bit])
  all_fit_wider(r.undo, bit, bit + 1)
  words.unit_fits(slot, slot + 1)
  prove every i in 0..bit + 1 {
    image(r.undo, columns[i]) ^ image(r.kernel, r.choice[i]) == unit(i)
  } by {
    matrix.images_agree(r.kernel, before.kernel, slot, before.choice[i], 64)
    matrix.image_of_unit(r.kernel, slot, 64)
  }

  prove image(r.choice, input) == unit(slot) by {
    matrix.image_of_xor(r.choice, unit(bit), earlier, 64)
    matrix.images_agree(r.choice, before.choice, bit, earlier, 64)
  }

  prove every i in 0..slot + 1 { image(r.choice, r.kernel[i]) == unit(i) } by {
    matrix.images_agree(r.choice, before.choice, bit, before.kernel[i], 64)
  }

  prove every i in 0..64 { image(r.choice, r.undo[i]) == 0 } by {
    matrix.images_agree(r.choice, before.choice, bit, r.undo[i], 64)
  }
}

proof fn covers_after_pivot(
  r: Reduction,
  before: Reduction,
  columns: Matrix,
  width: Width,
  bit: Bit,
  input: u64,
  output: u64,
  pivot: Bit,
) {
  require before.covers(columns, width, bit), bit < width
  require input == unit(bit) ^ image(before.undo, columns[bit])
  require output == image(before.missed, columns[bit]), has_bit(output, pivot)
  require identical(r.kernel, before.kernel),
    identical(r.choice, before.choice),
    r.nullity == before.nullity
  require is_update(r.undo, before.undo, before.missed, pivot, input)
  require is_update(r.missed, before.missed, before.missed, pivot, output)
  claim r.covers(columns, width, bit + 1)

  next_input(before, columns, width, bit, input)
  matrix.image_fits(before.missed, columns[bit], width)
  update_fits(r.undo, before.undo, before.missed, pivot, input, bit + 1)
  update_is_within(r.undo, before.undo, before.missed, pivot, input, width)
  update_is_within(r.missed, before.missed, before.missed, pivot, output, width)
  matrix.image_of_zero(r.kernel, 64)
  prove every i in 0..width { image(columns, r.undo[i]) ^ r.missed[i] == unit(i) } by {
    image_of_update(columns, before.undo[i], before.missed[i], pivot, input)
    words.cancel_in_both(
      image(columns, before.undo[i]),
      before.missed[i],
      if_set(before.missed[i], pivot, output),
    )
  }

  // The earlier columns had nothing missed, so the update leaves them alone.
  prove every i in 0..bit { image(r.undo, columns[i]) == image(before.undo, columns[i]) } by {
    effect_of_update(r.undo, before.undo, before.missed, pivot, input, columns[i])
  }

  prove every i in 0..bit { image(r.missed, columns[i]) == 0 } by {
    effect_of_update(r.missed, before.missed, before.missed, pivot, output, columns[i])
  }

  effect_of_update(r.undo, before.undo, before.missed, pivot, input, columns[bit])
  effect_of_update(r.missed, before.missed, before.missed, pivot, output, columns[bit])
  words.xor_self(image(before.missed, columns[bit]), output)
  words.xor_zero(image(r.kernel, r.choice[bit]), image(r.undo, columns[bit]))

  prove every i in 0..64 { image(r.choice, r.undo[i]) == 0 } by {
    image_of_update(r.choice, before.undo[i], before.missed[i], pivot, input)
  }
}

proof fn update_fits(
  updated: Matrix,
  columns: Matrix,
  selectors: Matrix,
  bit: Bit,
  value: u64,
  width: BitCount,
) {
  require is_update(updated, columns, selectors, bit, value),
    all_fit(columns, width),
    fits(value, width)
  claim all_fit(updated, width)
}

proof fn update_is_within(
  updated: Matrix,
  columns: Matrix,
  selectors: Matrix,
  bit: Bit,
  value: u64,
  width: Width,
) {
  require is_update(updated, columns, selectors, bit, value), fits(value, width)
  require is_within(columns, width), is_within(selectors, width)
  claim is_within(updated, width)

  update_fits(updated, columns, selectors, bit, value, width)
}

proof fn image_of_update(columns: Matrix, word: u64, selector: u64, bit: Bit, value: u64) {
  claim image(columns, word ^ if_set(selector, bit, value))
    == image(columns, word) ^ if_set(selector, bit, image(columns, value))

  matrix.image_of_xor(columns, word, value, 64)
}

proof fn effect_of_update(
  updated: Matrix,
  columns: Matrix,
  selectors: Matrix,
  bit: Bit,
  value: u64,
  word: u64,
) {
  require is_update(updated, columns, selectors, bit, value)
  claim if image(selectors, word) == 0 { image(updated, word) == image(columns, word) }
  claim if has_bit(image(selectors, word), bit) {
    image(updated, word) == image(columns, word) ^ value
  }

  image_by_update(updated, columns, selectors, bit, value, word, 64)
  words.if_set_picks(image(selectors, word), bit, value)
}

proof fn image_by_update(
  updated: Matrix,
  columns: Matrix,
  selectors: Matrix,
  bit: Bit,
  value: u64,
  word: u64,
  n: Int,
) {
  require 0 <= n <= 64, is_update(updated, columns, selectors, bit, value)
  claim partial_image(updated, word, n)
    == partial_image(columns, word, n) ^ if_set(partial_image(selectors, word, n), bit, value)

  if n > 0 {
    so_far = partial_image(selectors, word, n - 1)
    image_by_update(updated, columns, selectors, bit, value, word, n - 1)
    words.if_set_of_xor(so_far, selectors[n - 1], bit, value)
    words.regroup(
      partial_image(columns, word, n - 1),
      if_set(so_far, bit, value),
      columns[n - 1],
      if_set(selectors[n - 1], bit, value),
    )
  }
}

// Each pivot is a new bit, which nothing misses from then on.
proof fn one_more_pivot(
  missed: Matrix,
  before: Matrix,
  width: Width,
  word: u64,
  pivots: u64,
  pivot: Bit,
) {
  spec output = image(before, word)

  require is_update(missed, before, before, pivot, output), has_bit(output, pivot)
  require is_within(before, width),
    fits(pivots, width),
    every i in 0..64 { before[i] & pivots == 0 }

  claim (pivots | unit(pivot)).count_ones() == pivots.count_ones() + 1
  claim fits(pivots | unit(pivot), width)
  claim every i in 0..64 { missed[i] & (pivots | unit(pivot)) == 0 } by {
    pivot_is_cleared(before[i], output, pivots, pivot)
  }

  matrix.image_avoids(before, word, pivots, 64)
  matrix.image_fits(before, word, width)
  pivot_is_new(output, pivots, pivot, width)
}

proof fn pivot_is_new(output: u64, pivots: u64, pivot: Bit, width: Width) {
  require has_bit(output, pivot), output & pivots == 0, fits(output, width), fits(pivots, width)
  claim (pivots | unit(pivot)).count_ones() == pivots.count_ones() + 1 by bits
  claim fits(pivots | unit(pivot), width) by bits
}

proof fn pivot_is_cleared(column: u64, output: u64, pivots: u64, pivot: Bit) {
  require has_bit(output, pivot), output & pivots == 0, column & pivots == 0
  claim (column ^ if_set(column, pivot, output)) & (pivots | unit(pivot)) == 0 by bits
}

proof fn nothing_is_missed(missed: Matrix, pivots: u64, width: Width) {
  require is_within(missed, width), fits(pivots, width), pivots.count_ones() == width
  require every i in 0..64 { missed[i] & pivots == 0 }
  claim every i in 0..64 { missed[i] == 0 } by { words.no_bit_is_left(missed[i], pivots, width) }
}

pub proof fn kernel_starts_with_a_collision(r: Reduction, columns: Matrix, width: Width) {
  require r.covers(columns, width, width), r.nullity > 0
  claim r.kernel[0] != 0 and fits(r.kernel[0], width)
  claim image(columns, r.kernel[0]) == image(columns, 0)

  matrix.image_of_zero(r.choice, 64)
}

pub proof fn undo_is_exact(r: Reduction, columns: Matrix, width: Width, word: u64) {
  require r.covers(columns, width, width), fits(word, width)
  require r.nullity == 0, every i in 0..64 { r.missed[i] == 0 }
  claim image(columns, image(r.undo, word)) == word
  claim image(r.undo, image(columns, word)) == word

  output_splits(r, columns, width, width, word)
  matrix.image_by_zero(r.missed, word)
  input_splits(r, columns, width, word)
  matrix.image_of_zero(r.kernel, 64)
  words.xor_zero(image(r.kernel, image(r.choice, word)), image(r.undo, image(columns, word)))
}
