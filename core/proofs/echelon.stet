// Of two words, the larger is the one with the highest bit in which they differ.
part of echelon

// A larger choice of columns gives a larger word.
pub proof fn images_rise(columns: Matrix, count: BitCount, start: u64, low: u64, high: u64) {
  require is_echelon(columns, count), all_raise(columns, count, start)
  require low < high, fits(high, count)
  claim start ^ image(columns, low) < start ^ image(columns, high)

  partial_images_rise(columns, count, start, low, high)
  matrix.image_of_narrow_word(columns, low, count, 64)
}

proof fn partial_images_rise(columns: Matrix, n: BitCount, start: u64, low: u64, high: u64) {
  require is_echelon(columns, n), all_raise(columns, n, start), low & ones(n) < high & ones(n)
  claim start ^ partial_image(columns, low, n) < start ^ partial_image(columns, high, n)

  if n > 0 {
    top = columns[n - 1]
    compare_top_bits(low, high, n - 1)
    if has_bit(low, n - 1) != has_bit(high, n - 1) {
      // Only the higher choice has the top column, and the others can't reach its top bit.
      image_is_below(columns, low, top, start, n - 1)
      image_is_below(columns, high, top, start, n - 1)
    } else if has_bit(low, n - 1) {
      partial_images_rise(columns, n - 1, start ^ top, low, high)
    } else {
      partial_images_rise(columns, n - 1, start, low, high)
    }
  }
}

proof fn compare_top_bits(low: u64, high: u64, bit: Bit) {
  require low & ones(bit + 1) < high & ones(bit + 1)
  claim if has_bit(low, bit) == has_bit(high, bit) {
    low & ones(bit) < high & ones(bit)
  } else {
    has_bit(high, bit)
  } by bits
}

proof fn image_is_below(columns: Matrix, word: u64, top: u64, start: u64, n: BitCount) {
  require raises(top, start), every i in 0..n { is_below(columns[i], top) }
  claim is_below(partial_image(columns, word, n), top)

  if n > 0 {
    image_is_below(columns, word, top, start, n - 1)
    xor_is_below(partial_image(columns, word, n - 1), columns[n - 1], top)
  }
}

proof fn xor_is_below(a: u64, b: u64, top: u64) {
  require is_below(a, top), is_below(b, top)
  claim is_below(a ^ b, top) by bits
}

pub proof fn all_raise_xor(columns: Matrix, count: BitCount, a: u64, b: u64) {
  require all_raise(columns, count, a), all_raise(columns, count, b)
  claim all_raise(columns, count, a ^ b)
}

pub proof fn all_raise_image(columns: Matrix, count: BitCount, other: Matrix, word: u64, n: Int) {
  require 0 <= n <= 64, every i in 0..64 { all_raise(columns, count, other[i]) }
  claim all_raise(columns, count, partial_image(other, word, n))

  if n == 0 {
    all_raise_xor(columns, count, other[0], other[0])
  } else {
    all_raise_image(columns, count, other, word, n - 1)
  }
}

// How a word with a new top bit compares with one that has only lower bits.
pub proof fn new_top_bit(bit: Bit, rest: u64, lower: u64) {
  require fits(rest, bit), fits(lower, bit)
  claim is_below(lower, unit(bit) ^ rest) by bits
  claim if raises(lower, rest) { raises(lower, unit(bit) ^ rest) } by bits
}
