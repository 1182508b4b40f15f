// Facts about the bits of vectors.
part of vectors

// Any law of exclusive-or follows from this, since it holds for each bit.
pub proof fn same_bits(a: Vector, b: Vector) {
  require every i in 0..1024 { a.bit(i) == b.bit(i) }
  claim a == b

  prove every limb in 0..16 { a.limbs[limb] == b.limbs[limb] } by {
    prove every bit in 0..64 { has_bit(a.limbs[limb], bit) == has_bit(b.limbs[limb], bit) }

    words.same_bits(a.limbs[limb], b.limbs[limb])
  }
}

pub proof fn zero_has_no_bits() {
  claim every i in 0..1024 { not zero.bit(i) }
}

// A run of a vector's bits adds the word that they make, at their place.
pub proof fn value_of_run(vector: Vector, start: Int, word: u64, width: words.BitCount) {
  require 0 <= start, every i in 0..width { has_bit(word, i) == vector.bit(start + i) }
  claim vector.low_value(start + width)
    == vector.low_value(start) + big.power(2, start) * (word & words.ones(width))

  if width > 0 {
    value_of_run(vector, start, word, width - 1)
    one_more_place(word, width - 1)
    big.exponents_add(2, start, width - 1)
    big.power_of_two_is_shift(width - 1)
  }
}

proof fn one_more_place(word: u64, bit: words.Bit) {
  claim (word & words.ones(bit + 1))
    == (word & words.ones(bit)) + (if has_bit(word, bit) { 1 << bit } else { 0 }) by bits
}

// A vector fits a length just if it's below that power of two.
pub proof fn fits_by_value(vector: Vector, length: Length, n: Int) {
  require length <= n <= 1024
  claim (vector.low_value(n) < big.power(2, length)) == every i in length..n { not vector.bit(i) }
  claim if every i in length..n { not vector.bit(i) } {
    vector.low_value(n) == vector.low_value(length)
  }

  if n > length {
    fits_by_value(vector, length, n - 1)
    big.power_of_two_is_monotonic(length, n - 1)
  }
}

// The highest of the lowest few bits in which two vectors differ, or -1 if there's none.
pub spec fn top_difference(a: Vector, b: Vector, count: Int) -> Int {
  require 0 <= count <= 1024
  claim -1 <= result < count and (result < 0 or a.bit(result) != b.bit(result))
  claim every i in 0..count { i <= result or a.bit(i) == b.bit(i) }

  if count == 0 { return -1 }
  if a.bit(count - 1) != b.bit(count - 1) { count - 1 } else { top_difference(a, b, count - 1) }
}

// Of two vectors, the larger is the one with the highest bit in which they differ.
pub proof fn top_difference_decides(a: Vector, b: Vector, n: Int) {
  require 0 <= n <= 1024

  spec top = top_difference(a, b, n)
  claim (a.low_value(n) == b.low_value(n)) == (top < 0)
  claim (a.low_value(n) < b.low_value(n)) == (top >= 0 and b.bit(top))

  if n > 0 { top_difference_decides(a, b, n - 1) }
}

pub proof fn same_value(a: Vector, b: Vector) {
  require a.value() == b.value()
  claim a == b

  top_difference_decides(a, b, 1024)
  same_bits(a, b)
}

proof fn value_of_limbs(vector: Vector, n: Int) {
  require 0 <= n <= 16
  claim vector.low_value(64 * n) == big.limbs_value(vector.limbs[..n])

  if n > 0 {
    limb = vector.limbs[n - 1]
    value_of_limbs(vector, n - 1)
    value_of_run(vector, 64 * (n - 1), limb, 64)
    words.masking_keeps(limb, 64)
    big.prefix_value_step(vector.limbs, n - 1)
    big.limb_place_value(n - 1)
  }
}
