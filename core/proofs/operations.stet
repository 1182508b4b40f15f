// A matrix is the sum of its diagonals.
part of operations

pub spec fn is_diagonal(mask: u64, columns: Matrix, distance: Distance, width: Width) -> Bool {
  distance < width and every bit in 0..64 {
    has_bit(mask, bit) == (bit < width and has_bit(columns[source(bit, distance, width)], bit))
  }
}

// How far a bit moves up to get from one position to another, counting around the end.
spec fn gap(from: Int, to: Int, width: Int) -> Int {
  if to >= from { to - from } else { to + width - from }
}

// Whether the terms give just the entries on the matrix's first few diagonals.
spec fn has_diagonals(found: [Term], columns: Matrix, width: Width, count: Int) -> Bool {
  every i in 0..width {
    every bit in 0..64 {
      has_bit(sum_of(found, unit(i), width), bit)
        == (bit < width and gap(i, bit, width) < count and has_bit(columns[i], bit))
    }
  }
}

proof fn bit_of_diagonal_term(distance: Distance, mask: u64, width: Width, i: Bit, bit: Bit) {
  require distance < width, i < width
  claim has_bit(diagonal_term(distance, mask, width).value(unit(i), width), bit)
    == (bit < width and gap(i, bit, width) == distance and has_bit(mask, bit))

  words.bit_of_low_part(mask, distance, bit)
}

proof fn one_more_diagonal(
  found: [Term],
  before: [Term],
  columns: Matrix,
  width: Width,
  distance: Distance,
  mask: u64,
) {
  require has_diagonals(before, columns, width, distance),
    is_diagonal(mask, columns, distance, width)
  require found == if mask == 0 { before } else { before + [diagonal_term(distance, mask, width)] }
  claim has_diagonals(found, columns, width, distance + 1)

  prove every i in 0..width {
    every bit in 0..64 {
      has_bit(sum_of(found, unit(i), width), bit)
        == (bit < width and gap(i, bit, width) < distance + 1 and has_bit(columns[i], bit))
    }
  } by {
    bit_of_diagonal_term(distance, mask, width, i, bit)
  }
}

proof fn all_diagonals(found: [Term], columns: Matrix, width: Width) {
  require has_diagonals(found, columns, width, width)
  claim every i in 0..width { sum_of(found, unit(i), width) == columns[i] & ones(width) } by {
    words.same_low_bits(sum_of(found, unit(i), width), columns[i], width, 64)
  }
}

proof fn sum_of_xor(list: [Term], a: u64, b: u64, width: Width) {
  require fits(a, width), fits(b, width)
  claim sum_of(list, a ^ b, width) == sum_of(list, a, width) ^ sum_of(list, b, width)
  claim sum_of(list, 0, width) == 0

  if list.last() is some(last) {
    rest = list[..list.size - 1]
    sum_of_xor(rest, a, b, width)
    terms.value_of_xor(last, a, b, width)
    terms.value_fits(last, 0, width)
    words.regroup(
      sum_of(rest, a, width),
      sum_of(rest, b, width),
      last.value(a, width),
      last.value(b, width),
    )
  }
}

// Terms that agree with a matrix on single bits agree with it on a word's n lowest bits.
pub proof fn sum_is_image(list: [Term], columns: Matrix, width: Width, word: u64, n: Int) {
  require 0 <= n <= 64, fits(word, width), is_within(columns, width)
  require every i in 0..width { sum_of(list, unit(i), width) == columns[i] & ones(width) }
  claim sum_of(list, word & ones(n), width) == partial_image(columns, word, n)

  sum_of_xor(list, 0, 0, width)
  if n > 0 {
    sum_is_image(list, columns, width, word, n - 1)
    words.one_more_bit(word, width, n - 1)
    words.masking_keeps(columns[n - 1], width)
    sum_of_xor(list, word & ones(n - 1), if_set(word, n - 1, unit(n - 1)), width)
  }
}
