// Multiplies matrices for states four bits at a time, as lookup.stet does those for words.
import ./vectors { Vector }
import ./wide_matrix { image, partial_image }

part proofs/wide_lookup

// The position of a hexadecimal digit in a vector.
type Group = Int where 0 <= it < 256

type Digit = Int where 0 <= it < 16

// The matrix that does what `first` does, and then what `second` does.
pub fn product(second: [Vector], first: [Vector]) -> List<Vector> {
  require second.size <= 1024
  claim result.size == first.size
  claim every i, column in result { column == image(second, first[i]) }

  sums = List.filled_by((second.size + 3) / 4, group => digit_images(second, group))
  prove every column in first {
    partial_sum(sums, column, sums.size) == image(second, column)
  } by {
    partial_sum_is_image(sums, second, column, sums.size)
  }

  first.map(column => times(sums, column))
}

// sums[group][digit] is the image of the vector whose only digit is that one.
simd fn times(sums: [[Vector; 16]], vector: Vector) -> Vector {
  require sums.size <= 256
  claim result == partial_sum(sums, vector, sums.size)

  var total = vectors.zero
  for group in 0..sums.size { total = total.xor(sums[group][digit_of(vector, group)]) }

  total
}

fn digit_images(columns: [Vector], group: Group) -> [Vector; 16] {
  claim every digit in 0..16 { result[digit] == digit_sum(columns, group, digit, 4) }

  var images = [vectors.zero; 16]
  for digit in 0..16 { images[digit] = digit_image(columns, group, digit) }
  images
}

inline fn digit_of(vector: Vector, group: Group) -> Digit {
  Int((vector.limbs[group / 16] >> (4 * (group % 16))) & 15)
}

// The image of the vector whose only digit is that one. The last group may have fewer than 4 bits.
inline fn digit_image(columns: [Vector], group: Group, digit: Digit) -> Vector {
  claim result == digit_sum(columns, group, digit, 4)

  var total = vectors.zero
  for bit in 0..4 {
    if (digit >> bit) & 1 == 1 and 4 * group + bit < columns.size {
      total = total.xor(columns[4 * group + bit])
    }
  }

  total
}
