// The laws of matrices for states. Each is about the first n columns, and is proved by induction on
// n. For the law about whole matrices, pass the number of columns.
part of wide_matrix

pub proof fn image_of_zero(columns: [Vector], vector: Vector, n: Int) {
  require 0 <= n <= columns.size <= 1024, every i in 0..n { not vector.bit(i) }
  claim partial_image(columns, vector, n) == vectors.zero

  if n > 0 { image_of_zero(columns, vector, n - 1) }
}

pub proof fn image_of_unit(columns: [Vector], bit: Position, n: Int) {
  require 0 <= n <= columns.size <= 1024
  claim partial_image(columns, unit(bit), n) == if bit < n { columns[bit] } else { vectors.zero }

  if n > 0 {
    image_of_unit(columns, bit, n - 1)
    same_bits(vectors.zero.xor(columns[n - 1]), columns[n - 1])
  }
}

// An image has no bit that all the columns lack.
pub proof fn image_lacks(columns: [Vector], vector: Vector, bit: Position, n: Int) {
  require 0 <= n <= columns.size <= 1024, every i in 0..n { not columns[i].bit(bit) }
  claim not partial_image(columns, vector, n).bit(bit)

  if n > 0 { image_lacks(columns, vector, bit, n - 1) }
}

pub proof fn image_fits(columns: [Vector], vector: Vector, length: Length) {
  require columns.size <= 1024, every column in columns { column.fits(length) }
  claim image(columns, vector).fits(length)

  prove every bit in length..1024 { not image(columns, vector).bit(bit) } by {
    image_lacks(columns, vector, bit, columns.size)
  }
}

pub proof fn image_by_identity(columns: [Vector], vector: Vector, n: Int) {
  require 0 <= n <= columns.size <= 1024, every i in 0..n { columns[i] == unit(i) }
  claim every i in 0..1024 {
    partial_image(columns, vector, n).bit(i) == (i < n and vector.bit(i))
  }

  if n > 0 { image_by_identity(columns, vector, n - 1) }
}

pub proof fn image_by_sum(total: [Vector], a: [Vector], b: [Vector], vector: Vector, n: Int) {
  require 0 <= n <= total.size <= 1024, a.size == total.size, b.size == total.size
  require every i in 0..n { total[i] == a[i].xor(b[i]) }

  spec sum = partial_image(a, vector, n).xor(partial_image(b, vector, n))
  claim partial_image(total, vector, n) == sum

  if n > 0 { image_by_sum(total, a, b, vector, n - 1) }
  same_bits(partial_image(total, vector, n), sum)
}

pub proof fn image_of_xor(columns: [Vector], a: Vector, b: Vector, n: Int) {
  require 0 <= n <= columns.size <= 1024

  spec sum = partial_image(columns, a, n).xor(partial_image(columns, b, n))
  claim partial_image(columns, a.xor(b), n) == sum

  if n > 0 { image_of_xor(columns, a, b, n - 1) }
  same_bits(partial_image(columns, a.xor(b), n), sum)
}

pub proof fn image_by_product(
  product: [Vector],
  second: [Vector],
  first: [Vector],
  vector: Vector,
  n: Int,
) {
  require 0 <= n <= first.size <= 1024, product.size == first.size, second.size <= 1024
  require every i in 0..n { product[i] == image(second, first[i]) }
  claim partial_image(product, vector, n) == image(second, partial_image(first, vector, n))

  if n == 0 {
    image_of_zero(second, vectors.zero, second.size)
  } else {
    image_by_product(product, second, first, vector, n - 1)
    image_of_xor(second, partial_image(first, vector, n - 1), first[n - 1], second.size)
  }
}

// An image by an echelon basis shows its choice at the columns' top bits.
pub proof fn image_at_top(columns: [Vector], tops: [Position], choice: Vector, at: Int, n: Int) {
  require 0 <= n <= columns.size, is_echelon(columns, tops, 1024), 0 <= at < tops.size
  claim partial_image(columns, choice, n).bit(tops[at]) == (at < n and choice.bit(at))

  if n > 0 { image_at_top(columns, tops, choice, at, n - 1) }
}

// Choices that agree after one column give images that agree above its top bit.
pub proof fn images_agree_above(
  columns: [Vector],
  tops: [Position],
  a: Vector,
  b: Vector,
  at: Int,
  n: Int,
) {
  require 0 <= n <= columns.size, is_echelon(columns, tops, 1024), 0 <= at < tops.size
  require every i in at + 1..n { a.bit(i) == b.bit(i) }
  claim every i in tops[at] + 1..1024 {
    partial_image(columns, a, n).bit(i) == partial_image(columns, b, n).bit(i)
  }

  if n > 0 { images_agree_above(columns, tops, a, b, at, n - 1) }
}

// A matrix that turns each of another's columns into zero does so to each of its images.
pub proof fn image_is_canceled(second: [Vector], first: [Vector], vector: Vector, n: Int) {
  require 0 <= n <= first.size <= 1024, second.size <= 1024
  require every column in first { image(second, column) == vectors.zero }
  claim image(second, partial_image(first, vector, n)) == vectors.zero

  if n == 0 {
    image_of_zero(second, vectors.zero, second.size)
  } else {
    image_is_canceled(second, first, vector, n - 1)
    image_of_xor(second, partial_image(first, vector, n - 1), first[n - 1], second.size)
    same_bits(vectors.zero.xor(vectors.zero), vectors.zero)
  }
}
