// The laws of matrices. Each is about a word's n lowest bits, and is proved by induction on n. For
// the law about whole words, pass 64.
part of matrix

pub proof fn image_of_zero(matrix: Matrix, n: Int) {
  require 0 <= n <= 64
  claim partial_image(matrix, 0, n) == 0

  if n > 0 { image_of_zero(matrix, n - 1) }
}

pub proof fn image_of_unit(matrix: Matrix, bit: Bit, n: Int) {
  require 0 <= n <= 64
  claim partial_image(matrix, unit(bit), n) == if bit < n { matrix[bit] } else { 0 }

  if n > 0 { image_of_unit(matrix, bit, n - 1) }
}

// An image has no bit that all the columns lack.
pub proof fn image_avoids(matrix: Matrix, word: u64, mask: u64, n: Int) {
  require 0 <= n <= 64, every i in 0..64 { matrix[i] & mask == 0 }
  claim partial_image(matrix, word, n) & mask == 0

  if n > 0 { image_avoids(matrix, word, mask, n - 1) }
}

pub proof fn image_by_identity(matrix: Matrix, width: words.BitCount, word: u64, n: Int) {
  require 0 <= n <= 64, fits(word, width), every i in 0..width { matrix[i] == unit(i) }
  claim partial_image(matrix, word, n) == word & ones(n)

  if n > 0 {
    image_by_identity(matrix, width, word, n - 1)
    words.one_more_bit(word, width, n - 1)
  }
}

pub proof fn image_by_sum(total: Matrix, a: Matrix, b: Matrix, word: u64, n: Int) {
  require 0 <= n <= 64, every i in 0..64 { total[i] == a[i] ^ b[i] }
  claim partial_image(total, word, n) == partial_image(a, word, n) ^ partial_image(b, word, n)

  if n > 0 {
    image_by_sum(total, a, b, word, n - 1)
    words.regroup(
      partial_image(a, word, n - 1),
      partial_image(b, word, n - 1),
      if_set(word, n - 1, a[n - 1]),
      if_set(word, n - 1, b[n - 1]),
    )
  }
}

pub proof fn image_of_xor(matrix: Matrix, a: u64, b: u64, n: Int) {
  require 0 <= n <= 64
  claim partial_image(matrix, a ^ b, n) == partial_image(matrix, a, n) ^ partial_image(matrix, b, n)

  if n > 0 {
    image_of_xor(matrix, a, b, n - 1)
    words.if_set_of_xor(a, b, n - 1, matrix[n - 1])
    words.regroup(
      partial_image(matrix, a, n - 1),
      partial_image(matrix, b, n - 1),
      if_set(a, n - 1, matrix[n - 1]),
      if_set(b, n - 1, matrix[n - 1]),
    )
  }
}

// The product, for proofs.
pub spec fn composed(second: Matrix, first: Matrix) -> Matrix {
  claim every i in 0..64 { result[i] == image(second, first[i]) }

  var columns = first
  for i in 0..64 { columns[i] = image(second, first[i]) }
  columns
}

pub proof fn image_by_product(product: Matrix, second: Matrix, first: Matrix, word: u64, n: Int) {
  require 0 <= n <= 64, every i in 0..64 { product[i] == image(second, first[i]) }
  claim partial_image(product, word, n) == image(second, partial_image(first, word, n))

  image_of_zero(second, 64)
  if n > 0 {
    image_by_product(product, second, first, word, n - 1)
    image_of_xor(second, partial_image(first, word, n - 1), if_set(word, n - 1, first[n - 1]), 64)
  }
}

pub proof fn product_is_within(product: Matrix, second: Matrix, first: Matrix, width: Width) {
  require is_within(second, width), is_within(first, width)
  require every i in 0..64 { product[i] == image(second, first[i]) }
  claim is_within(product, width)

  image_of_zero(second, 64)
  prove every i in 0..64 { fits(product[i], width) } by { image_fits(second, first[i], width) }
}

// The columns that a word doesn't pick make no difference to its image.
pub proof fn images_agree(a: Matrix, b: Matrix, width: words.BitCount, word: u64, n: Int) {
  require 0 <= n <= 64, fits(word, width), every i in 0..width { a[i] == b[i] }
  claim partial_image(a, word, n) == partial_image(b, word, n)

  if n > 0 { images_agree(a, b, width, word, n - 1) }
}

pub proof fn image_of_narrow_word(matrix: Matrix, word: u64, width: words.BitCount, n: Int) {
  require width <= n <= 64, fits(word, width)
  claim partial_image(matrix, word, n) == partial_image(matrix, word, width)

  if n > width {
    image_of_narrow_word(matrix, word, width, n - 1)
    words.one_more_bit(word, width, n - 1)
  }
}

pub proof fn image_by_zero(matrix: Matrix, word: u64) {
  require every i in 0..64 { matrix[i] == 0 }
  claim image(matrix, word) == 0
}

pub proof fn image_fits(matrix: Matrix, word: u64, width: words.BitCount) {
  require every i in 0..64 { fits(matrix[i], width) }
  claim fits(image(matrix, word), width)

  image_avoids(matrix, word, ~ones(width), 64)
}
