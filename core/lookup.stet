// Multiplies matrices four bits at a time (the "method of four Russians"), which takes less than
// half as long as calling `matrix.times` for each column.
import ./matrix { Matrix, image, partial_image }
import ./words { if_set }

part proofs/lookup

// sums[group][digit] is the image of the word whose only hexadecimal digit is that one.
type Lookup { sums: [[u64; 16]; 16] }

inline fn Lookup.new(columns: Matrix) -> Lookup {
  claim result.is_for(columns)

  var sums = [[u64(0); 16]; 16]
  for group in 0..16 {
    invariant every done in 0..group {
      every digit in 0..16 { sums[done][digit] == digit_image(columns, done, u64(digit)) }
    }

    for digit in 0..16 { sums[group][digit] = digit_image(columns, group, u64(digit)) }
  }

  Lookup { sums }
}

inline fn Lookup.times(self, word: u64) -> u64 {
  claim every columns: Matrix {
    if @is_for(columns) { result == image(columns, word) }
  } by {
    if @is_for(columns) { partial_sum_is_image(self, columns, word, 16) }
  }

  var total: u64 = 0
  for group in 0..16 {
    invariant total == @partial_sum(word, group)

    total ^= @sums[group][digit_of(word, group)]
  }

  total
}

// The matrix that does what `first` does, and then what `second` does.
pub fn product(second: Matrix, first: Matrix) -> Matrix {
  claim every i in 0..64 { result[i] == image(second, first[i]) }

  lookup = Lookup.new(second)
  var columns = matrix.zero
  for i in 0..64 { columns[i] = lookup.times(first[i]) }
  columns
}

type Group = Int where 0 <= it < 16

inline fn digit_of(word: u64, group: Group) -> u64 { (word >> (4 * group)) & 15 }

inline fn digit_image(columns: Matrix, group: Group, digit: u64) -> u64 {
  if_set(digit, 0, columns[4 * group])
    ^ if_set(digit, 1, columns[4 * group + 1])
    ^ if_set(digit, 2, columns[4 * group + 2])
    ^ if_set(digit, 3, columns[4 * group + 3])
}

spec fn Lookup.is_for(self, columns: Matrix) -> Bool {
  every group in 0..16 {
    every digit in 0..16 {
      @sums[group][digit] == digit_image(columns, group, u64(digit))
    }
  }
}

spec fn Lookup.partial_sum(self, word: u64, groups: Int) -> u64 {
  require 0 <= groups <= 16

  if groups == 0 { return 0 }
  @partial_sum(word, groups - 1) ^ @sums[groups - 1][digit_of(word, groups - 1)]
}
