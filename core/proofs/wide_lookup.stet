// Four bits at a time comes to the same as one at a time.
part of wide_lookup

// The sum of the group's first few columns that a digit picks.
spec fn digit_sum(columns: [Vector], group: Group, digit: Digit, count: Int) -> Vector {
  require 0 <= count <= 4

  if count == 0 { return vectors.zero }
  rest = digit_sum(columns, group, digit, count - 1)
  at = 4 * group + count - 1
  if (digit >> (count - 1)) & 1 == 1 and at < columns.size { rest.xor(columns[at]) } else { rest }
}

spec fn is_lookup_for(sums: [[Vector; 16]], columns: [Vector]) -> Bool {
  columns.size <= 1024 and sums.size == (columns.size + 3) / 4 and every group in 0..sums.size {
    every digit in 0..16 { sums[group][digit] == digit_sum(columns, group, digit, 4) }
  }
}

spec fn partial_sum(sums: [[Vector; 16]], vector: Vector, groups: Int) -> Vector {
  require 0 <= groups <= sums.size <= 256

  if groups == 0 { return vectors.zero }
  partial_sum(sums, vector, groups - 1).xor(sums[groups - 1][digit_of(vector, groups - 1)])
}

proof fn partial_sum_is_image(
  sums: [[Vector; 16]],
  columns: [Vector],
  vector: Vector,
  groups: Int,
) {
  require 0 <= groups <= sums.size, is_lookup_for(sums, columns)
  claim partial_sum(sums, vector, groups)
    == partial_image(columns, vector, min(4 * groups, columns.size))

  if groups > 0 {
    partial_sum_is_image(sums, columns, vector, groups - 1)
    one_more_digit(columns, vector, groups - 1, 4)
  }
}

proof fn one_more_digit(columns: [Vector], vector: Vector, group: Group, n: Int) {
  require 0 <= n <= 4, 4 * group <= columns.size

  spec before = partial_image(columns, vector, 4 * group)
  spec after = partial_image(columns, vector, min(4 * group + n, columns.size))
  spec added = digit_sum(columns, group, digit_of(vector, group), n)
  claim after == before.xor(added)

  if n > 0 {
    one_more_digit(columns, vector, group, n - 1)
    bit_of_digit(vector, group, n - 1)
  }

  vectors.same_bits(after, before.xor(added))
}

proof fn bit_of_digit(vector: Vector, group: Group, bit: Int) {
  require 0 <= bit < 4
  claim ((digit_of(vector, group) >> bit) & 1 == 1) == vector.bit(4 * group + bit)
}
