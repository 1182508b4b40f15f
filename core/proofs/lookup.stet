// Four bits at a time comes to the same as one at a time.
part of lookup

proof fn partial_sum_is_image(lookup: Lookup, columns: Matrix, word: u64, groups: Int) {
  require 0 <= groups <= 16, lookup.is_for(columns)
  claim lookup.partial_sum(word, groups) == partial_image(columns, word, 4 * groups)

  if groups > 0 {
    partial_sum_is_image(lookup, columns, word, groups - 1)
    one_more_digit(columns, word, groups - 1)
  }
}

proof fn one_more_digit(columns: Matrix, word: u64, group: Group) {
  claim partial_image(columns, word, 4 * group + 4)
    == partial_image(columns, word, 4 * group) ^ digit_image(columns, group, digit_of(word, group))

  at = 4 * group

  four_bits(
    partial_image(columns, word, at),
    word,
    group,
    columns[at],
    columns[at + 1],
    columns[at + 2],
    columns[at + 3],
  )
}

proof fn four_bits(sum: u64, word: u64, group: Group, a: u64, b: u64, c: u64, d: u64) {
  spec at = 4 * group
  spec digit = digit_of(word, group)
  claim sum
      ^ if_set(word, at, a)
      ^ if_set(word, at + 1, b)
      ^ if_set(word, at + 2, c)
      ^ if_set(word, at + 3, d)
    == sum
      ^ (if_set(digit, 0, a)
        ^ if_set(digit, 1, b)
        ^ if_set(digit, 2, c)
        ^ if_set(digit, 3, d)) by bits
}
