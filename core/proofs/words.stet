// Facts about the bits of words.
part of words

pub proof fn regroup(a: u64, b: u64, c: u64, d: u64) {
  claim (a ^ b) ^ (c ^ d) == (a ^ c) ^ (b ^ d) by bits
}

pub proof fn one_more_bit(word: u64, width: BitCount, bit: Bit) {
  require fits(word, width)
  claim if bit >= width { not has_bit(word, bit) } by bits
  claim word & ones(bit + 1) == (word & ones(bit)) ^ if_set(word, bit, unit(bit)) by bits
}

pub proof fn mask_of_xor(a: u64, b: u64, mask: u64) {
  claim (a ^ b) & mask == (a & mask) ^ (b & mask) by bits
}

pub proof fn if_set_of_xor(a: u64, b: u64, bit: Bit, value: u64) {
  claim if_set(a ^ b, bit, value) == if_set(a, bit, value) ^ if_set(b, bit, value) by bits
}

pub proof fn associate(a: u64, b: u64, c: u64) { claim (a ^ b) ^ c == a ^ (b ^ c) by bits }

pub proof fn cancel(a: u64, b: u64) {
  claim (a ^ b) ^ a == b and a ^ (b ^ a) == b and (a ^ b) ^ b == a by bits
}

pub proof fn cancel_in_both(a: u64, b: u64, c: u64) { claim (a ^ c) ^ (b ^ c) == a ^ b by bits }

pub proof fn unit_fits(bit: Bit, width: BitCount) {
  claim fits(unit(bit), width) == (bit < width) by bits
}

pub proof fn xor_fits(a: u64, b: u64, width: BitCount) {
  require fits(a, width), fits(b, width)
  claim fits(a ^ b, width) by bits
}

pub proof fn no_bit_is_left(word: u64, mask: u64, width: BitCount) {
  require fits(word, width), fits(mask, width), mask.count_ones() == width, word & mask == 0
  claim word == 0 by bits
}

pub proof fn if_set_picks(word: u64, bit: Bit, value: u64) {
  claim if_set(word, bit, value) == if has_bit(word, bit) { value } else { 0 }
  claim if_set(0, bit, value) == 0
}

pub proof fn xor_zero(zero: u64, word: u64) {
  require zero == 0
  claim zero ^ word == word and word ^ zero == word
}

pub proof fn bit_of_xor(a: u64, b: u64, bit: Bit) {
  claim has_bit(a ^ b, bit) == (has_bit(a, bit) != has_bit(b, bit))
}

pub proof fn bit_of_low_part(word: u64, width: BitCount, bit: Bit) {
  claim if word & ones(width) == 0 and bit < width { not has_bit(word, bit) } by bits
  claim if fits(word, width) and bit >= width { not has_bit(word, bit) } by bits
}

pub proof fn masking_keeps(word: u64, width: BitCount) {
  claim fits(word, width) == (word & ones(width) == word) by bits
}

// Words are equal if their bits are, by induction on the n lowest.
pub proof fn same_low_bits(low: u64, word: u64, width: BitCount, n: BitCount) {
  require every bit in 0..64 { has_bit(low, bit) == (bit < width and has_bit(word, bit)) }
  claim low & ones(n) == (word & ones(width)) & ones(n)

  if n > 0 {
    same_low_bits(low, word, width, n - 1)

    // The lower bits agree by induction, and this one by the `require`.
    same_next_bit(low, word & ones(width), n - 1)
  }
}

proof fn same_next_bit(a: u64, b: u64, bit: Bit) {
  require a & ones(bit) == b & ones(bit), has_bit(a, bit) == has_bit(b, bit)
  claim a & ones(bit + 1) == b & ones(bit + 1) by bits
}

pub proof fn xor_self(a: u64, b: u64) {
  require a == b
  claim a ^ b == 0
}

pub proof fn same_bits(a: u64, b: u64) {
  require every bit in 0..64 { has_bit(a, bit) == has_bit(b, bit) }
  claim a == b
}
