// Facts about the bits of words.
part of words

pub proof fn regroup(a: u64, b: u64, c: u64, d: u64) {
  claim (a ^ b) ^ (c ^ d) == (a ^ c) ^ (b ^ d) by bits
}

pub proof fn one_more_bit(word: u64, width: Width, bit: Bit) {
  require fits(word, width)
  claim if bit >= width { not has_bit(word, bit) } by bits
  claim word & ones(bit + 1)
    == (if bit == 0 { 0 } else { word & ones(bit) }) ^ if_set(word, bit, unit(bit)) by bits
}

pub proof fn mask_of_xor(a: u64, b: u64, mask: u64) {
  claim (a ^ b) & mask == (a & mask) ^ (b & mask) by bits
}

pub proof fn if_set_of_xor(a: u64, b: u64, bit: Bit, value: u64) {
  claim if_set(a ^ b, bit, value) == if_set(a, bit, value) ^ if_set(b, bit, value) by bits
}

pub proof fn associate(a: u64, b: u64, c: u64) { claim (a ^ b) ^ c == a ^ (b ^ c) by bits }
