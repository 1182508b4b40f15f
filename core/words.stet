// Words of 1 to 64 bits, each of which is kept in the low bits of a u64.

part proofs/words

// The number of bits in a word.
pub type Width = Int where 1 <= it <= 64

// A number of bits that may be 0.
pub type BitCount = Int where 0 <= it <= 64

// The position of a bit, where 0 is the lowest.
pub type Bit = Int where 0 <= it < 64

// A mask that keeps all of a word, whatever its width.
pub const every_bit: u64 = 0xffff_ffff_ffff_ffff

// The word whose bits are all set.
pub fn ones(width: BitCount) -> u64 {
  claim every bit in 0..64 { has_bit(result, bit) == (bit < width) }

  if width == 0 { 0 } else { every_bit >> (64 - width) }
}

// Whether a number has no bits beyond the width.
pub fn fits(word: u64, width: BitCount) -> Bool {
  claim result == (word < 1 << width)

  word & ~ones(width) == 0
}

// The word that has only this bit.
pub fn unit(bit: Bit) -> u64 {
  claim every other in 0..64 { has_bit(result, other) == (other == bit) }

  u64(1) << bit
}

// Returns the value if the word has this bit, and otherwise 0.
pub inline fn if_set(word: u64, bit: Bit, value: u64) -> u64 {
  claim result == if has_bit(word, bit) { value } else { 0 }

  if (word >> bit) & 1 == 1 { value } else { 0 }
}

// The word, read as a two's-complement number of its width.
pub spec fn as_signed(word: u64, width: Width) -> Int {
  if word < 1 << (width - 1) { word } else { word - (1 << width) }
}
