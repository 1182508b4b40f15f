// The form of a basis whose choices give words from the smallest up. Only claims use this.
import ./matrix { Matrix, image, partial_image }
import ./words { Bit, BitCount, fits, if_set, ones, unit }

part proofs/echelon

// Whether adding the offset makes the word larger. It does if the word lacks the offset's top bit.
pub spec fn raises(offset: u64, word: u64) -> Bool { word < word ^ offset }

// Whether each of the first few columns is larger than those before it, and no other has its top
// bit. That's reduced echelon form.
pub spec fn is_echelon(columns: Matrix, count: BitCount) -> Bool {
  every later in 0..count {
    every earlier in 0..later {
      is_below(columns[earlier], columns[later]) and raises(columns[earlier], columns[later])
    }
  }
}

// Whether the word lacks the top bit of each of the first few columns.
pub spec fn all_raise(columns: Matrix, count: BitCount, word: u64) -> Bool {
  every i in 0..count { raises(columns[i], word) }
}

// Whether all of the word's bits are lower than the offset's top bit.
pub spec fn is_below(word: u64, offset: u64) -> Bool { word < offset and raises(offset, word) }
