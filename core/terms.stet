// A shifted and masked copy of a word. Every map is an exclusive-or of these and a constant.
import ./matrix { Matrix, is_within, partial_image }
import ./words { Width, fits, if_set, ones }

part proofs/terms

// How many places a word is shifted or rotated by.
pub type Distance = Int where 0 <= it < 64

// Left is toward the high bits. A signed shift fills with the top bit, and the others with zeros.
pub type Shift = left(Distance) | right(Distance) | rotate_left(Distance) | right_signed(Distance)

// The word is shifted first, and then only the mask's bits are kept.
pub data Term { shift: Shift, mask: u64 }

// The term that's just the word itself.
pub fn whole_word(width: Width) -> Term { Term { shift: :left(0), mask: ones(width) } }

// The word after the term's shift and mask.
pub fn Term.value(self, word: u64, width: Width) -> u64 {
  require fits(word, width)

  @shift.move(word, width) & (@mask & ones(width))
}

// Every claim about a program rests on `value`, so this says what it is, a bit at a time.
pub proof fn value_moves_bits(term: Term, word: u64, width: Width, bit: words.Bit) {
  require fits(word, width)

  spec from = match term.shift {
    :left(distance) => bit - distance
    :right(distance) => bit + distance
    :rotate_left(distance) => (bit - distance).floor_mod(width)
    :right_signed(distance) => min(bit + distance, width - 1)
  }

  claim has_bit(term.value(word, width), bit)
    == (bit < width and has_bit(term.mask, bit) and 0 <= from < width and has_bit(word, from))

  if term.shift is :rotate_left(distance) and bit < width { rotation_source(distance, width, bit) }
}

// This leaves stray bits beyond the width, for the caller to mask off.
fn Shift.move(self, word: u64, width: Width) -> u64 {
  match self {
    :left(distance) => word <<% distance
    :right(distance) => word >> distance
    :rotate_left(distance) => rotated(word, distance % width, width)
    :right_signed(distance) =>
      (word >> distance) ^ if_set(word, width - 1, ~(ones(width) >> distance))
  }
}

fn rotated(word: u64, distance: Distance, width: Width) -> u64 {
  require distance < width

  if distance == 0 { return word }
  (word <<% distance) ^ ((word & ones(width)) >> (width - distance))
}

// The matrix that does what this one does, and then takes the term's value.
pub fn after(columns: Matrix, term: Term, width: Width) -> Matrix {
  proved require is_within(columns, width)
  claim every i in 0..64 { result[i] == term.value(columns[i], width) }

  var moved = columns
  for i in 0..64 { moved[i] = term.value(columns[i], width) }
  moved
}
