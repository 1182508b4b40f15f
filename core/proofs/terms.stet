// Terms are linear, so a matrix can do what a term does.
part of terms

pub proof fn value_fits(term: Term, word: u64, width: Width) {
  require fits(word, width)
  claim fits(term.value(word, width), width)
  claim term.value(0, width) == 0
}

pub proof fn value_of_xor(term: Term, a: u64, b: u64, width: Width) {
  require fits(a, width), fits(b, width)
  claim term.value(a ^ b, width) == term.value(a, width) ^ term.value(b, width)

  if term.shift is :left(distance) { shifts_of_xor(a, b, distance) }
  if term.shift is :right(distance) { shifts_of_xor(a, b, distance) }
  if term.shift is :rotate_left(distance) { rotation_of_xor(a, b, distance % width, width) }
  if term.shift is :right_signed(distance) { signed_shift_of_xor(a, b, distance, width) }
  words.mask_of_xor(term.shift.move(a, width), term.shift.move(b, width), term.mask & ones(width))
}

proof fn shifts_of_xor(a: u64, b: u64, distance: Distance) {
  claim (a ^ b) <<% distance == (a <<% distance) ^ (b <<% distance) by bits
  claim (a ^ b) >> distance == (a >> distance) ^ (b >> distance) by bits
}

proof fn rotation_of_xor(a: u64, b: u64, distance: Distance, width: Width) {
  require distance < width
  claim rotated(a ^ b, distance, width) == rotated(a, distance, width) ^ rotated(b, distance, width)

  // A rotation is the exclusive-or of two shifts, and each of those is linear.
  if distance > 0 {
    low_a = a & ones(width)
    low_b = b & ones(width)
    words.regroup(
      a <<% distance,
      b <<% distance,
      low_a >> (width - distance),
      low_b >> (width - distance),
    )
  }
}

proof fn signed_shift_of_xor(a: u64, b: u64, distance: Distance, width: Width) {
  spec shift = Shift.right_signed(distance)
  claim shift.move(a ^ b, width) == shift.move(a, width) ^ shift.move(b, width)

  // It's the exclusive-or of a plain shift and the copies of the top bit, and each is linear.
  copies = ~(ones(width) >> distance)
  shifts_of_xor(a, b, distance)
  words.if_set_of_xor(a, b, width - 1, copies)
  words.regroup(
    a >> distance,
    b >> distance,
    if_set(a, width - 1, copies),
    if_set(b, width - 1, copies),
  )
}

pub proof fn signed_shift_divides(word: u64, distance: Distance, width: Width) {
  require fits(word, width)

  spec term = Term { shift: :right_signed(distance), mask: words.every_bit }
  claim words.as_signed(term.value(word, width), width)
    == words.as_signed(word, width).floor_div(1 << distance)

  signed_shift_by_sign(word, distance, width)

  // A negative number is -1 less its complement, and the shift moves zeros into the complement.
  if word >= 1 << (width - 1) { shift_divides(ones(width) - word, distance) }
}

proof fn signed_shift_by_sign(word: u64, distance: Distance, width: Width) {
  require fits(word, width)

  spec shifted = Shift.right_signed(distance).move(word, width) & (words.every_bit & ones(width))
  claim word <= ones(width) and shifted <= ones(width) and ones(width) == (1 << width) - 1 by bits
  claim (shifted < 1 << (width - 1)) == (word < 1 << (width - 1)) by bits
  claim if word < 1 << (width - 1) { shifted == word >> distance } by bits
  claim if word >= 1 << (width - 1) {
    ones(width) -% shifted == (ones(width) -% word) >> distance
  } by bits
}

proof fn shift_divides(word: u64, distance: Distance) {
  claim word >> distance == Int(word).floor_div(1 << distance)
}

pub proof fn signed_shift_moves_bits(word: u64, distance: Distance, width: Width) {
  require fits(word, width)

  spec term = Term { shift: :right_signed(distance), mask: words.every_bit }
  claim every bit in 0..width {
    has_bit(term.value(word, width), bit) == has_bit(word, min(bit + distance, width - 1))
  }
}

// The simplest terms, in the language's own operators.
pub proof fn simple_terms(word: u64, distance: Distance, mask: u64, width: Width) {
  require fits(word, width)

  spec left = Term { shift: :left(distance), mask: words.every_bit }
  spec right = Term { shift: :right(distance), mask: words.every_bit }
  spec masked = Term { shift: :left(0), mask }
  claim left.value(word, width) == (word <<% distance) & ones(width)
  claim right.value(word, width) == word >> distance
  claim masked.value(word, width) == word & mask
  claim whole_word(width).value(word, width) == word
}

pub proof fn image_after(
  moved: Matrix,
  columns: Matrix,
  term: Term,
  width: Width,
  word: u64,
  n: Int,
) {
  require 0 <= n <= 64, is_within(columns, width)
  require every i in 0..64 { moved[i] == term.value(columns[i], width) }
  claim partial_image(moved, word, n) == term.value(partial_image(columns, word, n), width)

  value_fits(term, 0, width)
  if n > 0 {
    image_after(moved, columns, term, width, word, n - 1)
    matrix.image_avoids(columns, word, ~ones(width), n - 1)
    value_of_xor(
      term,
      partial_image(columns, word, n - 1),
      if_set(word, n - 1, columns[n - 1]),
      width,
    )
  }
}

pub proof fn rotation_moves_bits(word: u64, distance: Distance, width: Width) {
  require fits(word, width)

  spec rotation = Term { shift: :rotate_left(distance), mask: words.every_bit }
  claim every bit in 0..width {
    has_bit(rotation.value(word, width), (bit + distance) % width) == has_bit(word, bit)
  } by {
    rotation_moves_bit(word, distance, width, bit)
  }
}

proof fn rotation_moves_bit(word: u64, distance: Distance, width: Width, bit: words.Bit) {
  require bit < width
  claim has_bit(
    rotated(word, distance % width, width) & (words.every_bit & ones(width)),
    (bit + distance) % width,
  ) == has_bit(word, bit) by bits
}

proof fn rotation_source(distance: Distance, width: Width, bit: words.Bit) {
  require bit < width

  spec rest = distance % width
  claim (bit - distance).floor_mod(width)
    == if bit >= rest { bit - rest } else { bit + width - rest }
}
