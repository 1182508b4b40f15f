// The steps that maps are built from. Each returns a map that does what this one does, and then
// takes one more step, so `identity(32).xor_shift_left(13)` is `x ^= x << 13`.
part of bitlinear

// Then `x <<= distance`, which drops the bits that pass the width.
pub fn LinearMap.shift_left(self, distance: Distance) -> LinearMap {
  claim never panics
  claim result.width == @width
  claim every word: u64 {
    result.output(word) == (@output(word) <<% distance) & ones(@width)
  } by {
    terms.simple_terms(@output(word), distance, 0, @width)
  }

  @then_term(Term { shift: :left(distance), mask: every_bit })
}

// Then `x >>= distance`, which fills with zeros.
pub fn LinearMap.shift_right(self, distance: Distance) -> LinearMap {
  claim never panics
  claim result.width == @width
  claim every word: u64 { result.output(word) == @output(word) >> distance } by {
    terms.simple_terms(@output(word), distance, 0, @width)
  }

  @then_term(Term { shift: :right(distance), mask: every_bit })
}

// Then `x >>= distance` as if x were signed, which fills with copies of the word's top bit.
pub fn LinearMap.shift_right_signed(self, distance: Distance) -> LinearMap {
  claim never panics
  claim result.width == @width
  claim every word: u64 {
    words.as_signed(result.output(word), @width)
      == words.as_signed(@output(word), @width).floor_div(1 << distance)
  } by {
    terms.signed_shift_divides(@output(word), distance, @width)
  }

  claim every word: u64 {
    every bit in 0..@width {
      has_bit(result.output(word), bit) == has_bit(@output(word), min(bit + distance, @width - 1))
    }
  } by {
    terms.signed_shift_moves_bits(@output(word), distance, @width)
  }

  @then_term(Term { shift: :right_signed(distance), mask: every_bit })
}

// Then moves each bit up, and those that pass the width come back in at the bottom.
pub fn LinearMap.rotate_left(self, distance: Distance) -> LinearMap {
  claim never panics
  claim result.width == @width
  claim every word: u64 {
    every bit in 0..@width {
      has_bit(result.output(word), (bit + distance) % @width) == has_bit(@output(word), bit)
    }
  } by {
    terms.rotation_moves_bits(@output(word), distance, @width)
  }

  @then_term(Term { shift: :rotate_left(distance), mask: every_bit })
}

// Then moves each bit down, and those that pass bit 0 come back in at the top.
pub fn LinearMap.rotate_right(self, distance: Distance) -> LinearMap {
  claim never panics
  claim result.width == @width
  claim every word: u64 {
    every bit in 0..@width {
      has_bit(result.output(word), bit) == has_bit(@output(word), (bit + distance) % @width)
    }
  }

  @rotate_left((@width - distance % @width) % @width)
}

// Then `x &= mask`. The mask's bits beyond the width make no difference.
pub fn LinearMap.mask(self, mask: u64) -> LinearMap {
  claim never panics
  claim result.width == @width
  claim every word: u64 { result.output(word) == @output(word) & mask } by {
    terms.simple_terms(@output(word), 0, mask, @width)
  }

  @then_term(Term { shift: :left(0), mask })
}

// Then `x ^= constant`.
pub fn LinearMap.xor_constant(self, constant: u64) -> LinearMap {
  require fits(constant, @width)
  claim never panics
  claim result.width == @width
  claim every word: u64 { result.output(word) == @output(word) ^ constant }

  LinearMap { ..self, constant: @constant ^ constant }
}

// Then `x ^= (x << distance) & mask`.
pub fn LinearMap.xor_shift_left(self, distance: Distance, mask: u64 = every_bit) -> LinearMap {
  claim never panics
  claim result.width == @width
  claim every word: u64 {
    result.output(word) == @output(word) ^ ((@output(word) <<% distance) & ones(@width) & mask)
  }

  @add(@shift_left(distance).mask(mask))
}

// Then `x ^= (x >> distance) & mask`.
pub fn LinearMap.xor_shift_right(self, distance: Distance, mask: u64 = every_bit) -> LinearMap {
  claim never panics
  claim result.width == @width
  claim every word: u64 {
    result.output(word) == @output(word) ^ ((@output(word) >> distance) & mask)
  }

  @add(@shift_right(distance).mask(mask))
}

fn LinearMap.then_term(self, term: Term) -> LinearMap {
  claim result.width == @width
  claim every word: u64 { result.output(word) == term.value(@output(word), @width) } by {
    matrix.image_fits(@matrix, word, @width)
    terms.image_after(result.matrix, @matrix, term, @width, word, 64)
    terms.value_of_xor(term, image(@matrix, word), @constant, @width)
  }

  LinearMap {
    width: @width,
    matrix: terms.after(@matrix, term, @width),
    constant: term.value(@constant, @width),
  }
}
