// Undoing a map, or showing that it can't be undone.
part of bitlinear

// Two different words with the same output.
pub data Collision { first: u64, second: u64 }

Collision is Shown {
  fn text(self) -> Text {
    "the map has no inverse, since 0x{@first.hex(1)} and 0x{@second.hex(1)} give the same output"
  }
}

// The map that undoes this one.
pub fn LinearMap.inverse(self) -> LinearMap fails Collision {
  claim never panics
  claim terminates
  claim if succeeds { result.undoes(self) and @undoes(result) }
  claim if fails Collision { first, second } {
    first != second
      and fits(first, @width)
      and fits(second, @width)
      and @output(first) == @output(second)
  }

  reduction = elimination.reduce(@matrix, @width)
  if reduction.nullity > 0 {
    proof elimination.kernel_starts_with_a_collision(reduction, @matrix, @width)
    fail Collision { first: 0, second: reduction.kernel[0] }
  }

  proof matrix.image_fits(reduction.undo, @constant, @width)
  inverse = LinearMap {
    width: @width,
    matrix: reduction.undo,
    constant: matrix.times(reduction.undo, @constant),
  }

  proof is_inverse(inverse, self, reduction)
  inverse
}

// Whether this map gives back every word from the other's output for it.
pub spec fn LinearMap.undoes(self, other: LinearMap) -> Bool {
  @width == other.width and every word: u64 {
    if fits(word, @width) { @output(other.output(word)) == word }
  }
}
