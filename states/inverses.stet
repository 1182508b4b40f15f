// Undoing a state's map, or showing that it can't be undone.
part of bitlinear

// Two different states with the same output.
pub data StateCollision { first: List<u64>, second: List<u64> }

StateCollision is Shown {
  fn text(self) -> Text {
    "the map has no inverse, since {in_hex(@first)} and {in_hex(@second)} give the same output"
  }
}

fn in_hex(state: [u64]) -> Text { "({state.map(word => "0x{word.hex(1)}").join(", ")})" }

// The map that undoes this one.
pub fn StateMap.inverse(self) -> StateMap fails StateCollision {
  claim never panics
  claim terminates
  claim if succeeds { result.undoes(self) and @undoes(result) }
  claim if fails StateCollision { first, second } {
    first != second
      and @shape.fits(first)
      and @shape.fits(second)
      and @output(first) == @output(second)
  }

  reduction = wide_elimination.reduce(@matrix)
  if reduction.kernel.first() is some(other) {
    proof is_collision(self, other, reduction.lost[0])
    fail StateCollision { first: @shape.cut(vectors.zero), second: @shape.cut(other) }
  }

  proof wide_matrix.image_fits(reduction.undo, @offset, @shape.bits())
  spec reduced = reduction
  inverse = StateMap {
    shape: @shape,
    matrix: reduction.undo,
    offset: wide_matrix.times(reduction.undo, @offset),
  }

  proof is_state_inverse(inverse, self, reduced)
  inverse
}

// Whether this map gives back every state from the other's output for it.
pub spec fn StateMap.undoes(self, other: StateMap) -> Bool {
  @shape == other.shape and every state: List<u64> {
    if @shape.fits(state) { @output(other.output(state)) == state }
  }
}
