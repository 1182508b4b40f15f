// Undoing a state's map, or showing that it can't be undone.
part of bitlinear

// Two different states with the same output.
pub data StateCollision { first: List<u64>, second: List<u64> }

StateCollision is Shown {
  fn text(self) -> Text {
    "the map has no inverse, since {in_hex(@first)} and {in_hex(@second)} give the same output"
  }
}

fn in_hex(state: [u64]) -> Text { "({state.map(word => "0x{word.hex(1)}").join(", ")})" }

// The map that undoes this one.
pub fn StateMap.inverse(self) -> StateMap fails StateCollision {
  reduction = wide_elimination.reduce(@matrix)
  if reduction.kernel.first() is some(other) {
    fail StateCollision { first: @shape.cut(vectors.zero), second: @shape.cut(other) }
  }

  proof wide_matrix.image_fits(reduction.undo, @offset, @shape.bits())
  StateMap {
    shape: @shape,
    matrix: reduction.undo,
    offset: wide_matrix.times(reduction.undo, @offset),
  }
}
