// Cutting the same bits into other words. Read as numbers, the inputs and outputs don't change.
part of bitlinear

// The same map, for states of another shape with as many bits.
pub fn StateMap.recut(self, shape: Shape) -> StateMap {
  require shape.bits() == @shape.bits()

  StateMap { ..self, shape }
}

// The same map, for states whose words have as many bits in all as this map's word.
pub fn LinearMap.recut(self, shape: Shape) -> StateMap {
  require shape.bits() == @width

  from_words([state_words(Shape { words: 1, width: @width })[0].then(self)]).recut(shape)
}

// The same map, for a single word that holds the whole state.
pub fn StateMap.to_linear_map(self) -> LinearMap {
  require @shape.bits() <= 64

  whole = @recut(Shape { words: 1, width: @shape.bits() }).word(0)
  from_columns(whole.columns, whole.constant)
}
