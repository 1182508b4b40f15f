// Maps on states for tests to try, each with a plain model that shares no code with the package.
import bitlinear { Shape, StateMap }
import random
import ./samples { Density, is_set, random_word }

// Shapes of up to 160 bits, which are quick to try. Their words may straddle a multiple of 64 bits.
pub data SmallShape { words: bitlinear.WordCount, width: bitlinear.Width }
  where words * width <= 160

pub fn SmallShape.shape(self) -> Shape { Shape { words: @words, width: @width } }

pub data StateSample { size: SmallShape, density: Density, seed: u32 }

// A map as a table of bits, which is applied one bit at a time.
pub data StateModel { shape: Shape, columns: List<List<u64>>, constant: List<u64> }

pub fn random_state(edit rng: random.Rng, shape: Shape) -> List<u64> {
  List.filled_by(shape.words, _ => random_word(edit rng, shape.width))
}

pub fn seeded_state(shape: Shape, seed: u32) -> List<u64> {
  var rng = random.new(seed)
  random_state(edit rng, shape)
}

pub fn zeros(shape: Shape) -> List<u64> { List.filled(shape.words, u64(0)) }

// The state that has only this bit, when it's read as one number.
pub fn one_bit(shape: Shape, position: Int) -> List<u64> {
  var state = zeros(shape)
  state[position / shape.width] = u64(1) << (position % shape.width)
  state
}

pub fn xor(a: [u64], b: [u64]) -> List<u64> { List.filled_by(a.size, i => a[i] ^ b[i]) }

pub fn random_model(shape: Shape, density: Density, seed: u32) -> StateModel {
  var rng = random.new(seed)
  bits = shape.words * shape.width
  columns = List.filled_by(bits, _ => match density {
    :dense => random_state(edit rng, shape)
    :sparse => if rng.below(3) == 0 {
      zeros(shape)
    } else {
      xor(one_bit(shape, rng.below(bits)), one_bit(shape, rng.below(bits)))
    }
    :one_bit_a_column => one_bit(shape, rng.below(bits))
  })

  constant = if seed % 3 == 0 { zeros(shape) } else { random_state(edit rng, shape) }
  StateModel { shape, columns, constant }
}

pub fn dense_state_map(edit rng: random.Rng, shape: Shape) -> StateMap {
  columns = List.filled_by(shape.bits(), _ => random_state(edit rng, shape))
  bitlinear.state_from_columns(shape, columns, random_state(edit rng, shape))
}

pub fn StateSample.shape(self) -> Shape { @size.shape() }

pub fn StateSample.model(self) -> StateModel { random_model(@shape(), @density, @seed) }

pub fn StateSample.map(self) -> StateMap { @model().map() }

pub fn StateModel.map(self) -> StateMap {
  bitlinear.state_from_columns(@shape, @columns, @constant)
}

pub fn StateModel.apply(self, state: [u64]) -> List<u64> {
  var output = copy @constant
  for index, word in state {
    for bit in 0..@shape.width {
      if is_set(word, bit) { output = xor(output, @columns[index * @shape.width + bit]) }
    }
  }

  output
}

// The shapes at the limits, and some of nearly 1,024 bits whose words straddle multiples of 64.
pub const extreme_shapes: List<Shape> = [
  Shape { words: 1, width: 1 },
  Shape { words: 1, width: 64 },
  Shape { words: 32, width: 1 },
  Shape { words: 32, width: 32 },
  Shape { words: 16, width: 64 },
  Shape { words: 17, width: 60 },
  Shape { words: 31, width: 33 },
]
