// Maps for tests to try, each with a plain model that shares no code with the package. This is an
// ordinary module, since the scripts and the benchmark can't import a .tests file.
import bitlinear { LinearMap, Width }
import random

// Dense maps are often invertible, and sparse ones lose many bits.
pub type Density = dense | sparse | one_bit_a_column

pub data Sample { width: Width, density: Density, seed: u32 }

// A map as a table of bits, which is applied one bit at a time.
pub data Model { columns: List<u64>, constant: u64 }

// Keeps a word's lowest bits.
pub fn cut(word: u64, width: Width) -> u64 {
  if width == 64 { word } else { word % (u64(1) << width) }
}

pub fn is_set(word: u64, bit: Int) -> Bool { (word >> bit) % 2 == 1 }

pub fn random_word(edit rng: random.Rng, width: Width) -> u64 {
  cut((u64(rng.below(1 << 32)) << 32) | u64(rng.below(1 << 32)), width)
}

pub fn Sample.model(self) -> Model {
  var rng = random.new(@seed), columns = List<u64>()
  for _ in 0..@width {
    columns.push(match @density {
      :dense => random_word(edit rng, @width)
      :sparse => if rng.below(3) == 0 {
        0
      } else {
        random_word(edit rng, @width) & random_word(edit rng, @width)
      }
      :one_bit_a_column => u64(1) << rng.below(@width)
    })
  }

  Model { columns, constant: if @seed % 3 == 0 { 0 } else { random_word(edit rng, @width) } }
}

pub fn Sample.map(self) -> LinearMap {
  model = @model()
  bitlinear.from_columns(model.columns, model.constant)
}

pub fn Model.apply(self, word: u64) -> u64 {
  var output: u64 = 0
  for row in 0..@columns.size {
    var count = Int(is_set(@constant, row))
    for bit, column in @columns {
      if is_set(word, bit) and is_set(column, row) { count += 1 }
    }

    output += u64(count % 2) << row
  }

  output
}
