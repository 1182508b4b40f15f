// Chains of steps, both as maps and as a plain model that moves one bit at a time.
import bitlinear { Distance, LinearMap, Width }
import ./samples { cut, is_set }

pub type Step =
  | shift_left(Distance)
  | shift_right(Distance)
  | shift_right_signed(Distance)
  | rotate_left(Distance)
  | rotate_right(Distance)
  | mask(u64)
  | xor_constant(u64)
  | xor_shift_left(Distance, u64)
  | xor_shift_right(Distance, u64)

pub fn chain(width: Width, steps: [Step]) -> LinearMap {
  var map = bitlinear.identity(width)
  for step in steps {
    map = match step {
      :shift_left(n) => map.shift_left(n)
      :shift_right(n) => map.shift_right(n)
      :shift_right_signed(n) => map.shift_right_signed(n)
      :rotate_left(n) => map.rotate_left(n)
      :rotate_right(n) => map.rotate_right(n)
      :mask(mask) => map.mask(mask)
      :xor_constant(constant) => map.xor_constant(cut(constant, width))
      :xor_shift_left(n, mask) => map.xor_shift_left(n, mask)
      :xor_shift_right(n, mask) => map.xor_shift_right(n, mask)
    }
  }

  map
}

pub fn walk(width: Width, steps: [Step], word: u64) -> u64 {
  var bits = List.filled_by(width, i => is_set(word, i))
  for step in steps { bits = List.filled_by(width, i => next_bit(bits, step, i)) }
  var output: u64 = 0
  for i, bit in bits { output += u64(bit) << i }
  output
}

fn next_bit(bits: [Bool], step: Step, i: Int) -> Bool {
  match step {
    :shift_left(n) => i >= n and bits[i - n]
    :shift_right(n) => i + n < bits.size and bits[i + n]
    :shift_right_signed(n) => if i + n < bits.size { bits[i + n] } else { bits[bits.size - 1] }
    :rotate_left(n) => bits[(i - n).floor_mod(bits.size)]
    :rotate_right(n) => bits[(i + n) % bits.size]
    :mask(mask) => bits[i] and is_set(mask, i)
    :xor_constant(constant) => bits[i] != is_set(constant, i)
    :xor_shift_left(n, mask) => bits[i] != (i >= n and bits[i - n] and is_set(mask, i))
    :xor_shift_right(n, mask) => bits[i] != (i + n < bits.size and bits[i + n] and is_set(mask, i))
  }
}
