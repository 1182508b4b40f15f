// Maps on one word that several tests and scripts use.
import bitlinear { LinearMap, Width, from_columns, identity }

// Marsaglia's generators, from "Xorshift RNGs" (2003).
pub fn xorshift32() -> LinearMap {
  identity(32).xor_shift_left(13).xor_shift_right(17).xor_shift_left(5)
}

pub fn xorshift64() -> LinearMap {
  identity(64).xor_shift_left(13).xor_shift_right(7).xor_shift_left(17)
}

pub fn zigzag(width: Width) -> LinearMap {
  x = identity(width)
  x.shift_left(1).add(x.shift_right_signed(width - 1))
}

pub fn crc_step(width: Width, polynomial: u64) -> LinearMap {
  x = identity(width)
  x.shift_left(1).add(x.shift_right_signed(width - 1).mask(polynomial))
}

// The map that moves each bit to its destination, and drops those that have none.
pub fn moving_bits(width: Width, destination: fn(Int) -> Int?) -> LinearMap {
  from_columns(List.filled_by(width, bit => {
    if destination(bit) is some(to) { u64(1) << to } else { 0 }
  }))
}

// Moves the low half to the even bits, and drops the high half.
pub fn spread(width: Width) -> LinearMap {
  moving_bits(width, bit => if 2 * bit < width { 2 * bit } else { none })
}

// Moves the even bits to the low half, and drops the odd ones.
pub fn pack(width: Width) -> LinearMap {
  moving_bits(width, bit => if bit % 2 == 0 { bit / 2 } else { none })
}

// Which of the output's bits a word's low half goes to. Both are in use for Morton codes.
pub type Order = low_half_even | low_half_odd

pub fn interleaving(width: Width, order: Order) -> LinearMap {
  (half, low) = (width / 2, Int(order == :low_half_odd))
  moving_bits(width, bit => if bit < half { 2 * bit + low } else { 2 * (bit - half) + 1 - low })
}
