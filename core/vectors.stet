// Numbers of up to 1,024 bits. A state is one of these, however it's cut into words.
import big

// The position of a bit, where 0 is the lowest.
pub type Position = Int where 0 <= it < 1024

// A number of bits that may be 0.
pub type Length = Int where 0 <= it <= 1024

// The limbs are the number's digits in base 2^64, with the lowest first.
pub data Vector { limbs: [u64; 16] }

pub const zero = Vector { limbs: [0; 16] }

// The vector that has only this bit.
pub fn unit(position: Position) -> Vector {
  var vector = zero
  vector.set(position)
  vector
}

pub fn Vector.has(self, position: Position) -> Bool {
  (@limbs[position / 64] >> (position % 64)) & 1 == 1
}

pub fn Vector.set(edit self, position: Position) {
  @limbs[position / 64] |= u64(1) << (position % 64)
}

pub inline fn Vector.xor(self, other: Vector) -> Vector {
  var limbs = @limbs
  for i in 0..16 { limbs[i] ^= other.limbs[i] }
  Vector { limbs }
}

// The position of the lowest bit that's set, or none for zero.
pub fn Vector.lowest(self) -> Position? {
  for i, limb in @limbs {
    if limb != 0 { return 64 * i + limb.trailing_zeros() }
  }

  none
}

// The number's lowest 1,024 bits.
pub fn from_nat(number: big.Nat) -> Vector {
  digits = number.low_limbs(16)
  var limbs = zero.limbs
  for i in 0..16 { limbs[i] = digits[i] }
  Vector { limbs }
}

pub fn Vector.to_nat(self) -> big.Nat { big.Nat.from_limbs(@limbs) }

// The vector whose bit i is this one's bit at positions[i].
pub fn Vector.gather(self, positions: [Position]) -> Vector {
  require positions.size <= 1024

  var gathered = zero
  for i, position in positions {
    if @has(position) { gathered.set(i) }
  }

  gathered
}
