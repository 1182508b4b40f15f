// Numbers of up to 1,024 bits. A state is one of these, however it's cut into words.
import big
import ./words

part proofs/vectors

// The position of a bit, where 0 is the lowest.
pub type Position = Int where 0 <= it < 1024

// A number of bits that may be 0.
pub type Length = Int where 0 <= it <= 1024

// The limbs are the number's digits in base 2^64, with the lowest first.
pub data Vector { limbs: [u64; 16] }

pub const zero = Vector { limbs: [0; 16] }

// The vector that has only this bit.
pub fn unit(position: Position) -> Vector {
  claim every i in 0..1024 { result.bit(i) == (i == position) }

  var vector = zero
  vector.set(position)
  vector
}

pub fn Vector.has(self, position: Position) -> Bool {
  claim result == @bit(position)

  (@limbs[position / 64] >> (position % 64)) & 1 == 1
}

pub fn Vector.set(edit self, position: Position) {
  claim every i in 0..1024 { @bit(i) == (i == position or (old self).bit(i)) }

  @limbs[position / 64] |= u64(1) << (position % 64)
}

pub inline fn Vector.xor(self, other: Vector) -> Vector {
  claim every i in 0..1024 { result.bit(i) == (@bit(i) != other.bit(i)) }

  var limbs = @limbs
  for i in 0..16 { limbs[i] ^= other.limbs[i] }
  Vector { limbs }
}

// The position of the lowest bit that's set, or none for zero.
pub fn Vector.lowest(self) -> Position? {
  claim if result is some(position) { @bit(position) } else { self == zero }

  for i, limb in @limbs {
    if limb != 0 { return 64 * i + limb.trailing_zeros() }
  }

  none
}

// The number's lowest 1,024 bits.
pub fn from_nat(number: big.Nat) -> Vector {
  claim if number.value() < big.power(2, 1024) { result.value() == number.value() } by {
    value_of_limbs(result, 16)
    prove result.limbs[..16] == number.low_limbs(16)
  }

  digits = number.low_limbs(16)
  var limbs = zero.limbs
  for i in 0..16 { limbs[i] = digits[i] }
  Vector { limbs }
}

pub fn Vector.to_nat(self) -> big.Nat {
  claim result.value() == @value() by { value_of_limbs(self, 16) }

  big.Nat.from_limbs(@limbs)
}

// The vector whose bit i is this one's bit at positions[i].
pub fn Vector.gather(self, positions: [Position]) -> Vector {
  require positions.size <= 1024
  claim every i in 0..1024 { result.bit(i) == (i < positions.size and @bit(positions[i])) }

  var gathered = zero
  for i, position in positions {
    if @has(position) { gathered.set(i) }
  }

  gathered
}

// What `has` returns. Proofs only look at a vector through this.
pub spec fn Vector.bit(self, position: Int) -> Bool {
  opaque
  0 <= position < 1024 and has_bit(@limbs[position / 64], position % 64)
}

// Whether the vector has no bits beyond the length.
pub spec fn Vector.fits(self, length: Int) -> Bool {
  every i in 0..1024 { i < length or not @bit(i) }
}

// Whether the vector has none of these bits.
pub spec fn Vector.lacks(self, positions: [Position]) -> Bool {
  every position in positions { not @bit(position) }
}

// The vector as a number.
pub spec fn Vector.value(self) -> Int { @low_value(1024) }

// The same, counting only the lowest bits.
pub spec fn Vector.low_value(self, bits: Int) -> Int {
  claim 0 <= result < big.power(2, bits)

  if bits <= 0 { return 0 }
  @low_value(bits - 1) + if @bit(bits - 1) { big.power(2, bits - 1) } else { 0 }
}
