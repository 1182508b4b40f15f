// Facts about the bits of vectors.
part of vectors

// Any law of exclusive-or follows from this, since it holds for each bit.
pub proof fn same_bits(a: Vector, b: Vector) {
  require every i in 0..1024 { a.bit(i) == b.bit(i) }
  claim a == b

  prove every limb in 0..16 { a.limbs[limb] == b.limbs[limb] } by {
    prove every bit in 0..64 { has_bit(a.limbs[limb], bit) == has_bit(b.limbs[limb], bit) } by {
      bit_of_limb(a, limb, bit)
      bit_of_limb(b, limb, bit)
    }

    words.same_bits(a.limbs[limb], b.limbs[limb])
  }
}

pub proof fn bit_of_limb(vector: Vector, limb: Int, bit: Int) {
  require 0 <= limb < 16, 0 <= bit < 64
  claim vector.bit(64 * limb + bit) == has_bit(vector.limbs[limb], bit)

  unfold vector.bit(64 * limb + bit)
}

pub proof fn zero_has_no_bits() {
  claim every i in 0..1024 { not zero.bit(i) } by { unfold zero.bit(i) }
}
