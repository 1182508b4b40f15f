// Jumping a state ahead. For a jump back, raise the map's inverse to a power.
part of bitlinear

// The map that applies this one that many times. The power 0 is the identity.
pub fn StateMap.power(self, exponent: u64) -> StateMap { @big_power(big.Nat.from_u64(exponent)) }

// The same, for an exponent of any size. It composes at most twice for each bit of the exponent.
pub fn StateMap.big_power(self, exponent: big.Nat) -> StateMap {
  var map = state_identity(@shape)
  for bit in reverse 0..exponent.bit_length() {
    map = map.then(map)
    if exponent.has_bit(bit) { map = map.then(self) }
  }

  map
}
