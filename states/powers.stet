// Jumping a state ahead. For a jump back, raise the map's inverse to a power.
part of bitlinear

// The map that applies this one that many times. The power 0 is the identity.
pub fn StateMap.power(self, exponent: u64) -> StateMap {
  claim never panics
  claim result.is_power(self, exponent)

  @big_power(big.Nat.from_u64(exponent))
}

// The same, for an exponent of any size. It composes at most twice for each bit of the exponent.
pub fn StateMap.big_power(self, exponent: big.Nat) -> StateMap {
  claim never panics
  claim terminates
  claim result.is_power(self, exponent.value())

  var map = state_identity(@shape)
  for bit in reverse 0..exponent.bit_length() {
    invariant map.is_power(self, high_bits(exponent.value(), bit))

    proof one_more_high_bit(exponent.value(), bit)
    proof state_power_doubles(self, map, high_bits(exponent.value(), bit + 1))
    map = map.then(map)
    if exponent.has_bit(bit) { map = map.then(self) }
  }

  map
}

// Whether this map does to every state what applying the base that many times does.
pub spec fn StateMap.is_power(self, base: StateMap, times: Int) -> Bool {
  @shape == base.shape and every state: List<u64> {
    if @shape.fits(state) { @output(state) == base.repeated(times, state) }
  }
}

// What a state turns into when the map is applied to it that many times, one after another.
pub spec fn StateMap.repeated(self, times: Int, state: [u64]) -> [u64] {
  require @shape.fits(state)
  claim result.size == @shape.words and @shape.fits(result)

  if times <= 0 { state } else { @output(@repeated(times - 1, state)) }
}
