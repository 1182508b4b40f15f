// Fast-forwarding. For a step back, raise the map's inverse to a power.
part of bitlinear

// The map that applies this one that many times. The power 0 is the identity.
pub fn LinearMap.power(self, exponent: u64) -> LinearMap {
  claim never panics
  claim result.is_power(self, exponent)

  @big_power(big.Nat.from_u64(exponent))
}

// The same, for an exponent of any size. It composes at most twice for each bit of the exponent.
pub fn LinearMap.big_power(self, exponent: big.Nat) -> LinearMap {
  claim never panics
  claim terminates
  claim result.is_power(self, exponent.value())

  var map = identity(@width)
  for bit in reverse 0..exponent.bit_length() {
    invariant map.is_power(self, high_bits(exponent.value(), bit))

    spec done = high_bits(exponent.value(), bit + 1)
    proof one_more_high_bit(exponent.value(), bit)
    proof powers_add(self, map, done, map, done)
    map = map.then(map)
    if exponent.has_bit(bit) { map = map.then(self) }
  }

  map
}

// Whether this map does to every word what applying the base that many times does.
pub spec fn LinearMap.is_power(self, base: LinearMap, times: Int) -> Bool {
  @width == base.width and every word: u64 {
    if fits(word, @width) { @output(word) == base.repeated(times, word) }
  }
}

// What a word turns into when the map is applied to it that many times, one after another.
pub spec fn LinearMap.repeated(self, times: Int, word: u64) -> u64 {
  if times <= 0 { word } else { @output(@repeated(times - 1, word)) }
}
