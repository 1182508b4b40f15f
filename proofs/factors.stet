// Why the search for xorshifts can't panic. Mostly, it's that taking them out of an invertible map
// leaves an invertible one.
part of bitlinear

spec fn LinearMap.is_one_to_one(self) -> Bool {
  every a: u64 {
    every b: u64 {
      if fits(a, @width) and fits(b, @width) and @output(a) == @output(b) { a == b }
    }
  }
}

spec fn all_invertible(list: [Factoring]) -> Bool {
  every factoring in list { factoring.middle.is_one_to_one() }
}

proof fn chain_is_one_to_one(chain: LinearMap, first: LinearMap, second: LinearMap) {
  require chain.width == first.width, first.width == second.width
  require every word: u64 { chain.output(word) == second.output(first.output(word)) }
  claim if first.is_one_to_one() and second.is_one_to_one() { chain.is_one_to_one() }
}

proof fn xorshift_is_one_to_one(map: LinearMap, before: LinearMap, xorshift: Xorshift) {
  require map.width == before.width, before.is_one_to_one()
  require every word: u64 {
    map.output(word) == before.output(word) ^ xorshift.term().value(before.output(word), map.width)
  }

  claim map.is_one_to_one()

  prove every a: u64 {
    every b: u64 {
      if map.output(a) == map.output(b) { before.output(a) == before.output(b) }
    }
  } by {
    xorshift_loses_nothing(xorshift, before.output(a), before.output(b), map.width)
  }
}

proof fn xorshift_loses_nothing(xorshift: Xorshift, a: u64, b: u64, width: Width) {
  require fits(a, width), fits(b, width)

  spec term = xorshift.term()
  claim if a ^ term.value(a, width) == b ^ term.value(b, width) { a == b }

  terms.value_of_xor(term, a, b, width)
  swap_sides(a, term.value(a, width), b, term.value(b, width))
  if a != b {
    shifts_change_a_word(a ^ b, xorshift.distance, xorshift.mask & ones(width))
  }
}

proof fn swap_sides(a: u64, b: u64, c: u64, d: u64) {
  claim (a ^ b == c ^ d) == (a ^ c == b ^ d) by bits
}

// A shift to the left clears a word's lowest set bit, and one to the right makes it smaller.
proof fn shifts_change_a_word(word: u64, distance: Distance, mask: u64) {
  require word != 0, distance > 0
  claim (word <<% distance) & mask != word
  claim (word >> distance) & mask < word by bits

  lowest = word & (0 -% word)
  prove word & lowest != 0 by bits
  prove ((word <<% distance) & mask) & lowest == 0 by bits
}

// A mask that's shifted over itself has only bits that twice the shift can set.
proof fn mask_runs_out(xorshift: Xorshift, width: Width) {
  spec mask = xorshift.term().value(xorshift.mask & ones(width), width)
  claim is_reachable(mask, xorshift.is_left, 2 * xorshift.distance)
  claim if mask != 0 { 2 * xorshift.distance < 64 }
}
