// Lemmas about whole maps.
part of bitlinear

proof fn output_fits(map: LinearMap, word: u64) {
  claim fits(map.output(word), map.width)

  matrix.image_avoids(map.matrix, word, ~ones(map.width), 64)
}

proof fn repeats_add(map: LinearMap, first: Int, second: Int, word: u64) {
  require first >= 0, second >= 0
  claim map.repeated(second, map.repeated(first, word)) == map.repeated(first + second, word)

  if second > 0 { repeats_add(map, first, second - 1, word) }
}

proof fn powers_add(base: LinearMap, a: LinearMap, a_times: Int, b: LinearMap, b_times: Int) {
  require a_times >= 0, b_times >= 0, a.is_power(base, a_times), b.is_power(base, b_times)
  claim every word: u64 {
    if fits(word, base.width) {
      b.output(a.output(word)) == base.repeated(a_times + b_times, word)
    }
  } by {
    output_fits(a, word)
    repeats_add(base, a_times, b_times, word)
  }
}

// A number without its lowest bits.
spec fn high_bits(number: Int, dropped: Int) -> Int {
  require dropped >= 0

  number / big.power(2, dropped)
}

proof fn one_more_high_bit(number: Int, bit: Int) {
  require number >= 0, bit >= 0
  claim high_bits(number, bit + 1) >= 0
  claim high_bits(number, bit) == 2 * high_bits(number, bit + 1) + high_bits(number, bit) % 2
}
