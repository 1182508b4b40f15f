// Times each call on dense maps of 64 bits.
import big
import bitlinear
import random
import extra/timing

fn random_word(edit rng: random.Rng) -> u64 {
  (u64(rng.below(1 << 32)) << 32) | u64(rng.below(1 << 32))
}

fn random_words(edit rng: random.Rng, count: Size) -> List<u64> {
  List.filled_by(count, _ => random_word(edit rng))
}

fn main() {
  var rng = random.new(1)
  maps =
    timing.inputs(List.filled_by(16, _ => bitlinear.from_columns(random_words(edit rng, 64), 1)))
  dense = bitlinear.from_columns(random_words(edit rng, 64))
  words = timing.inputs(random_words(edit rng, 1000))
  report = timing.run((edit bench) => {
    bench.time("apply", words, word => dense.apply(word))
    bench.time("then", maps, map => map.then(dense))
    bench.time("inverse", maps, map => map.inverse() catch _ { map })
    bench.time("power, 2^64 - 1", maps, map => map.power(u64.max_value()))
    bench.time("to_program", maps, map => map.to_program())
  })

  Console.print(report.text())

  exponent = big.Nat.from_limbs(random_words(edit rng, 1_000_000 / 64))
  start = Clock.monotonic()
  output = dense.big_power(exponent).apply(1)
  Console.print("an exponent of a million bits gave {output} in {Clock.monotonic() - start}")
}
