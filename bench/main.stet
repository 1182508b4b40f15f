// Times each call on dense maps of 64 bits, and on dense maps of states.
import big
import bitlinear { Shape }
import random
import extra/timing
import ../tests/samples { random_word }
import ../tests/state_samples { dense_state_map, random_state }

fn random_words(edit rng: random.Rng, count: Size) -> List<u64> {
  List.filled_by(count, _ => random_word(edit rng, 64))
}

fn time_states(edit rng: random.Rng, shape: Shape) {
  maps = timing.inputs(List.filled_by(2, _ => dense_state_map(edit rng, shape)))
  dense = dense_state_map(edit rng, shape)
  states = timing.inputs(List.filled_by(100, _ => random_state(edit rng, shape)))
  report = timing.run((edit bench) => {
    bench.time("apply", states, state => dense.apply(state))
    bench.time("then", maps, map => map.then(dense))
    bench.time("inverse", maps, map => map.inverse() catch _ { map })
    bench.time("power, 2^64 - 1", maps, map => map.power(u64.max_value()))
    bench.time("to_program", maps, map => map.to_program())
  })

  Console.print("\n{shape.words} words of 64 bits:\n{report.text()}")
}

fn main() {
  var rng = random.new(1)
  maps =
    timing.inputs(List.filled_by(16, _ => bitlinear.from_columns(random_words(edit rng, 64), 1)))
  dense = bitlinear.from_columns(random_words(edit rng, 64))
  words = timing.inputs(random_words(edit rng, 1000))
  report = timing.run((edit bench) => {
    bench.time("apply", words, word => dense.apply(word))
    bench.time("then", maps, map => map.then(dense))
    bench.time("inverse", maps, map => map.inverse() catch _ { map })
    bench.time("power, 2^64 - 1", maps, map => map.power(u64.max_value()))
    bench.time("to_program", maps, map => map.to_program())
  })

  Console.print(report.text())

  exponent = big.Nat.from_limbs(random_words(edit rng, 1_000_000 / 64))
  start = Clock.monotonic()
  output = dense.big_power(exponent).apply(1)
  Console.print("an exponent of a million bits gave {output} in {Clock.monotonic() - start}")
  time_states(edit rng, Shape { words: 4, width: 64 })
  time_states(edit rng, Shape { words: 16, width: 64 })
}
