// Has a C compiler run the emitted code, for maps of every width, and compare it with `apply`.
import bitlinear { LinearMap, Width }
import exec
import io
import random

fn random_word(edit rng: random.Rng, width: Width) -> u64 {
  ((u64(rng.below(1 << 32)) << 32) | u64(rng.below(1 << 32))) >> (64 - width)
}

fn sample_maps(edit rng: random.Rng, width: Width) -> List<LinearMap> {
  x = bitlinear.identity(width)
  mask = random_word(edit rng, width)
  (a, b) = (rng.below(width), rng.below(width))
  xorshift = x.xor_shift_left(max(a, 1), mask).xor_shift_right(max(b, 1)).xor_constant(mask)
  [
    x,
    x.mask(0),
    x.shift_left(a),
    x.rotate_left(b),
    x.rotate_left(a).mask(mask).add(x.shift_right(b)),
    xorshift,
    xorshift.inverse() catch e { panic("{e}") },
    bitlinear.from_columns(List.filled_by(width, bit => u64(1) << (width - 1 - bit))),
    bitlinear.from_columns(List.filled_by(width, _ => random_word(edit rng, width)), mask),
  ]
}

fn main() {
  var rng = random.new(1), functions = "", checks = "", count = 0
  for width in 1..=64 {
    for map in sample_maps(edit rng, width) {
      count += 1
      name = "map_{count}"
      functions.add("{map.to_program().to_c(name)}\n")
      for _ in 0..4 {
        word = random_word(edit rng, width)
        checks.add("  assert({name}({word}u) == {map.apply(word)}u);\n")
      }
    }
  }

  io.make_folders("tmp")
  io.save(
    "tmp/emitted.c",
    "#include <assert.h>\n#include <stdint.h>\n{functions}int main(void) \{\n{checks}}\n",
  )
  _ = exec.output("cc -Wall -Wextra -Werror -o tmp/emitted tmp/emitted.c", timeout: 2m)
  _ = exec.output("tmp/emitted", timeout: 2m)
  Console.print("{count} C functions agree with their maps")
}
