// What the scripts that compile the printed C have in common.
import bitlinear { Operation, Shift, Term, Width }
import exec
import io
import random

// Every shift and rotation that a term can have, including those by the width or more.
pub fn every_shift() -> List<Shift> {
  var shifts = List<Shift>()
  for n in 0..64 {
    shifts.extend([:left(n), :right(n), :rotate_left(n), :right_signed(n)])
  }

  shifts
}

// Masks and constants may have bits beyond the width, or only those.
fn odd_word(edit rng: random.Rng, width: Width) -> u64 {
  ones = u64.max_value() >> (64 - width)
  match rng.below(6) {
    0 => 0
    1 => ones
    2 => ~ones
    3 => u64.max_value()
    else => rng.next()
  }
}

pub fn random_operation(edit rng: random.Rng, width: Width) -> Operation {
  // The bare word prints differently, as `x ^= …`, so it should come up often.
  shifts = every_shift() + List.filled(64, Shift.left(0))
  terms = List.filled_by(rng.below(6), _ => Term {
    shift: shifts[rng.below(shifts.size)],
    mask: odd_word(edit rng, width),
  })

  Operation { terms, constant: odd_word(edit rng, width) }
}

// The compiler refuses a function whose type isn't the narrowest that holds the word.
pub fn narrowest_type(width: Width) -> Text {
  bits = [8, 16, 32, 64].first_where(bits => bits >= width) else panic("64 bits hold any word")
  "uint{bits}_t"
}

// Compiles and runs the source as tmp/NAME.c, and returns what it prints.
pub fn run_c(name: Str, source: Str) -> Text {
  io.make_folders("tmp")
  file: Path = "tmp/{name}.c"
  program: Path = "tmp/{name}"
  io.save(file, source)
  _ = exec.output(
    "cc -Wall -Wextra -Werror -o {exec.any_argument(program)} {exec.any_argument(file)}",
    timeout: 2m,
  )
  exec.output("{program.any_links()}", timeout: 2m)
}
