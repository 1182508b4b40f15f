// Has a C compiler run the printed code at every width. A map's code has to agree with `apply`, and
// that of a program that's written by hand with `run`.
import bitlinear { LinearMap, Operation, Program, Term, Width }
import random
import ../tests/known_maps { crc_step, moving_bits }
import ../tests/samples { cut, random_word }
import ./c_support { every_shift, narrowest_type, random_operation, run_c }

// A program, and what its C function has to return for each of the words that are tried.
type Case { program: Program, outputs: List<u64> }

fn sample_maps(edit rng: random.Rng, width: Width) -> List<LinearMap> {
  x = bitlinear.identity(width)
  mask = random_word(edit rng, width)
  (a, b) = (rng.below(width), rng.below(width))
  xorshift = x.xor_shift_left(max(a, 1), mask).xor_shift_right(max(b, 1)).xor_constant(mask)
  [
    x,
    x.mask(0),
    x.shift_left(a),
    x.rotate_left(b),
    x.rotate_left(a).mask(mask).add(x.shift_right(b)),
    x.shift_right_signed(a).add(x.shift_left(b)),
    crc_step(width, mask),
    crc_step(width, 0x1b),  // On 8 bits, this multiplies by x in AES's field.
    x.shift_right(1).add(x.shift_left(width - 1).shift_right_signed(63).mask(mask)),
    xorshift,
    xorshift.inverse() catch e { panic("{e}") },
    moving_bits(width, bit => width - 1 - bit),
    bitlinear.from_columns(List.filled_by(width, _ => random_word(edit rng, width)), mask),
  ]
}

fn programs_by_hand(edit rng: random.Rng, width: Width) -> List<Program> {
  var lists = List<List<Operation>>()
  for shift in every_shift() {
    lists.push([Operation { terms: [Term { shift, mask: u64.max_value() }] }])
  }

  for n in 0..40 {
    lists.push(List.filled_by(n % 4, _ => random_operation(edit rng, width)))
  }

  lists.map(operations => Program { width, operations })
}

// A C program that prints a line of outputs for each case.
fn c_source(cases: [Case], words: [u64], width: Width) -> Text {
  var source = "#include <stdint.h>\n#include <stdio.h>\n", names = List<Text>()
  for n, case in cases {
    names.push("f{n}")
    source.add("{case.program.to_c("f{n}")}\n")
  }

  source + """
    typedef {narrowest_type(width)} word;
    word (*const functions[])(word) = \{{names.join(", ")}};
    const word words[] = \{{words.map(word => "{word}u").join(", ")}};
    int main(void) \{
      for (int f = 0; f < {cases.size}; f++) \{
        for (int w = 0; w < {words.size}; w++)
          printf("%llu ", (unsigned long long)functions[f](words[w]));
        printf("\\n");
      }
    }

    """
}

// Returns how many functions were tried.
fn check_width(width: Width) -> Int {
  var rng = random.new(width)
  words = [0, u64.max_value(), 0x57, 0xae].map(word => cut(word, width))
    + List.filled_by(width, bit => u64(1) << bit)
    + List.filled_by(4, _ => random_word(edit rng, width))

  var cases = List<Case>()
  for map in sample_maps(edit rng, width) {
    cases.push(Case { program: map.to_program(), outputs: words.map(word => map.apply(word)) })
  }

  for program in programs_by_hand(edit rng, width) {
    cases.push(Case { program, outputs: words.map(word => program.run(word)) })
  }

  printed = run_c("emitted", c_source(cases, words, width))
  lines = printed.lines()
  for n, case in cases {
    if lines[n].trim() != case.outputs.map(output => "{output}").join(" ") {
      panic("f{n} in tmp/emitted.c gives the wrong outputs for a width of {width}")
    }
  }

  cases.size
}

fn main() {
  var count = 0
  for width in 1..=64 { count += check_width(width) }

  Console.print("{count} C functions agree with their maps and programs")
}
