// Has a C compiler run the printed code at every width. A map's code has to agree with `apply`, and
// that of a program that's written by hand with `run`. The same goes for states.
import big { Nat }
import bitlinear {
  LinearMap, Operand, Operation, Program, Shape, Shift, StateMap, StateOperation, StateProgram,
  Term, Variable, Width,
}
import exec
import io
import random

// A program, and what its C function has to return for each of the words that are tried.
type Case { program: Program, outputs: List<u64> }

fn random_word(edit rng: random.Rng, width: Width) -> u64 {
  ((u64(rng.below(1 << 32)) << 32) | u64(rng.below(1 << 32))) >> (64 - width)
}

fn sample_maps(edit rng: random.Rng, width: Width) -> List<LinearMap> {
  x = bitlinear.identity(width)
  mask = random_word(edit rng, width)
  (a, b) = (rng.below(width), rng.below(width))
  xorshift = x.xor_shift_left(max(a, 1), mask).xor_shift_right(max(b, 1)).xor_constant(mask)
  [
    x,
    x.mask(0),
    x.shift_left(a),
    x.rotate_left(b),
    x.rotate_left(a).mask(mask).add(x.shift_right(b)),
    xorshift,
    xorshift.inverse() catch e { panic("{e}") },
    bitlinear.from_columns(List.filled_by(width, bit => u64(1) << (width - 1 - bit))),
    bitlinear.from_columns(List.filled_by(width, _ => random_word(edit rng, width)), mask),
  ]
}

// Every shift and rotation that a term can have, including those by the width or more.
fn every_shift() -> List<Shift> {
  var shifts = List<Shift>()
  for n in 0..64 { shifts.extend([:left(n), :right(n), :rotate_left(n)]) }
  shifts
}

// Masks and constants may have bits beyond the width, or only those.
fn odd_word(edit rng: random.Rng, width: Width) -> u64 {
  ones = u64.max_value() >> (64 - width)
  match rng.below(6) {
    0 => 0
    1 => ones
    2 => ~ones
    3 => u64.max_value()
    else => rng.next()
  }
}

fn random_operation(edit rng: random.Rng, width: Width) -> Operation {
  // The bare word prints differently, as `x ^= …`, so it should come up often.
  shifts = every_shift() + List.filled(48, Shift.left(0))
  terms = List.filled_by(rng.below(6), _ => Term {
    shift: shifts[rng.below(shifts.size)],
    mask: odd_word(edit rng, width),
  })

  Operation { terms, constant: odd_word(edit rng, width) }
}

fn programs_by_hand(edit rng: random.Rng, width: Width) -> List<Program> {
  var lists = List<List<Operation>>()
  for shift in every_shift() {
    lists.push([Operation { terms: [Term { shift, mask: u64.max_value() }] }])
  }

  for n in 0..40 {
    lists.push(List.filled_by(n % 4, _ => random_operation(edit rng, width)))
  }

  lists.map(operations => Program { width, operations })
}

// The compiler refuses a function whose type isn't the narrowest that holds the word.
fn narrowest_type(width: Width) -> Text {
  bits = [8, 16, 32, 64].first_where(bits => bits >= width) else panic("64 bits hold any word")
  "uint{bits}_t"
}

// Compiles and runs the source, and returns what it prints.
fn run_c(source: Str) -> Text {
  io.save("tmp/emitted.c", source)
  _ = exec.output("cc -Wall -Wextra -Werror -o tmp/emitted tmp/emitted.c", timeout: 2m)
  exec.output("tmp/emitted", timeout: 2m)
}

// A C program that prints a line of outputs for each case.
fn c_source(cases: [Case], words: [u64], width: Width) -> Text {
  var source = "#include <stdint.h>\n#include <stdio.h>\n", names = List<Text>()
  for n, case in cases {
    names.push("f{n}")
    source.add("{case.program.to_c("f{n}")}\n")
  }

  source + """
    typedef {narrowest_type(width)} word;
    word (*const functions[])(word) = \{{names.join(", ")}};
    const word words[] = \{{words.map(word => "{word}u").join(", ")}};
    int main(void) \{
      for (int f = 0; f < {cases.size}; f++) \{
        for (int w = 0; w < {words.size}; w++)
          printf("%llu ", (unsigned long long)functions[f](words[w]));
        printf("\\n");
      }
    }

    """
}

// Returns how many functions were tried.
fn check_width(width: Width) -> Int {
  var rng = random.new(width)
  words = [0, u64.max_value() >> (64 - width)]
    + List.filled_by(width, bit => u64(1) << bit)
    + List.filled_by(4, _ => random_word(edit rng, width))

  var cases = List<Case>()
  for map in sample_maps(edit rng, width) {
    cases.push(Case { program: map.to_program(), outputs: words.map(word => map.apply(word)) })
  }

  for program in programs_by_hand(edit rng, width) {
    cases.push(Case { program, outputs: words.map(word => program.run(word)) })
  }

  printed = run_c(c_source(cases, words, width))
  lines = printed.lines()
  for n, case in cases {
    if lines[n].trim() != case.outputs.map(output => "{output}").join(" ") {
      panic("f{n} in tmp/emitted.c gives the wrong outputs for a width of {width}")
    }
  }

  cases.size
}

// A state's program, and what its C function has to turn a state into.
type StateCase { program: StateProgram, input: List<u64>, output: List<u64> }

fn random_state(edit rng: random.Rng, shape: Shape) -> List<u64> {
  List.filled_by(shape.words, _ => random_word(edit rng, shape.width))
}

fn state_program_by_hand(edit rng: random.Rng, shape: Shape) -> StateProgram {
  variables = List.filled_by(shape.words, index => Variable.word(index)) + [Variable.temporary(0)]
  var operations = List.filled_by(4, _ => {
    operation = random_operation(edit rng, shape.width)
    StateOperation {
      target: variables[rng.below(variables.size)],
      operands: operation.terms.map(term => Operand {
        source: variables[rng.below(variables.size)],
        term,
      }),
      constant: operation.constant,
    }
  })

  // The compiler refuses a temporary that's never read.
  whole = Term { shift: :left(0), mask: u64.max_value() }
  operands = [Variable.word(0), :temporary(0)].map(source => Operand { source, term: whole })
  operations.push(StateOperation { target: :word(0), operands })
  StateProgram { shape, temporaries: 1, operations }
}

fn dense_state_map(edit rng: random.Rng, shape: Shape) -> StateMap {
  columns = List.filled_by(shape.bits(), _ => random_state(edit rng, shape))
  bitlinear.state_from_columns(shape, columns, random_state(edit rng, shape))
}

fn sample_state_maps(edit rng: random.Rng, width: Width) -> List<StateMap> {
  shape = Shape { words: 3, width }
  s = bitlinear.state_words(shape)
  mask = random_word(edit rng, width)
  (a, b) = (rng.below(width), rng.below(width))
  t = s[0].xor_shift_left(max(a, 1), mask).add(s[2].rotate_left(b)).xor_constant(mask)
  register = bitlinear.from_words([s[1], s[2], t])
  [
    bitlinear.state_identity(shape),
    bitlinear.from_words(s.reversed()),
    bitlinear.from_words([s[1].shift_left(a), s[0].mask(0), s[0].shift_right(b)]),
    register,
    register.inverse() catch e { panic("{e}") },
    dense_state_map(edit rng, shape),
  ]
}

fn case_of(edit rng: random.Rng, map: StateMap) -> StateCase {
  input = random_state(edit rng, map.shape)
  StateCase { program: map.to_program(), input, output: map.apply(input) }
}

// xoroshiro128's jump, and the longest programs that there are.
fn large_cases() -> List<StateCase> {
  var s = bitlinear.state_words(Shape { words: 2, width: 64 })
  s[1] = s[1].add(s[0])
  s[0] = s[0].rotate_left(24).add(s[1]).add(s[1].shift_left(16))
  s[1] = s[1].rotate_left(37)
  program = bitlinear.from_words(s).big_power(Nat.from_u64(1).shl(64)).to_program()

  var rng = random.new(1)
  var cases: List<StateCase> = [
    StateCase { program, input: [1, 2], output: [0x66fbd4be1df0a7b5, 0x830c3ddbb4aa3172] },
  ]
  for shape in [Shape { words: 16, width: 64 }, Shape { words: 32, width: 32 }] {
    map = dense_state_map(edit rng, shape)
    cases.push(case_of(edit rng, map))
  }

  cases
}

fn state_cases(width: Width) -> List<StateCase> {
  var rng = random.new(width), cases = List<StateCase>()
  for map in sample_state_maps(edit rng, width) { cases.push(case_of(edit rng, map)) }
  for n in 0..20 {
    program = state_program_by_hand(edit rng, Shape { words: 1 + n % 3, width })
    input = random_state(edit rng, program.shape)
    cases.push(StateCase { program, input, output: program.run(input) })
  }

  cases
}

// Returns how many functions were tried.
fn check_states(cases: [StateCase]) -> Int {
  var functions = "#include <stdint.h>\n#include <stdio.h>\n", calls = ""
  for n, case in cases {
    functions.add("{case.program.to_c("f{n}")}\n")
    words = case.input.map(word => "{word}u").join(", ")
    calls.add("""
      {narrowest_type(case.program.shape.width)} s{n}[] = \{{words}};
      f{n}(s{n});
      for (int w = 0; w < {case.input.size}; w++) printf("%llu ", (unsigned long long)s{n}[w]);
      printf("\\n");

      """)
  }

  printed = run_c("{functions}int main(void) \{\n{calls}}\n")
  lines = printed.lines()
  for n, case in cases {
    if lines[n].trim() != case.output.map(word => "{word}").join(" ") {
      panic("f{n} in tmp/emitted.c gives the wrong state")
    }
  }

  cases.size
}

fn main() {
  io.make_folders("tmp")
  var count = check_states(large_cases())
  for width in 1..=64 {
    count += check_width(width) + check_states(state_cases(width))
  }

  Console.print("{count} C functions agree with their maps and programs")
}
