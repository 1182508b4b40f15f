// Has a C compiler run the printed code for states at every width. A map's code has to agree with
// `apply`, and that of a program that's written by hand with `run`.
import bitlinear { Operand, Shape, StateMap, StateOperation, StateProgram, Term, Variable, Width }
import random
import ../tests/known_state_maps { doubling, two_to_the, xoroshiro128 }
import ../tests/samples { random_word }
import ../tests/state_samples { dense_state_map, random_state }
import ./c_support { narrowest_type, random_operation, run_c }

// A state's program, and what its C function has to turn a state into.
type StateCase { program: StateProgram, input: List<u64>, output: List<u64> }

fn state_program_by_hand(edit rng: random.Rng, shape: Shape) -> StateProgram {
  variables = List.filled_by(shape.words, index => Variable.word(index)) + [Variable.temporary(0)]
  var operations = List.filled_by(4, _ => {
    operation = random_operation(edit rng, shape.width)
    StateOperation {
      target: variables[rng.below(variables.size)],
      operands: operation.terms.map(term => Operand {
        source: variables[rng.below(variables.size)],
        term,
      }),
      constant: operation.constant,
    }
  })

  // The compiler refuses a temporary that's never read.
  whole = Term { shift: :left(0), mask: u64.max_value() }
  operands = [Variable.word(0), :temporary(0)].map(source => Operand { source, term: whole })
  operations.push(StateOperation { target: :word(0), operands })
  StateProgram { shape, temporaries: 1, operations }
}

fn sample_state_maps(edit rng: random.Rng, width: Width) -> List<StateMap> {
  shape = Shape { words: 3, width }
  s = bitlinear.state_words(shape)
  mask = random_word(edit rng, width)
  (a, b) = (rng.below(width), rng.below(width))
  t = s[0].xor_shift_left(max(a, 1), mask).add(s[2].rotate_left(b)).xor_constant(mask)
  register = bitlinear.from_words([s[1], s[2], t])
  [
    bitlinear.state_identity(shape),
    bitlinear.from_words(s.reversed()),
    bitlinear.from_words([s[1].shift_left(a), s[0].mask(0), s[0].shift_right(b)]),
    bitlinear.from_words([
      s[1].shift_right_signed(a),
      s[2].shift_left(1).add(s[0].shift_right_signed(63).mask(mask)),
      s[0].add(s[1].shift_left(b).shift_right_signed(63).mask(mask)),
    ]),
    register,
    register.inverse() catch e { panic("{e}") },
    dense_state_map(edit rng, shape),
  ]
}

fn case_of(edit rng: random.Rng, map: StateMap) -> StateCase {
  input = random_state(edit rng, map.shape)
  StateCase { program: map.to_program(), input, output: map.apply(input) }
}

// xoroshiro128's jump, and the longest programs that there are.
fn large_cases() -> List<StateCase> {
  program = xoroshiro128().big_power(two_to_the(64)).to_program()
  var rng = random.new(1)
  var cases: List<StateCase> = [
    StateCase { program, input: [1, 2], output: [0x66fbd4be1df0a7b5, 0x830c3ddbb4aa3172] },
  ]
  for shape in [Shape { words: 16, width: 64 }, Shape { words: 32, width: 32 }] {
    map = dense_state_map(edit rng, shape)
    cases.push(case_of(edit rng, map))
  }

  cases
}

fn doubling_case() -> StateCase {
  StateCase { program: doubling().to_program(), input: [1 << 63, 1 << 63], output: [0x87, 1] }
}

fn state_cases(width: Width) -> List<StateCase> {
  var rng = random.new(width), cases = List<StateCase>()
  for map in sample_state_maps(edit rng, width) { cases.push(case_of(edit rng, map)) }
  for n in 0..20 {
    program = state_program_by_hand(edit rng, Shape { words: 1 + n % 3, width })
    input = random_state(edit rng, program.shape)
    cases.push(StateCase { program, input, output: program.run(input) })
  }

  cases
}

// Returns how many functions were tried.
fn check_states(cases: [StateCase]) -> Int {
  var functions = "#include <stdint.h>\n#include <stdio.h>\n", calls = ""
  for n, case in cases {
    functions.add("{case.program.to_c("f{n}")}\n")
    words = case.input.map(word => "{word}u").join(", ")
    calls.add("""
      {narrowest_type(case.program.shape.width)} s{n}[] = \{{words}};
      f{n}(s{n});
      for (int w = 0; w < {case.input.size}; w++) printf("%llu ", (unsigned long long)s{n}[w]);
      printf("\\n");

      """)
  }

  printed = run_c("states", "{functions}int main(void) \{\n{calls}}\n")
  lines = printed.lines()
  for n, case in cases {
    if lines[n].trim() != case.output.map(word => "{word}").join(" ") {
      panic("f{n} in tmp/states.c gives the wrong state")
    }
  }

  cases.size
}

fn main() {
  var count = check_states(large_cases() + [doubling_case()])
  for width in 1..=64 { count += check_states(state_cases(width)) }
  Console.print("{count} C functions agree with their states' maps and programs")
}
