// A caller's mistake has to stop the call. Cutting a word to fit would give a wrong answer quietly.
import bitlinear { Operation, Program, Term, Width, from_columns, identity }
import ./helpers { is_stopped }
import ./samples { cut }

type Mistake =
  | wide_input
  | wide_output
  | wide_constant
  | wide_column
  | wide_last_column
  | wide_constant_for_columns
  | wide_program_input
  | wide_operation_input
  | wide_term_input
  | no_columns
  | too_many_columns
  | missing_bit
  | adding_two_widths
  | composing_two_widths
  | adding_a_narrower_map
  | composing_with_a_narrower_map

fn make(mistake: Mistake, width: Width) {
  map = identity(width)
  too_wide = u64(1) << width
  term = Term { shift: :right(1), mask: u64.max_value() }
  match mistake {
    :wide_input => _ = map.apply(too_wide)
    :wide_output => _ = map.inputs_for(too_wide)
    :wide_constant => _ = map.xor_constant(too_wide)
    :wide_column => _ = from_columns(List.filled(width, too_wide))
    :wide_last_column => _ = from_columns(map.columns()[1..] + [too_wide])
    :wide_constant_for_columns => _ = from_columns(map.columns(), too_wide)
    :wide_program_input => _ = map.to_program().run(too_wide)
    :wide_operation_input => _ = Operation { terms: [term] }.value(too_wide, width)
    :wide_term_input => _ = term.value(too_wide, width)
    :no_columns => _ = from_columns(map.columns()[width..])
    :too_many_columns => _ = from_columns(List.filled(64 + width, u64(0)))
    :missing_bit => _ = map.depends_on(width)
    :adding_two_widths => _ = map.add(identity(width + 1))
    :composing_two_widths => _ = map.then(identity(width + 1))
    :adding_a_narrower_map => _ = identity(width + 1).add(map)
    :composing_with_a_narrower_map => _ = identity(width + 1).then(map)
  }
}

test "a word, a bit or a map of the wrong width is refused" {
  mistake = each(Mistake.all)
  width = each(1, 63)
  expect is_stopped(() => make(mistake, width))
}

// Each call that takes a word of some width.
type Call = apply | inputs_for | xor_constant | column | constant | run | operation | term

fn pass_word(call: Call, word: u64, width: Width, term: Term, operation: Operation) {
  program = Program { width, operations: [operation] }
  map = program.to_map()
  match call {
    :apply => _ = map.apply(word)
    :inputs_for => _ = map.inputs_for(word)
    :xor_constant => _ = map.xor_constant(word)
    :column => _ = from_columns(map.columns()[1..] + [word])
    :constant => _ = from_columns(map.columns(), word)
    :run => _ = program.run(word)
    :operation => _ = operation.value(word, width)
    :term => _ = term.value(word, width)
  }
}

test "every call takes a word just if it fits the width" (
  width: Width,
  number: u64,
  extra_bit: bitlinear.Bit,
  term: Term,
  operation: Operation,
) {
  call = each(Call.all)
  word = cut(number, width) | (u64(1) << extra_bit)
  expect is_stopped(() => pass_word(call, word, width, term, operation)) == (extra_bit >= width)
}
