// A caller's mistake has to stop the call. Cutting a word to fit would give a wrong answer quietly.
import bitlinear { Operation, Term, from_columns, identity }
import sim
import tasks

type Mistake =
  | wide_input
  | wide_output
  | wide_constant
  | wide_column
  | wide_last_column
  | wide_constant_for_columns
  | wide_program_input
  | wide_operation_input
  | wide_term_input
  | no_columns
  | too_many_columns
  | missing_bit
  | adding_two_widths
  | composing_two_widths
  | adding_a_narrower_map
  | composing_with_a_narrower_map

fn make(mistake: Mistake, width: bitlinear.Width) {
  map = identity(width)
  too_wide = u64(1) << width
  term = Term { shift: :right(1), mask: u64.max_value() }
  match mistake {
    :wide_input => _ = map.apply(too_wide)
    :wide_output => _ = map.inputs_for(too_wide)
    :wide_constant => _ = map.xor_constant(too_wide)
    :wide_column => _ = from_columns(List.filled(width, too_wide))
    :wide_last_column => _ = from_columns(map.columns()[1..] + [too_wide])
    :wide_constant_for_columns => _ = from_columns(map.columns(), too_wide)
    :wide_program_input => _ = map.to_program().run(too_wide)
    :wide_operation_input => _ = Operation { terms: [term] }.value(too_wide, width)
    :wide_term_input => _ = term.value(too_wide, width)
    :no_columns => _ = from_columns(map.columns()[width..])
    :too_many_columns => _ = from_columns(List.filled(64 + width, u64(0)))
    :missing_bit => _ = map.depends_on(width)
    :adding_two_widths => _ = map.add(identity(width + 1))
    :composing_two_widths => _ = map.then(identity(width + 1))
    :adding_a_narrower_map => _ = identity(width + 1).add(map)
    :composing_with_a_narrower_map => _ = identity(width + 1).then(map)
  }
}

test "a word, a bit or a map of the wrong width is refused" {
  mistake = each(Mistake.all)
  width = each(1, 63)
  sim.allow_panics(1)
  expect tasks.isolated(() => make(mistake, width)) fails tasks.StopReport { .. }
}
