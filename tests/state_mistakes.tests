// A caller's mistake with a state has to stop the call, as one with a word does.
import bitlinear {
  Operand, Shape, StateOperation, StateProgram, Term, Variable, from_words, identity,
  state_from_columns, state_identity, state_words,
}
import ./helpers { is_stopped }

test "a shape outside the limits is refused" {
  (words, width) = each((17, 64), (17, 61), (32, 33), (25, 41), (33, 1), (1, 65), (0, 8), (8, 0))
  expect is_stopped(() => _ = state_identity(Shape { words, width }))
}

const shape = Shape { words: 3, width: 5 }

// Each call that takes a state.
type Call = apply | inputs_for | column | constant | run

fn pass_state(call: Call, state: [u64]) {
  map = state_identity(shape)
  match call {
    :apply => _ = map.apply(state)
    :inputs_for => _ = map.inputs_for(state)
    :column => _ = state_from_columns(shape, map.columns()[1..] + [copy state], [0, 0, 0])
    :constant => _ = state_from_columns(shape, map.columns(), state)
    :run => _ = StateProgram { shape, operations: [] }.run(state)
  }
}

const misfits: List<List<u64>> = [[], [1, 2], [1, 2, 3, 0], [1, 2, 32], [32, 2, 3], [1, 1 << 63, 3]]

test "every call takes a state just if it fits the shape" {
  call = each(Call.all)
  expect not is_stopped(() => pass_state(call, [31, 0, 31]))
  state = each(misfits)
  expect is_stopped(() => pass_state(call, state))
}

test "a search among the inputs just doesn't find a state that doesn't fit" {
  clear = from_words(state_words(shape).map(word => word.mask(0)))
  inputs = clear.inputs_for([0, 0, 0]) else panic("it's the only output")
  state = each(misfits)
  expect inputs.has([31, 0, 31]) and not inputs.has(state) and inputs.index_of(state) is none
}

type Mistake =
  | too_few_columns
  | too_many_columns
  | missing_word
  | missing_bit
  | no_words
  | too_few_words
  | too_many_words
  | word_of_another_shape
  | adding_a_word_of_another_shape
  | one_word_map_of_another_width
  | wide_constant_for_a_word
  | recutting_to_more_bits
  | recutting_to_fewer_bits
  | recutting_a_word_to_more_bits
  | recutting_a_word_to_fewer_bits
  | too_many_bits_for_one_word

fn make(mistake: Mistake) {
  map = state_identity(shape)
  s = state_words(shape)
  match mistake {
    :too_few_columns => _ = state_from_columns(shape, map.columns()[1..], [0, 0, 0])
    :too_many_columns => _ = state_from_columns(shape, map.columns() + [[0, 0, 0]], [0, 0, 0])
    :missing_word => _ = map.depends_on(3, 0)
    :missing_bit => _ = map.depends_on(0, 5)
    :no_words => _ = from_words(s[3..])
    :too_few_words => _ = from_words(s[1..])
    :too_many_words => _ = from_words(s + [s[0]])
    :word_of_another_shape =>
      _ = from_words(s[1..] + [state_words(Shape { words: 3, width: 6 })[0]])
    :adding_a_word_of_another_shape => _ = s[0].add(state_words(Shape { words: 5, width: 3 })[0])
    :one_word_map_of_another_width => _ = s[0].then(identity(6))
    :wide_constant_for_a_word => _ = s[0].xor_constant(32)
    :recutting_to_more_bits => _ = map.recut(Shape { words: 2, width: 8 })
    :recutting_to_fewer_bits => _ = map.recut(Shape { words: 2, width: 7 })
    :recutting_a_word_to_more_bits => _ = identity(14).recut(shape)
    :recutting_a_word_to_fewer_bits => _ = identity(16).recut(shape)
    :too_many_bits_for_one_word => _ = state_identity(Shape { words: 5, width: 13 }).to_linear_map()
  }
}

test "a word, a bit or a map that doesn't go with the shape is refused" {
  mistake = each(Mistake.all)
  expect is_stopped(() => make(mistake))
}

test "maps of different shapes aren't added or composed, even if they have as many bits" {
  map = state_identity(shape)
  (words, width) = each((5, 3), (1, 15), (3, 6), (2, 5))
  other = state_identity(Shape { words, width })
  (a, b) = each((map, other), (other, map))
  is_sum = each(true, false)
  expect is_stopped(() => _ = if is_sum { a.add(b) } else { a.then(b) })
}

type Use = run | to_map | count | print | to_c

test "a program that names a word or a temporary that doesn't exist is refused" {
  missing = each(Variable.word(3), Variable.temporary(1))
  (target, source) = each((missing, Variable.word(0)), (Variable.word(0), missing))
  operands: List<Operand> = [Operand { source, term: Term { shift: :left(1), mask: 31 } }]
  program = StateProgram {
    shape,
    temporaries: 1,
    operations: [StateOperation { target, operands }],
  }

  use = each(Use.all)
  expect is_stopped(() => match use {
    :run => _ = program.run([1, 2, 3])
    :to_map => _ = program.to_map()
    :count => _ = program.instruction_count()
    :print => _ = "{program}"
    :to_c => _ = program.to_c("f")
  })
}

fn can_set(target: Variable) -> Bool {
  operations: List<StateOperation> = [StateOperation { target, operands: [] }]
  StateProgram { shape, temporaries: 1, operations }.is_well_formed()
}

test "a caller can ask whether a program is well formed, and isn't stopped if it's not" {
  expect can_set(:word(2)) and can_set(:temporary(0))
  expect not can_set(:word(3)) and not can_set(:temporary(1))
}

test "a caller can ask whether a state fits" {
  expect shape.fits([31, 0, 31])
  expect not shape.fits([1, 2]) and not shape.fits([1, 2, 32])
}
