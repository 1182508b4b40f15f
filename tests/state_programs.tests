import bitlinear { Shape, identity, state_identity }
import ./generators { two_to_the, xoroshiro128 }
import ./state_samples {
  SmallShape, StateSample, extreme_shapes, one_bit, random_model, seeded_state, zeros,
}
import ./state_words { Line, describe, follow }

test "a state's program reproduces its map, within the limit" (sample: StateSample) {
  (shape, model) = (sample.shape(), sample.model())
  program = model.map().to_program()

  // A program is linear, so it's right on every state if it's right on 0 and on each single bit.
  expect program.run(zeros(shape)) == model.constant
  for position in 0..shape.bits() {
    expect program.run(one_bit(shape, position)) == model.apply(one_bit(shape, position))
  }

  expect program.to_map() == model.map()
  expect program.instruction_count() <= 3 * shape.bits() * shape.words
}

test "a state's program reproduces the lines that described it" (
  size: SmallShape,
  lines: List<Line>,
  seed: u32,
) {
  state = seeded_state(size.shape(), seed)
  expect describe(size.shape(), lines).to_program().run(state) == follow(size.shape(), lines, state)
}

test "a dense map of an extreme shape has a program within the limit" {
  set_time_limit(120s)
  shape = each(extreme_shapes)
  model = random_model(shape, :dense, 1)
  program = model.map().to_program()
  state = seeded_state(shape, 2)
  expect program.run(state) == model.apply(state)
  expect program.instruction_count() <= 3 * shape.bits() * shape.words
}

test "the identity of any shape needs no operations" (size: SmallShape) {
  program = state_identity(size.shape()).to_program()
  expect program.operations == [] and "{program}" == ""
}

test "a jump of xoroshiro128 has a program" {
  program = xoroshiro128().big_power(two_to_the(64)).to_program()
  expect program.run([1, 2]) == [0x66fbd4be1df0a7b5, 0x830c3ddbb4aa3172]
  expect program.instruction_count() <= 768
}

test "swapping two words takes no instructions" {
  program = identity(64).rotate_left(32).recut(Shape { words: 2, width: 32 }).to_program()
  expect program.instruction_count() == 0 and program.run([1, 2]) == [2, 1]
  expect "{program}" == "uint32_t t0 = 0;\nt0 = s[0];\ns[0] = s[1];\ns[1] = t0;"
}
