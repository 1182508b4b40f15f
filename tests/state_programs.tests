import bitlinear { Shape, StateMap, Width, identity, state_from_columns, state_identity }
import ./chains { Step, chain }
import ./known_state_maps {
  two_to_the, xoroshiro, xoroshiro128, xorshift1024, xorshift128, xoshiro, xoshiro256,
}
import ./lines { Line, describe, follow }
import ./samples { Sample }
import ./state_samples {
  SmallShape, StateSample, extreme_shapes, one_bit, random_model, seeded_state, zeros,
}

test "a state's program reproduces its map, within the limit" (sample: StateSample) {
  (shape, model) = (sample.shape(), sample.model())
  program = model.map().to_program()

  // A program is linear, so it's right on every state if it's right on 0 and on each single bit.
  expect program.run(zeros(shape)) == model.constant
  for position in 0..shape.bits() {
    expect program.run(one_bit(shape, position)) == model.apply(one_bit(shape, position))
  }

  expect program.to_map() == model.map()
  expect program.instruction_count() <= 3 * shape.bits() * shape.words
}

test "a state's program reproduces the lines that described it" (
  size: SmallShape,
  lines: List<Line>,
  seed: u32,
) {
  state = seeded_state(size.shape(), seed)
  expect describe(size.shape(), lines).to_program().run(state) == follow(size.shape(), lines, state)
}

test "a dense map of an extreme shape has a program within the limit" {
  set_time_limit(120s)
  shape = each(extreme_shapes)
  model = random_model(shape, :dense, 1)
  program = model.map().to_program()
  state = seeded_state(shape, 2)
  expect program.run(state) == model.apply(state)
  expect program.instruction_count() <= 3 * shape.bits() * shape.words
}

test "the identity of any shape needs no operations" (size: SmallShape) {
  program = state_identity(size.shape()).to_program()
  expect program.operations == [] and "{program}" == ""
}

test "a jump of xoroshiro128 has a program" {
  program = xoroshiro128().big_power(two_to_the(64)).to_program()
  expect program.run([1, 2]) == [0x66fbd4be1df0a7b5, 0x830c3ddbb4aa3172]
  expect program.instruction_count() <= 768
}

test "swapping two words takes no instructions" {
  program = identity(64).rotate_left(32).recut(Shape { words: 2, width: 32 }).to_program()
  expect program.instruction_count() == 0 and program.run([1, 2]) == [2, 1]
  expect "{program}" == "uint32_t t0 = 0;\nt0 = s[0];\ns[0] = s[1];\ns[1] = t0;"
}

// The instructions for a step and for its inverse.
fn counts(step: StateMap) -> (Int, Int) {
  inverse = step.inverse() catch collision { panic("{collision}") }
  (forward, back) = (step.to_program(), inverse.to_program())
  if forward.to_map() != step or back.to_map() != inverse { panic("a program is wrong") }
  (forward.instruction_count(), back.instruction_count())
}

// The first three have to be within 14 and 40. The rest show that the search isn't just for those.
test counts {
  xorshift128()             => (7, 11)
  xoroshiro128()            => (6, 6)
  xoshiro256()              => (10, 12)
  xoroshiro(64, 49, 21, 28) => (6, 6)
  xoroshiro(32, 26, 9, 13)  => (6, 6)
  xoshiro(32, 9, 11)        => (10, 12)
  xorshift1024()            => (7, 13)
}

test "xoroshiro128 is found as it was published" {
  expect xoroshiro128().to_program().to_c("next") == """
    void next(uint64_t s[2]) \{
      s[1] ^= s[0];
      s[0] = (s[0] << 24) | (s[0] >> 40);
      s[0] ^= s[1] ^ (s[1] << 16);
      s[1] = (s[1] << 37) | (s[1] >> 27);
    }
    """
}

test "equal maps give the same program" (size: SmallShape, lines: List<Line>) {
  map = describe(size.shape(), lines)
  expect state_from_columns(map.shape, map.columns(), map.constant()).to_program()
    == map.to_program()
}

test "a state of one word takes no more than the word's own program" (
  sample: Sample,
  width: Width,
  steps: List<Step>,
) {
  for map in [sample.map(), chain(width, steps)] {
    program = map.recut(Shape { words: 1, width: map.width }).to_program()
    expect program.instruction_count() <= map.to_program().instruction_count()
    expect program.to_map().to_linear_map() == map
  }
}

test "of two lists with as many instructions, a state takes the one with fewer statements" {
  var s = bitlinear.state_words(Shape { words: 2, width: 8 })
  s[1] = s[1].add(s[0])
  s[0] = s[0].xor_shift_right(3)
  map = bitlinear.from_words(s)
  program = map.to_program()
  expect map.apply([0x80, 1]) == [0x90, 0x81] and program.run([0x80, 1]) == [0x90, 0x81]
  expect "{program}" == "s[1] ^= s[0];\ns[0] ^= s[0] >> 3;" and program.instruction_count() == 3
}

test "a state's list doesn't swap a word's halves if that saves no instruction" {
  columns: List<u64> = [4, 64, 8, 128, 1, 16, 2, 32, 1025, 2052, 16, 4160, 0, 256, 512, 0]
  map = bitlinear.from_columns(columns).recut(Shape { words: 2, width: 8 })
  program = map.to_program()
  expect map.apply([1, 1]) == [5, 4] and program.run([1, 1]) == [5, 4]
  expect program.instruction_count() == 35 and program.operations.size == 3
  expect "{program}".starts_with("uint8_t t0 = 0;\nt0 = (s[1] << 4) | (s[1] >> 4);\n")
}
