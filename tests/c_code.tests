// What the text looks like. test/compile_c.stet has a C compiler confirm what it means.
import bitlinear { Operation, Program, Term, identity }
import ./helpers { operator_count, printed }

test printed {
  identity(32).xor_shift_left(13)             => ("x ^= x << 13;", 2)
  identity(32).xor_shift_left(7, 0x9d2c5680)  => ("x ^= (x << 7) & 0x9d2c5680;", 3)
  identity(16).rotate_right(3)                => ("x = (x << 13) | (x >> 3);", 1)
  identity(16).mask(0xff).xor_constant(0x100) => ("x = (x & 0x00ff) ^ 0x0100;", 2)
  identity(8).xor_constant(1)                 => ("x ^= 0x01;", 1)
  identity(8).mask(0)                         => ("x = 0x00;", 0)
  identity(12).shift_left(4)                  => ("x = (x << 4) & 0xff0;", 2)
  identity(12).shift_right(4)                 => ("x = x >> 4;", 1)
}

test "a long operation has an operand on each line, and drops a term that's always 0" {
  distances: List<bitlinear.Distance> = [1, 2, 3, 40]
  terms = distances.map(distance => Term { shift: :right(distance), mask: 0xff })
  program = Program { width: 8, operations: [Operation { terms, constant: 1 }] }
  expect program.to_c("f") == """
    uint8_t f(uint8_t x) \{
      x = (x >> 1)
        ^ (x >> 2)
        ^ (x >> 3)
        ^ 0x01;
      return x;
    }
    """
  expect program.instruction_count() == 6
}

test "a rotation prints as its remainder, and a constant without its bits beyond the width" {
  term = Term { shift: :rotate_left(13), mask: 0xfe }
  program = Program { width: 5, operations: [Operation { terms: [term], constant: 0xe2 }] }
  expect "{program}" == "x = (((x << 3) | (x >> 2)) & 0x1e) ^ 0x02;"
}

test "a function takes the narrowest type, and masks a left shift if the word is narrower" {
  (narrowest, widest) = each((2, 8), (9, 16), (17, 32), (33, 64))
  for width in narrowest..=widest {
    code = identity(width).shift_left(1).to_program().to_c("f")
    expect code.starts_with("uint{widest}_t f(uint{widest}_t x) \{\n")
    expect code.has('&') == (width < widest)
  }
}

expect identity(1).to_program().to_c("f") == "uint8_t f(uint8_t x) \{\n  return x;\n}"

test "the instruction count is the number of operators in the text" (program: Program) {
  expect program.instruction_count() == operator_count("{program}")
}

fn signed_shift(width: bitlinear.Width, distance: bitlinear.Distance, mask: u64) -> (Text, Int) {
  term = Term { shift: :right_signed(distance), mask }
  program = Program { width, operations: [Operation { terms: [term] }] }
  ("{program}", program.instruction_count())
}

test signed_shift {
  32, 4, 0xffffffff => ("x = (int32_t)x >> 4;", 1)
  64, 63, 0x87      => ("x = ((int64_t)x >> 63) & 0x0000000000000087;", 2)
  16, 40, 0xffff    => ("x = (int16_t)x >> 15;", 1)
  8, 0, 0xff        => ("x = x;", 0)
  12, 3, 0xfff      => ("x = ((int16_t)(x << 4) >> 7) & 0xfff;", 2)
  1, 5, 1           => ("x = x;", 0)
}
