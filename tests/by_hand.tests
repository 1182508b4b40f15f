// Programs that a user writes out. They can have what `to_program` never emits: distances beyond
// the width, bits beyond it in masks and constants, and terms that repeat or are always 0.
import bitlinear { Operation, Program, Term, Width }
import ./samples { cut, is_set }

// Runs a program one bit at a time, with none of the package's code.
fn walk(program: Program, word: u64) -> u64 {
  var bits = List.filled_by(program.width, i => is_set(word, i))
  for operation in program.operations {
    bits = List.filled_by(program.width, i => next_bit(bits, operation, i))
  }

  var output: u64 = 0
  for i, bit in bits { output += u64(bit) << i }
  output
}

fn next_bit(bits: [Bool], operation: Operation, i: Int) -> Bool {
  count = operation.terms.count(
    term => is_set(term.mask, i) and match term.shift {
      :left(n) => i >= n and bits[i - n]
      :right(n) => i + n < bits.size and bits[i + n]
      :rotate_left(n) => bits[(i - n).floor_mod(bits.size)]
      :right_signed(n) => if i + n < bits.size { bits[i + n] } else { bits[bits.size - 1] }
    }
  )
  (count % 2 == 1) != is_set(operation.constant, i)
}

test "a program and its map do what its operations say" (program: Program, word: u64) {
  input = cut(word, program.width)
  expected = walk(program, input)
  expect program.run(input) == expected
  expect program.to_map().apply(input) == expected
}

test "a rotation goes by its remainder, and bits beyond the width are ignored" {
  term = Term { shift: :rotate_left(13), mask: 0xfe }
  program = Program { width: 5, operations: [Operation { terms: [term], constant: 0xe2 }] }
  expect program.run(0b00111) == 0b11010
}
