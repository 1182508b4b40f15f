import bitlinear { Operation, Program, Term, Width, identity }
import ./chains { Step, chain, walk }
import ./samples { Sample, cut }

// An operation is linear, so it's right on every word if it's right on 0 and on each single bit.
fn telling_words(width: Width) -> List<u64> {
  List.filled_by(width + 1, bit => if bit == width { 0 } else { u64(1) << bit })
}

test "a program reproduces its map" (sample: Sample, word: u64) {
  program = sample.map().to_program()
  model = sample.model()
  for input in telling_words(sample.width) + [cut(word, sample.width)] {
    expect program.run(input) == model.apply(input)
  }
}

test "a program reproduces the steps that built its map" (
  width: Width,
  steps: List<Step>,
  word: u64,
) {
  input = cut(word, width)
  expect chain(width, steps).to_program().run(input) == walk(width, steps, input)
}

test "each kind of term is emitted where it's needed" {
  x = identity(8)
  map = x.shift_left(1).add(x.rotate_left(3)).add(x.shift_right(2).mask(0x0f)).xor_constant(9)
  terms: List<Term> = [
    Term { shift: :left(1), mask: 0xfe },
    Term { shift: :rotate_left(3), mask: 0xff },
    Term { shift: :right(2), mask: 0x0f },
  ]
  expect map.to_program() == Program { width: 8, operations: [Operation { terms, constant: 9 }] }
}
