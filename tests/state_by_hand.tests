// Programs for states that are written by hand, with masks and constants of any width.
import bitlinear { Operand, Shape, StateOperation, StateProgram, Term, Variable }
import ./chains { Step, walk }
import ./helpers { operator_count }
import ./samples { cut }
import ./state_samples { SmallShape, seeded_state }

// The variables are numbered through the words and then the temporaries, modulo how many there are.
data Statement { target: u8, operands: List<(u8, Term)>, constant: u64 }

const temporaries = 2

fn variable(number: u8, shape: Shape) -> Variable {
  at = Int(number) % (shape.words + temporaries)
  if at < shape.words { :word(at) } else { :temporary(at - shape.words) }
}

fn written(shape: Shape, statements: [Statement]) -> StateProgram {
  operations = statements.map(statement => StateOperation {
    target: variable(statement.target, shape),
    operands: statement.operands.map(((from, term)) => Operand {
      source: variable(from, shape),
      term,
    }),
    constant: statement.constant,
  })

  StateProgram { shape, temporaries, operations }
}

fn as_steps(term: Term) -> List<Step> {
  match term.shift {
    :left(n) => [:shift_left(n), :mask(term.mask)]
    :right(n) => [:shift_right(n), :mask(term.mask)]
    :rotate_left(n) => [:rotate_left(n), :mask(term.mask)]
    :right_signed(n) => [:shift_right_signed(n), :mask(term.mask)]
  }
}

fn by_bits(shape: Shape, statements: [Statement], state: [u64]) -> List<u64> {
  var values = state + List.filled(temporaries, u64(0))
  for statement in statements {
    var total = cut(statement.constant, shape.width)
    for (from, term) in statement.operands {
      total ^= walk(shape.width, as_steps(term), values[Int(from) % values.size])
    }

    values[Int(statement.target) % values.size] = total
  }

  values[..shape.words]
}

test "a state's program runs as it's written, and its map agrees" (
  size: SmallShape,
  statements: List<Statement>,
  seed: u32,
) {
  program = written(size.shape(), statements)
  state = seeded_state(size.shape(), seed)
  expected = by_bits(size.shape(), statements, state)
  expect program.run(state) == expected and program.to_map().apply(state) == expected
}

test "copying a word takes no instruction, and a constant's extra bits are ignored" {
  whole = Term { shift: :left(0), mask: 0xff }
  program = StateProgram {
    shape: Shape { words: 2, width: 8 },
    temporaries: 1,
    operations: [
      StateOperation {
        target: :temporary(0),
        operands: [Operand { source: :word(0), term: whole }],
      },
      StateOperation {
        target: :word(0),
        operands: [Operand { source: :word(1), term: whole }],
        constant: 0x100,
      },
      StateOperation {
        target: :word(1),
        operands: [Operand { source: :temporary(0), term: whole }],
        constant: 0x104,
      },
    ],
  }

  expect program.run([1, 2]) == [2, 5] and program.instruction_count() == 1
  expect program.to_c("f") == """
    void f(uint8_t s[2]) \{
      uint8_t t0 = 0;
      t0 = s[0];
      s[0] = s[1];
      s[1] = t0 ^ 0x04;
    }
    """
}

test "a state's instruction count is the number of operators in the text" (
  size: SmallShape,
  statements: List<Statement>,
) {
  program = written(size.shape(), statements)
  expect program.instruction_count() == operator_count("{program}")
}
