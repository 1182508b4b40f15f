// Turning a state's map back into shifts, masks and exclusive-ors.
part of bitlinear

// Operations that reproduce the map. They're the fewest that a short search finds, which may not be
// the fewest there are. Equal maps give the same program, however they were built.
pub fn StateMap.to_program(self) -> StateProgram {
  var best = @word_by_word()
  for program in mixed(self) {
    if program.size() < best.size() and program.to_map() == self { best = program }
  }

  best
}

// Programs are ranked by their instructions, and then by their statements.
fn StateProgram.size(self) -> (Int, Int) { (@instruction_count(), @operations.size) }

// The program that every map has. It gives each word that changes its new value in one operation,
// which has at most a term for each bit of the state.
fn StateMap.word_by_word(self) -> StateProgram {
  (outputs, inputs) = (@words(), state_words(@shape))
  var program = StateProgram { shape: @shape, operations: [] }

  // Where each word's old value can be read.
  var sources = List.filled_by(@shape.words, index => Variable.word(index))
  for index, output in outputs {
    if output == inputs[index] { continue }
    operation = output.assignment(:word(index), sources)
    if outputs[index + 1..].any(later => later.reads(index)) {
      sources[index] = :temporary(program.temporaries)
      program.temporaries += 1
      program.operations.push(copying(sources[index], :word(index), @shape.width))
    }

    program.operations.push(operation)
  }

  program
}

// Gives the target this word's value, if the sources hold the state's words.
fn StateWord.assignment(self, target: Variable, sources: [Variable]) -> StateOperation {
  var operands = List<Operand>()
  for index, source in sources { operands.append(@block(index).operands(source)) }
  StateOperation { target, operands, constant: @constant }
}

// What one of the state's words adds to this one.
fn StateWord.block(self, index: Size) -> LinearMap {
  require index < @shape.words

  from_columns(@columns[index * @shape.width..(index + 1) * @shape.width])
}

fn StateWord.reads(self, index: Size) -> Bool {
  require index < @shape.words

  @block(index).matrix != matrix.zero
}

// Operands whose exclusive-or is what the map's matrix turns the source into.
fn LinearMap.operands(self, source: Variable) -> List<Operand> {
  operations.by_diagonals(@matrix, @width).terms.map(term => Operand { source, term })
}

fn copying(target: Variable, source: Variable, width: Width) -> StateOperation {
  StateOperation { target, operands: [Operand { source, term: terms.whole_word(width) }] }
}
