// The plain program that every state's map has, which is used when no search finds a better one.
part of bitlinear

// Gives each word that changes its new value in one operation, which has at most a term for each
// bit of the state.
fn StateMap.word_by_word(self) -> StateProgram {
  claim result.reproduces(self)
  claim result.length() <= 3 * @shape.bits() * @shape.words

  (outputs, inputs) = (@words(), state_words(@shape))
  var program = StateProgram { shape: @shape, operations: [] }

  // Where each word's old value can be read.
  var sources = List.filled_by(@shape.words, index => Variable.word(index))
  for index, output in outputs {
    invariant program.shape == @shape and program.is_well_formed()
    invariant program.has_sources(sources, index) and program.temporaries <= index
    invariant program.operations.sum(done => done.max_length(@shape.width))
      <= 3 * @shape.bits() * index
    invariant is_partway(program.operations, outputs, sources, index, @shape)

    if output == inputs[index] { continue }
    operation = output.assignment(:word(index), sources)
    spec (before, old_sources) = (program.operations, sources)
    if outputs[index + 1..].any(later => later.reads(index)) {
      sources[index] = :temporary(program.temporaries)
      program.temporaries += 1
      saving = copying(sources[index], :word(index), @shape.width)
      proof word_is_saved(before, outputs, old_sources, index, @shape, saving, operation)
      program.operations.push(saving)
    }

    program.operations.push(operation)
  }

  proof all_words_are_replaced(program, self, outputs, sources)
  program
}

// Gives the target this word's value, if the sources hold the state's words.
fn StateWord.assignment(self, target: Variable, sources: [Variable]) -> StateOperation {
  proved require sources.size == @shape.words
  claim result.target == target and result.operands.size <= @shape.bits()
  claim every operand in result.operands { sources.has(operand.source) }
  claim result.gives(self, sources) by { words.masking_keeps(@constant, @shape.width) }

  var operands = List<Operand>()
  for index, source in sources {
    invariant operands.size <= index * @shape.width <= @columns.size
    invariant every state: List<u64> {
      every machine: Machine {
        if @can_be_read(sources, state, machine) {
          machine.sum_of(operands) == picked(@columns, @shape.join(state), index * @shape.width)
        }
      }
    }

    block = @block(index)
    added = block.operands(source)
    prove every state: List<u64> {
      every machine: Machine {
        if @can_be_read(sources, state, machine) {
          machine.sum_of(operands + added)
            == picked(@columns, @shape.join(state), (index + 1) * @shape.width)
        }
      }
    } by {
      sum_of_more(machine, operands, added)
      if @can_be_read(sources, state, machine) {
        one_more_block(self, block, index, sources, state, machine)
      }
    }

    operands.append(added)
  }

  StateOperation { target, operands, constant: @constant }
}

fn copying(target: Variable, source: Variable, width: Width) -> StateOperation {
  claim result.target == target and result.max_length(width) == 0
  claim every operand in result.operands { operand.source == source }
  claim result.copies(source, width) by { whole_word_is_a_copy(result, source, width) }

  StateOperation { target, operands: [Operand { source, term: terms.whole_word(width) }] }
}
