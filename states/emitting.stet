// Turning a state's map back into shifts, masks and exclusive-ors.
part of bitlinear

// Operations that reproduce the map. They're the fewest that a short search finds, which may not be
// the fewest there are. Equal maps give the same program, however they were built.
pub fn StateMap.to_program(self) -> StateProgram {
  claim terminates
  claim result.reproduces(self)
  claim result.instruction_count() <= 3 * @shape.bits() * @shape.words
  claim result.is_same_or_shorter(@unsigned_program(@word_by_word(), mixed(self)))
  claim if @own_programs() is some(programs) {
    result.instruction_count() <= programs.sum(own => own.length())
  }

  plain = @word_by_word()
  drafts = mixed(self)
  unsigned = @unsigned_program(plain, drafts)

  // Those that swap a word's halves come last, so that they only win with fewer instructions.
  swapping = drafts.filter(draft => draft.swapping != draft.signed).map(draft => draft.swapping)
  proposals = [plain] + drafts.map(draft => draft.signed) + swapping
  @with_own_programs(@with_signed_shifts(unsigned, proposals))
}

// The shortest of the plain program and the drafts without signed shifts.
fn StateMap.unsigned_program(self, plain: StateProgram, drafts: [Draft]) -> StateProgram {
  proved require plain.reproduces(self),
    plain.instruction_count() <= 3 * @shape.bits() * @shape.words
  claim result.reproduces(self)
  claim result.instruction_count() <= 3 * @shape.bits() * @shape.words

  var best = copy plain
  for draft in drafts {
    // A proposal is only taken once it has been turned back into this very map.
    invariant best.reproduces(self)

    // The plain program is within the limit, and only a shorter one replaces it.
    invariant best.instruction_count() <= 3 * @shape.bits() * @shape.words

    program = draft.unsigned
    if program.size() < best.size() and program.to_map() == self { best = program }
  }

  best
}

// Keeps the unsigned program, unless signed shifts give a proposal fewer instructions than it has.
fn StateMap.with_signed_shifts(
  self,
  unsigned: StateProgram,
  proposals: [StateProgram],
) -> StateProgram {
  proved require unsigned.reproduces(self)
  claim result.reproduces(self) and result.is_same_or_shorter(unsigned)

  var best = copy unsigned
  for proposal in proposals {
    // Only a program that's been checked, and has fewer instructions, replaces the best.
    invariant best.reproduces(self) and best.is_same_or_shorter(unsigned)

    program = signed_program(proposal)
    if program.instruction_count() < best.instruction_count() and program.to_map() == self {
      best = program
    }
  }

  best
}

// A program that does what this one does, with signed shifts if those make it shorter. Each
// source's terms are rewritten on their own, and one that has to be rotated first gets a new
// temporary.
fn signed_program(proposal: StateProgram) -> StateProgram {
  width = proposal.shape.width
  var program = StateProgram { ..proposal, operations: [] }
  for operation in proposal.operations {
    var operands = List<Operand>()
    for group in operation.operands.chunks_by(operand => operand.source) {
      rewrite = signs.shortened(group.map(operand => operand.term), width) else {
        operands.extend(group)
        continue
      }

      var source = group[0].source
      if rewrite.rotation != 0 {
        rotated = Operand { source, term: rewrite.rotating(width) }
        source = :temporary(program.temporaries)
        program.temporaries += 1
        program.operations.push(StateOperation { target: source, operands: [rotated] })
      }

      operands.append(rewrite.terms.map(term => Operand { source, term }))
    }

    program.operations.push(StateOperation { ..operation, operands })
  }

  program
}

// Programs are ranked by their instructions, and then by their statements.
fn StateProgram.size(self) -> (Int, Int) { (@instruction_count(), @operations.size) }

// The program that every map has. It gives each word that changes its new value in one operation,
// which has at most a term for each bit of the state.
fn StateMap.word_by_word(self) -> StateProgram {
  claim result.reproduces(self)
  claim result.instruction_count() <= 3 * @shape.bits() * @shape.words

  (outputs, inputs) = (@words(), state_words(@shape))
  var program = StateProgram { shape: @shape, operations: [] }

  // Where each word's old value can be read.
  var sources = List.filled_by(@shape.words, index => Variable.word(index))
  for index, output in outputs {
    invariant program.shape == @shape and program.is_well_formed()
    invariant program.has_sources(sources, index) and program.temporaries <= index
    invariant program.operations.sum(done => done.limit(@shape.width)) <= 3 * @shape.bits() * index
    invariant is_partway(program.operations, outputs, sources, index, @shape)

    if output == inputs[index] { continue }
    operation = output.assignment(:word(index), sources)
    spec (before, old_sources) = (program.operations, sources)
    if outputs[index + 1..].any(later => later.reads(index)) {
      sources[index] = :temporary(program.temporaries)
      program.temporaries += 1
      saving = copying(sources[index], :word(index), @shape.width)
      proof word_is_saved(before, outputs, old_sources, index, @shape, saving, operation)
      program.operations.push(saving)
    }

    program.operations.push(operation)
  }

  proof all_words_are_replaced(program, self, outputs, sources)
  program
}

// Gives the target this word's value, if the sources hold the state's words.
fn StateWord.assignment(self, target: Variable, sources: [Variable]) -> StateOperation {
  proved require sources.size == @shape.words
  claim result.target == target and result.operands.size <= @shape.bits()
  claim every operand in result.operands { sources.has(operand.source) }
  claim result.gives(self, sources) by { words.masking_keeps(@constant, @shape.width) }

  var operands = List<Operand>()
  for index, source in sources {
    invariant operands.size <= index * @shape.width <= @columns.size
    invariant every state: List<u64> {
      every machine: Machine {
        if @can_be_read(sources, state, machine) {
          machine.sum_of(operands) == picked(@columns, @shape.join(state), index * @shape.width)
        }
      }
    }

    block = @block(index)
    added = block.operands(source)
    prove every state: List<u64> {
      every machine: Machine {
        if @can_be_read(sources, state, machine) {
          machine.sum_of(operands + added)
            == picked(@columns, @shape.join(state), (index + 1) * @shape.width)
        }
      }
    } by {
      sum_of_more(machine, operands, added)
      if @can_be_read(sources, state, machine) {
        one_more_block(self, block, index, sources, state, machine)
      }
    }

    operands.append(added)
  }

  StateOperation { target, operands, constant: @constant }
}

// What one of the state's words adds to this one.
fn StateWord.block(self, index: Size) -> LinearMap {
  require index < @shape.words
  claim result.is_block_of(self, index)

  from_columns(@columns[index * @shape.width..(index + 1) * @shape.width])
}

fn StateWord.reads(self, index: Size) -> Bool {
  require index < @shape.words
  claim result == @depends_on(index)

  @block(index).matrix != matrix.zero
}

// Operands whose exclusive-or is what the map's matrix turns the source into.
fn LinearMap.operands(self, source: Variable) -> List<Operand> {
  claim result.size <= @width and every operand in result { operand.source == source }
  claim every machine: Machine {
    if machine.width == @width {
      machine.sum_of(result) == image(@matrix, machine.get(source))
    }
  }

  list = operations.by_diagonals(@matrix, @width).terms
  operands = list.map(term => Operand { source, term })
  prove every machine: Machine {
    if machine.width == @width {
      machine.sum_of(operands) == image(@matrix, machine.get(source))
    }
  } by {
    if machine.width == @width {
      sum_of_one_source(machine, operands, list, source)
      operations.sum_is_image(list, @matrix, @width, machine.get(source), 64)
      words.masking_keeps(machine.get(source), 64)
    }
  }

  operands
}

fn copying(target: Variable, source: Variable, width: Width) -> StateOperation {
  claim result.target == target and result.limit(width) == 0
  claim every operand in result.operands { operand.source == source }
  claim result.copies(source, width) by { whole_word_is_a_copy(result, source, width) }

  StateOperation { target, operands: [Operand { source, term: terms.whole_word(width) }] }
}
