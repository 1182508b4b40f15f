// Why the program that every state's map has reproduces it, within the limit.
part of bitlinear

// Whether each word of the state that this word reads is in its source.
spec fn StateWord.can_be_read(self, sources: [Variable], state: [u64], machine: Machine) -> Bool {
  machine.width == @shape.width
    and @shape.is_state(state)
    and sources.size == @shape.words
    and every index, source in sources {
      not @is_affected_by(index) or machine.get(source) == state[index]
    }
}

proof fn one_more_block(
  word: StateWord,
  block: LinearMap,
  index: Size,
  sources: [Variable],
  state: [u64],
  machine: Machine,
) {
  require word.can_be_read(sources, state, machine), block.is_block_of(word, index)

  spec vector = word.shape.join(state)
  claim (index + 1) * block.width <= word.columns.size
    and picked(word.columns, vector, (index + 1) * block.width)
      == picked(word.columns, vector, index * block.width)
        ^ image(block.matrix, machine.get(sources[index]))

  picked_from_block(word, block, state, index, block.width)
  matrix.image_of_narrow_word(block.matrix, state[index], block.width, 64)
  if not word.is_affected_by(index) { matrix.image_by_zero(block.matrix, state[index]) }
}

// Whether the first few words have their new values, and the rest can still be worked out.
spec fn Machine.is_partway(
  self,
  outputs: [StateWord],
  sources: [Variable],
  state: [u64],
  done: Int,
) -> Bool {
  outputs.size == state.size and every index, output in outputs {
    output.shape.is_state(state)
      and if index < done {
        @get(:word(index)) == output.output(state)
      } else {
        @get(:word(index)) == state[index] and output.can_be_read(sources, state, self)
      }
  }
}

spec fn is_partway(
  list: [StateOperation],
  outputs: [StateWord],
  sources: [Variable],
  done: Int,
  shape: Shape,
) -> Bool {
  outputs.size == shape.words and sources.size == shape.words and every state: List<u64> {
    if shape.fits(state) {
      after_operations(list, state, shape.width).is_partway(outputs, sources, state, done)
    }
  }
}

// Whether each word is still in its place, or was saved in a temporary before it was replaced.
spec fn StateProgram.has_sources(self, sources: [Variable], done: Int) -> Bool {
  sources.size == @shape.words and every index, source in sources {
    match source {
      :word(at) => at == index
      :temporary(at) => index < done and at < @temporaries
    }
  }
}

// Whether the operation works out the word, whenever the sources have what it reads.
spec fn StateOperation.gives(self, word: StateWord, sources: [Variable]) -> Bool {
  every state: List<u64> {
    every machine: Machine {
      if word.can_be_read(sources, state, machine) { machine.result_of(self) == word.output(state) }
    }
  }
}

spec fn StateOperation.copies(self, source: Variable, width: Width) -> Bool {
  every machine: Machine {
    if machine.width == width { machine.result_of(self) == machine.get(source) }
  }
}

proof fn whole_word_is_a_copy(operation: StateOperation, source: Variable, width: Width) {
  require operation.operands == [Operand { source, term: terms.whole_word(width) }],
    operation.constant == 0
  claim operation.copies(source, width)

  prove every machine: Machine {
    if machine.width == width { machine.result_of(operation) == machine.get(source) }
  } by {
    terms.simple_terms(machine.get(source), 0, 0, machine.width)
  }
}

proof fn word_is_saved(
  list: [StateOperation],
  outputs: [StateWord],
  sources: [Variable],
  index: Size,
  shape: Shape,
  saving: StateOperation,
  operation: StateOperation,
) {
  require index < shape.words, is_partway(list, outputs, sources, index, shape)
  require operation.target == :word(index), operation.gives(outputs[index], sources)
  require every at, source in sources { at == index or source != :word(index) }
  require saving.copies(:word(index), shape.width),
    saving.target is :temporary(_),
    not sources.has(saving.target)

  spec moved = sources.with_item_at(index, saving.target)
  claim is_partway(list + [saving] + [operation], outputs, moved, index + 1, shape)

  prove every state: List<u64> {
    if shape.fits(state) {
      after_operations(list + [saving] + [operation], state, shape.width)
        .is_partway(outputs, moved, state, index + 1)
    }
  } by {
    if shape.fits(state) {
      machine = after_operations(list, state, shape.width)

      // Once the later words read the saved copy, replacing the word can't affect them.
      machine_after_saving(machine, outputs, sources, state, index, saving)
    }
  }
}

proof fn machine_after_saving(
  machine: Machine,
  outputs: [StateWord],
  sources: [Variable],
  state: [u64],
  index: Size,
  saving: StateOperation,
) {
  require index < outputs.size,
    index < sources.size,
    machine.is_partway(outputs, sources, state, index)
  require saving.target is :temporary(_), not sources.has(saving.target)
  require machine.result_of(saving) == machine.get(:word(index))
  claim outputs[index].can_be_read(sources, state, machine.after(saving))
  claim machine.after(saving)
    .is_partway(outputs, sources.with_item_at(index, saving.target), state, index)
}

proof fn all_words_are_replaced(
  program: StateProgram,
  map: StateMap,
  outputs: [StateWord],
  sources: [Variable],
) {
  require program.shape == map.shape, program.is_well_formed(), map.has_words(outputs)
  require is_partway(program.operations, outputs, sources, outputs.size, map.shape)
  claim program.reproduces(map)

  prove every state: List<u64> {
    if map.shape.fits(state) { program.output(state) == map.output(state) }
  } by {
    if map.shape.fits(state) {
      prove every index, output in outputs { program.output(state)[index] == output.output(state) }
    }
  }
}
