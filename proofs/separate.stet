// Why the words' own programs, one after another, reproduce a state's map in as many instructions.
part of bitlinear

spec fn StateWord.reads_only(self, index: Int) -> Bool {
  every other in 0..@shape.words { other == index or not @depends_on(other) }
}

proof fn separate_word_is_its_block(word: StateWord, map: LinearMap, index: Size) {
  require word.reads_only(index), map.is_block_of(word, index), map.constant == word.constant
  claim every state: List<u64> {
    if word.shape.fits(state) { word.output(state) == map.output(state[index]) }
  } by {
    if word.shape.fits(state) {
      picked_from_own_block(word, map, state, index, word.shape.words)
    }
  }
}

// Of the first n words, only the word's own adds anything.
proof fn picked_from_own_block(word: StateWord, map: LinearMap, state: [u64], index: Size, n: Int) {
  require word.shape.is_state(state), 0 <= n <= word.shape.words
  require word.reads_only(index), map.is_block_of(word, index)
  claim n * map.width <= word.columns.size
    and picked(word.columns, word.shape.join(state), n * map.width)
      == if index < n { image(map.matrix, state[index]) } else { 0 }

  if n > 0 {
    picked_from_own_block(word, map, state, index, n - 1)
    if n - 1 == index {
      picked_from_block(word, map, state, index, map.width)
      matrix.image_of_narrow_word(map.matrix, state[index], map.width, 64)
    } else {
      prove not word.depends_on(n - 1)
      zeros_add_nothing(word.columns, word.shape.join(state), (n - 1) * map.width, n * map.width)
    }
  }
}

proof fn zeros_add_nothing(columns: [u64], vector: Vector, start: Int, end: Int) {
  require 0 <= start <= end <= columns.size, every i in start..end { (columns.get(i) else 0) == 0 }
  claim picked(columns, vector, end) == picked(columns, vector, start)

  if end > start { zeros_add_nothing(columns, vector, start, end - 1) }
}

// Whether the program turns this input word into this output word, for every state.
spec fn StateMap.is_word_done_by(self, index: Int, program: Program) -> Bool {
  0 <= index < @shape.words and program.width == @shape.width and every state: List<u64> {
    if @shape.fits(state) { @output(state)[index] == program.output(state[index]) }
  }
}

spec fn StateMap.is_done_by(self, programs: [Program]) -> Bool {
  programs.size == @shape.words
    and every index, program in programs { @is_word_done_by(index, program) }
}

// Whether the operations do the first few programs to their words, and leave the rest alone.
spec fn has_done(list: [StateOperation], programs: [Program], done: Int, shape: Shape) -> Bool {
  programs.size == shape.words and every state: List<u64> {
    if shape.fits(state) {
      every index, program in programs {
        after_operations(list, state, shape.width).get(:word(index))
          == if index < done {
            operations.after_all(program.operations, state[index], shape.width)
          } else {
            state[index]
          }
      }
    }
  }
}

// Whether these are the word's operations, done to one word of a state.
spec fn is_on_word(list: [StateOperation], own: [Operation], index: Size) -> Bool {
  list.size == own.size and every at, operation in list { operation.is_on_word(own[at], index) }
}

spec fn StateOperation.is_on_word(self, own: Operation, index: Size) -> Bool {
  @target == :word(index)
    and @constant == own.constant
    and @operands.size == own.terms.size
    and every at, operand in @operands {
      operand.source == :word(index) and operand.term == own.terms[at]
    }
}

proof fn one_more_word(
  before: [StateOperation],
  added: [StateOperation],
  programs: [Program],
  index: Size,
  shape: Shape,
) {
  require index < programs.size, has_done(before, programs, index, shape)
  require is_on_word(added, programs[index].operations, index)
  claim has_done(before + added, programs, index + 1, shape)

  prove every state: List<u64> {
    if shape.fits(state) {
      every at, program in programs {
        after_operations(before + added, state, shape.width).get(:word(at))
          == if at <= index {
            operations.after_all(program.operations, state[at], shape.width)
          } else {
            state[at]
          }
      }
    }
  } by {
    only_its_word_changes(before, added, programs[index].operations, index, state, shape.width)
  }
}

proof fn only_its_word_changes(
  before: [StateOperation],
  added: [StateOperation],
  own: [Operation],
  index: Size,
  state: List<u64>,
  width: Width,
) {
  spec start = after_operations(before, state, width)

  require is_on_word(added, own, index)

  claim every variable: Variable {
    after_operations(before + added, state, width).get(variable)
      == if variable == :word(index) {
        operations.after_all(own, start.get(variable), width)
      } else {
        start.get(variable)
      }
  }

  if added.last() is some(last) {
    rest = added[..added.size - 1]
    only_its_word_changes(before, rest, own[..rest.size], index, state, width)
    machine = after_operations(before + rest, state, width)
    sum_of_one_source(machine, last.operands, own[rest.size].terms, :word(index))
  }
}

proof fn same_length(list: [StateOperation], own: [Operation], index: Size, width: Width) {
  require is_on_word(list, own, index)
  claim list.sum(operation => operation.length(width))
    == own.sum(operation => c_code.length(operation.terms, operation.constant, width))

  if list.last() is some(last) {
    same_length(list[..list.size - 1], own[..list.size - 1], index, width)
  }
}

proof fn own_programs_reproduce(joined: StateProgram, programs: [Program], map: StateMap) {
  require joined.shape == map.shape, joined.is_well_formed(), map.is_done_by(programs)
  require has_done(joined.operations, programs, programs.size, map.shape)
  claim joined.reproduces(map)

  prove every state: List<u64> {
    if map.shape.fits(state) { joined.output(state) == map.output(state) }
  } by {
    if map.shape.fits(state) {
      prove every index, program in programs {
        joined.output(state)[index] == map.output(state)[index]
      }
    }
  }
}
