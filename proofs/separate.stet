// Why the words' own programs, one after another, reproduce a state's map in as many instructions.
part of bitlinear

// Whether the program turns this input word into this output word, for every state.
spec fn StateMap.is_word_done_by(self, index: Int, program: Program) -> Bool {
  0 <= index < @shape.words and program.width == @shape.width and every state: List<u64> {
    if @shape.fits(state) { @output(state)[index] == program.output(state[index]) }
  }
}

spec fn StateMap.is_done_by(self, programs: [Program]) -> Bool {
  programs.size == @shape.words
    and every index, program in programs { @is_word_done_by(index, program) }
}

// Whether the operations do the first few programs to their words, and leave the rest alone.
spec fn has_done(list: [StateOperation], programs: [Program], done: Int, shape: Shape) -> Bool {
  programs.size == shape.words and every state: List<u64> {
    if shape.fits(state) {
      every index, program in programs {
        after_operations(list, state, shape.width).get(:word(index))
          == if index < done {
            operations.after_all(program.operations, state[index], shape.width)
          } else {
            state[index]
          }
      }
    }
  }
}

proof fn one_more_word(
  before: [StateOperation],
  added: [StateOperation],
  programs: [Program],
  index: Size,
  shape: Shape,
) {
  require index < programs.size, has_done(before, programs, index, shape)
  require is_on_word(added, programs[index].operations, index)
  claim has_done(before + added, programs, index + 1, shape)

  prove every state: List<u64> {
    if shape.fits(state) {
      every at, program in programs {
        after_operations(before + added, state, shape.width).get(:word(at))
          == if at <= index {
            operations.after_all(program.operations, state[at], shape.width)
          } else {
            state[at]
          }
      }
    }
  } by {
    only_its_word_changes(before, added, programs[index].operations, index, state, shape.width)
  }
}

proof fn only_its_word_changes(
  before: [StateOperation],
  added: [StateOperation],
  own: [Operation],
  index: Size,
  state: List<u64>,
  width: Width,
) {
  spec start = after_operations(before, state, width)

  require is_on_word(added, own, index)

  claim every variable: Variable {
    after_operations(before + added, state, width).get(variable)
      == if variable == :word(index) {
        operations.after_all(own, start.get(variable), width)
      } else {
        start.get(variable)
      }
  }

  if added.last() is some(last) {
    rest = added[..added.size - 1]
    only_its_word_changes(before, rest, own[..rest.size], index, state, width)
    machine = after_operations(before + rest, state, width)
    sum_of_one_source(machine, last.operands, own[rest.size].terms, :word(index))
  }
}

proof fn same_length(list: [StateOperation], own: [Operation], index: Size, width: Width) {
  require is_on_word(list, own, index)
  claim list.sum(operation => operation.length(width))
    == own.sum(operation => c_code.length(operation.terms, operation.constant, width))

  if list.last() is some(last) {
    same_length(list[..list.size - 1], own[..list.size - 1], index, width)
  }
}

proof fn own_programs_reproduce(joined: StateProgram, programs: [Program], map: StateMap) {
  require joined.shape == map.shape, joined.is_well_formed(), map.is_done_by(programs)
  require has_done(joined.operations, programs, programs.size, map.shape)
  claim joined.reproduces(map)

  prove every state: List<u64> {
    if map.shape.fits(state) { joined.output(state) == map.output(state) }
  } by {
    if map.shape.fits(state) {
      prove every index, program in programs {
        joined.output(state)[index] == map.output(state)[index]
      }
    }
  }
}
