// What a state's program means, and the terms and lemmas that the proofs about programs share.
part of bitlinear

// A state as it was at the start, and the variables that have been set since.
spec data Machine { width: Width, state: List<u64>, written: SpecMap<Variable, u64> }

spec fn Machine.get(self, variable: Variable) -> u64 {
  claim fits(result, @width)

  at_first = if variable is :word(index) { @state.get(index) else 0 } else { 0 }
  value = @written.get(variable) else at_first
  if fits(value, @width) { value } else { 0 }
}

spec fn Machine.sum_of(self, operands: [Operand]) -> u64 {
  claim fits(result, @width)

  last = operands.last() else return 0
  @sum_of(operands[..operands.size - 1]) ^ last.term.value(@get(last.source), @width)
}

spec fn Machine.result_of(self, operation: StateOperation) -> u64 {
  claim fits(result, @width)

  @sum_of(operation.operands) ^ (operation.constant & ones(@width))
}

spec fn Machine.after(self, operation: StateOperation) -> Machine {
  opaque

  claim result.width == @width
  claim every variable: Variable {
    result.get(variable)
      == if variable == operation.target { @result_of(operation) } else { @get(variable) }
  }

  Machine { ..self, written: @written.with_entry(operation.target, @result_of(operation)) }
}

spec fn after_operations(list: [StateOperation], state: [u64], width: Width) -> Machine {
  claim result.width == width

  last = list.last() else return Machine { width, state, written: SpecMap() }
  after_operations(list[..list.size - 1], state, width).after(last)
}

// The variable that's kept at a place in a list of the words and then the temporaries.
spec fn StateProgram.variable_at(self, slot: Int) -> Variable {
  require 0 <= slot < @shape.words + @temporaries

  if slot < @shape.words { :word(slot) } else { :temporary(slot - @shape.words) }
}

// Whether the list has the values of the machine's variables.
spec fn StateProgram.stores(self, values: [u64], machine: Machine) -> Bool {
  machine.width == @shape.width
    and values.size == @shape.words + @temporaries
    and every slot, value in values { value == machine.get(@variable_at(slot)) }
}

// Whether the words have those values, for this state.
spec fn StateProgram.stands_for(self, list: [StateWord], state: [u64], machine: Machine) -> Bool {
  machine.width == @shape.width
    and @shape.is_state(state)
    and list.size == @shape.words + @temporaries
    and every slot, word in list {
      word.shape == @shape and word.output(state) == machine.get(@variable_at(slot))
    }
}

proof fn words_give_the_output(
  program: StateProgram,
  list: [StateWord],
  map: StateMap,
  state: [u64],
) {
  require program.stands_for(
    list,
    state,
    after_operations(program.operations, state, program.shape.width),
  )
  require map.has_words(list[..program.shape.words])
  claim map.shape == program.shape and program.output(state) == map.output(state)

  prove list[..program.shape.words][0].shape == map.shape
  prove every index in 0..program.shape.words {
    program.output(state)[index] == map.output(state)[index]
  } by {
    prove list[..program.shape.words][index].output(state) == map.output(state)[index]
  }
}

proof fn sum_of_more(machine: Machine, before: [Operand], added: [Operand]) {
  claim machine.sum_of(before + added) == machine.sum_of(before) ^ machine.sum_of(added)

  if added.last() is some(last) {
    rest = added[..added.size - 1]
    sum_of_more(machine, before, rest)
    prove (before + added)[..before.size + rest.size] == before + rest
    words.associate(
      machine.sum_of(before),
      machine.sum_of(rest),
      last.term.value(machine.get(last.source), machine.width),
    )
  }
}

proof fn sum_of_one_source(machine: Machine, operands: [Operand], list: [Term], source: Variable) {
  require operands.size == list.size,
    every i, operand in operands { operand.source == source and operand.term == list[i] }
  claim machine.sum_of(operands) == operations.sum_of(list, machine.get(source), machine.width)

  if list.size > 0 {
    sum_of_one_source(machine, operands[..list.size - 1], list[..list.size - 1], source)
  }
}

// The most instructions that an operation can take.
spec fn StateOperation.max_length(self, width: Width) -> Int {
  claim @length(width) <= result by {
    c_code.copy_is_free(@operands.map(operand => operand.term), width)
  }

  if @operands.size == 1 and @operands[0].term == terms.whole_word(width) and @constant == 0 {
    0
  } else {
    3 * @operands.size
  }
}

// Whether these are the word's operations, done to one word of a state.
spec fn is_on_word(list: [StateOperation], own: [Operation], index: Size) -> Bool {
  list.size == own.size and every at, operation in list { operation.is_on_word(own[at], index) }
}

spec fn StateOperation.is_on_word(self, own: Operation, index: Size) -> Bool {
  @target == :word(index)
    and @constant == own.constant
    and @operands.size == own.terms.size
    and every at, operand in @operands {
      operand.source == :word(index) and operand.term == own.terms[at]
    }
}
