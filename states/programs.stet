// Shifts, masks and exclusive-ors on the words of a state.
part of bitlinear

// One of the state's words, or one of the program's temporaries. Both count from 0.
pub type Variable = word(Size) | temporary(Size)

// A variable after a term's shift and mask.
pub data Operand { source: Variable, term: Term }

// Replaces the target with the exclusive-or of the operands and the constant.
pub data StateOperation { target: Variable, operands: List<Operand>, constant: u64 = 0 }

// Operations to do in order, on a state of this shape. Each temporary starts at 0.
pub data StateProgram { shape: Shape, temporaries: Size = 0, operations: List<StateOperation> }

// C statements that change an array s of the state's words. They declare their own temporaries.
StateProgram is Shown {
  fn text(self) -> Text { @statements().join("\n") }
}

fn StateProgram.statements(self) -> List<Text> {
  require @is_well_formed()

  var lines = List<Text>()
  if @temporaries > 0 {
    names = List.filled_by(@temporaries, index => "{Variable.temporary(index).in_c()} = 0")
    lines.push("{c_code.type_name(@shape.width)} {names.join(", ")};")
  }

  for operation in @operations {
    sources = operation.operands.map(operand => operand.source.in_c())
    lines.push(
      c_code.assignment(operation.target.in_c(), sources, operation.on_one_word(), @shape.width)
    )
  }

  lines
}

fn Variable.in_c(self) -> Text {
  match self {
    :word(index) => "s[{index}]"
    :temporary(index) => "t{index}"
  }
}

// A C function with this name, which needs <stdint.h>. It updates the words in place, and they have
// to fit the width.
pub fn StateProgram.to_c(self, name: Str) -> Text {
  var code = "void {name}({c_code.type_name(@shape.width)} s[{@shape.words}]) \{\n"

  // Otherwise a compiler warns that the parameter isn't used.
  if @operations.is_empty() { code.add("  (void)s;\n") }
  for line in "{self}".lines() { code.add("  {line}\n") }
  code + "}"
}

// Whether the operations only name words and temporaries that exist.
pub fn StateProgram.is_well_formed(self) -> Bool {
  @operations.all(operation => @can_do(operation))
}

fn StateProgram.can_do(self, operation: StateOperation) -> Bool {
  @has(operation.target) and operation.operands.all(operand => @has(operand.source))
}

fn StateProgram.has(self, variable: Variable) -> Bool {
  match variable {
    :word(index) => index < @shape.words
    :temporary(index) => index < @temporaries
  }
}

// Where a variable is kept in a list of the words and then the temporaries.
fn Variable.slot(self, shape: Shape) -> Int {
  match self {
    :word(index) => index
    :temporary(index) => shape.words + index
  }
}

// Does the operations to a state.
pub fn StateProgram.run(self, state: [u64]) -> List<u64> {
  require @is_well_formed(), @shape.fits(state)
  claim never panics
  claim result == @output(state)

  var values = state + List.filled(@temporaries, u64(0))
  for at, operation in @operations {
    invariant @stores(values, after_operations(@operations[..at], state, @shape.width))

    values[operation.target.slot(@shape)] = @value_of(operation, values)
  }

  values[..@shape.words]
}

fn StateProgram.value_of(self, operation: StateOperation, values: [u64]) -> u64 {
  proved require @can_do(operation), values.size == @shape.words + @temporaries
  proved require every value in values { fits(value, @shape.width) }
  claim every machine: Machine {
    if @stores(values, machine) { result == machine.result_of(operation) }
  }

  var total: u64 = 0
  for at, operand in operation.operands {
    invariant every machine: Machine {
      if @stores(values, machine) { total == machine.sum_of(operation.operands[..at]) }
    }

    total ^= operand.term.value(values[operand.source.slot(@shape)], @shape.width)
  }

  total ^ (operation.constant & ones(@shape.width))
}

// The map that the operations come to.
pub fn StateProgram.to_map(self) -> StateMap {
  require @is_well_formed()
  claim never panics
  claim @reproduces(result)

  var variables = state_words(@shape) + List.filled(@temporaries, constant_word(@shape, 0))
  for at, operation in @operations {
    invariant variables.size == @shape.words + @temporaries
    invariant every word in variables { word.shape == @shape }
    invariant every state: List<u64> {
      if @shape.fits(state) {
        @stands_for(variables, state, after_operations(@operations[..at], state, @shape.width))
      }
    }

    variables[operation.target.slot(@shape)] = @word_of(operation, variables)
  }

  map = from_words(variables[..@shape.words])
  prove every state: List<u64> {
    if @shape.fits(state) { @output(state) == map.output(state) }
  } by {
    if @shape.fits(state) { words_give_the_output(self, variables, map, state) }
  }

  map
}

fn StateProgram.word_of(self, operation: StateOperation, variables: [StateWord]) -> StateWord {
  proved require @can_do(operation), variables.size == @shape.words + @temporaries
  proved require every word in variables { word.shape == @shape }
  claim result.shape == @shape
  claim every state: List<u64> {
    every machine: Machine {
      if @stands_for(variables, state, machine) {
        result.output(state) == machine.result_of(operation)
      }
    }
  }

  var total = constant_word(@shape, 0)
  for at, operand in operation.operands {
    invariant total.shape == @shape
    invariant every state: List<u64> {
      every machine: Machine {
        if @stands_for(variables, state, machine) {
          total.output(state) == machine.sum_of(operation.operands[..at])
        }
      }
    }

    total = total.add(variables[operand.source.slot(@shape)].then_term(operand.term))
  }

  total.add(constant_word(@shape, operation.constant & ones(@shape.width)))
}

// How many shifts, rotations, masks and exclusive-ors the operations have. A copy has none.
pub fn StateProgram.instruction_count(self) -> Int {
  require @is_well_formed()
  claim result <= @operations.sum(operation => operation.max_length(@shape.width))
  claim result == @length()

  var count = 0
  for at, operation in @operations {
    invariant count <= @operations[..at].sum(done => done.max_length(@shape.width))
    invariant count == @operations[..at].sum(done => done.length(@shape.width))

    count += c_code.instruction_count([operation.on_one_word()], @shape.width)
  }

  count
}

// The terms and the constant, without the variables.
fn StateOperation.on_one_word(self) -> Operation {
  Operation { terms: @operands.map(operand => operand.term), constant: @constant }
}

// The same operations, done to one word of a state.
fn Program.on_word(self, index: Size) -> List<StateOperation> {
  claim is_on_word(result, @operations, index)

  @operations.map(operation => StateOperation {
    target: :word(index),
    operands: operation.terms.map(term => Operand { source: :word(index), term }),
    constant: operation.constant,
  })
}

// What `run` returns.
pub spec fn StateProgram.output(self, state: [u64]) -> [u64] {
  machine = after_operations(@operations, state, @shape.width)
  range_list(0, @shape.words).map(index => machine.get(:word(index)))
}

// What `instruction_count` returns.
pub spec fn StateProgram.length(self) -> Int {
  @operations.sum(operation => operation.length(@shape.width))
}

spec fn StateOperation.length(self, width: Width) -> Int {
  c_code.length(@operands.map(operand => operand.term), @constant, width)
}

// Whether the program gives the map's output for every state.
pub spec fn StateProgram.reproduces(self, map: StateMap) -> Bool {
  @shape == map.shape and @is_well_formed() and every state: List<u64> {
    if @shape.fits(state) { @output(state) == map.output(state) }
  }
}

// Whether the program is the other one, or has fewer instructions.
pub spec fn StateProgram.is_same_or_shorter(self, other: StateProgram) -> Bool {
  @is_well_formed() and other.is_well_formed() and (self == other or @length() < other.length())
}
