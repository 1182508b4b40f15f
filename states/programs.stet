// Shifts, masks and exclusive-ors on the words of a state.
part of bitlinear

// One of the state's words, or one of the program's temporaries. Both count from 0.
pub type Variable = word(Size) | temporary(Size)

// A variable after a term's shift and mask.
pub data Operand { source: Variable, term: Term }

// Replaces the target with the exclusive-or of the operands and the constant.
pub data StateOperation { target: Variable, operands: List<Operand>, constant: u64 = 0 }

// Operations to do in order, on a state of this shape. Each temporary starts at 0.
pub data StateProgram { shape: Shape, temporaries: Size = 0, operations: List<StateOperation> }

// C statements that change an array s of the state's words. They declare their own temporaries.
StateProgram is Shown {
  fn text(self) -> Text { @statements().join("\n") }
}

fn StateProgram.statements(self) -> List<Text> {
  require @is_well_formed()

  var lines = List<Text>()
  if @temporaries > 0 {
    names = List.filled_by(@temporaries, index => "{Variable.temporary(index).in_c()} = 0")
    lines.push("{c_code.type_name(@shape.width)} {names.join(", ")};")
  }

  for operation in @operations {
    sources = operation.operands.map(operand => operand.source.in_c())
    lines.push(
      c_code.assignment(operation.target.in_c(), sources, operation.on_one_word(), @shape.width)
    )
  }

  lines
}

fn Variable.in_c(self) -> Text {
  match self {
    :word(index) => "s[{index}]"
    :temporary(index) => "t{index}"
  }
}

// A C function with this name, which needs <stdint.h>. It updates the words in place, and they have
// to fit the width.
pub fn StateProgram.to_c(self, name: Str) -> Text {
  var code = "void {name}({c_code.type_name(@shape.width)} s[{@shape.words}]) \{\n"

  // Otherwise a compiler warns that the parameter isn't used.
  if @operations.is_empty() { code.add("  (void)s;\n") }
  for line in "{self}".lines() { code.add("  {line}\n") }
  code + "}"
}

// Whether the operations only name words and temporaries that exist.
pub fn StateProgram.is_well_formed(self) -> Bool {
  @operations.all(operation => {
    @has(operation.target) and operation.operands.all(operand => @has(operand.source))
  })
}

fn StateProgram.has(self, variable: Variable) -> Bool {
  match variable {
    :word(index) => index < @shape.words
    :temporary(index) => index < @temporaries
  }
}

// Where a variable is kept in a list of the words and then the temporaries.
fn Variable.slot(self, shape: Shape) -> Int {
  match self {
    :word(index) => index
    :temporary(index) => shape.words + index
  }
}

// Does the operations to a state.
pub fn StateProgram.run(self, state: [u64]) -> List<u64> {
  require @is_well_formed(), @shape.fits(state)

  var values = state + List.filled(@temporaries, u64(0))
  for operation in @operations {
    values[operation.target.slot(@shape)] = operation.value(values, @shape)
  }

  values[..@shape.words]
}

fn StateOperation.value(self, values: [u64], shape: Shape) -> u64 {
  var total = @constant & ones(shape.width)
  for operand in @operands {
    total ^= operand.term.value(values[operand.source.slot(shape)], shape.width)
  }

  total
}

// The map that the operations come to.
pub fn StateProgram.to_map(self) -> StateMap {
  require @is_well_formed()

  var variables = state_words(@shape) + List.filled(@temporaries, constant_word(@shape, 0))
  for operation in @operations {
    variables[operation.target.slot(@shape)] = operation.word(variables, @shape)
  }

  from_words(variables[..@shape.words])
}

fn StateOperation.word(self, variables: [StateWord], shape: Shape) -> StateWord {
  var total = constant_word(shape, @constant & ones(shape.width))
  for operand in @operands {
    total = total.add(variables[operand.source.slot(shape)].then_term(operand.term))
  }

  total
}

// How many shifts, rotations, masks and exclusive-ors the operations have. A copy has none.
pub fn StateProgram.instruction_count(self) -> Int {
  require @is_well_formed()

  c_code.instruction_count(@operations.map(operation => operation.on_one_word()), @shape.width)
}

// The terms and the constant, without the variables.
fn StateOperation.on_one_word(self) -> Operation {
  Operation { terms: @operands.map(operand => operand.term), constant: @constant }
}
