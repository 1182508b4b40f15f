// Turning a map back into shifts, masks and exclusive-ors.
part of bitlinear

// Replaces a word with the exclusive-or of its `terms` and its `constant`.
pub type Operation = operations.Operation

// A word after a `shift`, with only the bits of `mask` kept.
pub type Term = terms.Term

// `left(n)`, `right(n)` or `rotate_left(n)`, within the word's width.
pub type Shift = terms.Shift

// Operations to do in order, on a word of this width.
pub data Program { width: Width, operations: List<Operation> }

// C statements that change a variable x, whose type is the narrowest unsigned one for the width.
Program is Shown {
  fn text(self) -> Text {
    @operations.map(operation => c_code.statement(operation, @width)).join("\n")
  }
}

// Operations that reproduce the map.
pub fn LinearMap.to_program(self) -> Program {
  claim result.reproduces(self)

  operation = Operation { ..operations.by_diagonals(@matrix, @width), constant: @constant }
  program = Program { width: @width, operations: [operation] }
  proof one_operation_reproduces(program, self)
  program
}

// Does the operations to a word.
pub fn Program.run(self, word: u64) -> u64 {
  require fits(word, @width)
  claim result == @output(word)

  var value = word
  for at, operation in @operations {
    invariant value == operations.after_all(@operations[..at], word, @width)

    value = operation.value(value, @width)
  }

  value
}

// How many shifts, rotations, masks and exclusive-ors the program's text has.
pub fn Program.instruction_count(self) -> Int { c_code.instruction_count(@operations, @width) }

// A C function with this name, which needs <stdint.h>. Its argument has to fit the width.
pub fn Program.to_c(self, name: Str) -> Text {
  word_type = "uint{c_code.type_width(@width)}_t"
  var code = "{word_type} {name}({word_type} x) \{\n"
  for line in "{self}".lines() { code.add("  {line}\n") }
  code + "  return x;\n}"
}

// What `run` returns.
pub spec fn Program.output(self, word: u64) -> u64 {
  operations.after_all(@operations, word, @width)
}

// Whether the program gives the map's output for every word.
pub spec fn Program.reproduces(self, map: LinearMap) -> Bool {
  @width == map.width and every word: u64 {
    if fits(word, @width) { @output(word) == map.output(word) }
  }
}
