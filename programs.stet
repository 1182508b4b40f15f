// Shifts, masks and exclusive-ors on one word.
part of bitlinear

// Replaces a word with the exclusive-or of its `terms` and its `constant`.
pub type Operation = operations.Operation

// A word after a `shift`, with only the bits of `mask` kept.
pub type Term = terms.Term

// `left(n)`, `right(n)`, `rotate_left(n)` or `right_signed(n)`, within the word's width.
pub type Shift = terms.Shift

// Operations to do in order, on a word of this width.
pub data Program { width: Width, operations: List<Operation> }

// C statements that change a variable x, whose type is the narrowest unsigned one for the width.
Program is Shown {
  fn text(self) -> Text {
    @operations.map(operation => c_code.statement(operation, @width)).join("\n")
  }
}

// The map that the operations come to.
pub fn Program.to_map(self) -> LinearMap {
  claim never panics
  claim @reproduces(result)

  var map = identity(@width)
  for at, operation in @operations {
    invariant map.width == @width
    invariant every word: u64 {
      if fits(word, @width) {
        map.output(word) == operations.after_all(@operations[..at], word, @width)
      }
    }

    map = map.then_operation(operation)
  }

  map
}

fn LinearMap.then_operation(self, operation: Operation) -> LinearMap {
  claim result.width == @width
  claim every word: u64 {
    result.output(word) == operation.output(@output(word), @width)
  }

  var total = @mask(0)
  for at, term in operation.terms {
    invariant every word: u64 {
      total.output(word) == operations.sum_of(operation.terms[..at], @output(word), @width)
    }

    total = total.add(@then_term(term))
  }

  total.xor_constant(operation.constant & ones(@width))
}

// Does the operations to a word.
pub fn Program.run(self, word: u64) -> u64 {
  require fits(word, @width)
  claim never panics
  claim result == @output(word)

  var value = word
  for operation in @operations { value = operation.value(value, @width) }

  value
}

// How many shifts, rotations, masks and exclusive-ors the program's text has.
pub fn Program.instruction_count(self) -> Int {
  claim never panics except [c_code.instruction_count]
  claim result == @length()

  c_code.instruction_count(@operations, @width)
}

// A C function with this name, which needs <stdint.h>. Its argument has to fit the width.
pub fn Program.to_c(self, name: Str) -> Text {
  word_type = c_code.type_name(@width)
  var code = "{word_type} {name}({word_type} x) \{\n"
  for line in "{self}".lines() { code.add("  {line}\n") }
  code + "  return x;\n}"
}

// What `run` returns.
pub spec fn Program.output(self, word: u64) -> u64 {
  require fits(word, @width)

  operations.after_all(@operations, word, @width)
}

// What `instruction_count` returns.
pub spec fn Program.length(self) -> Int {
  @operations.sum(operation => c_code.length(operation.terms, operation.constant, @width))
}

// Whether the program gives the map's output for every word.
pub spec fn Program.reproduces(self, map: LinearMap) -> Bool {
  @width == map.width and every word: u64 {
    if fits(word, @width) { @output(word) == map.output(word) }
  }
}

// Whether the program is the other one, or has fewer instructions.
pub spec fn Program.is_same_or_shorter(self, other: Program) -> Bool {
  self == other or @length() < other.length()
}
