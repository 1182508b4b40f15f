// Turning a map back into shifts, masks and exclusive-ors. choice.stet says which program wins.
part of bitlinear

// Operations that reproduce the map. They're the fewest that a short search finds, which may not be
// the fewest there are. Equal maps give the same program, however they were built.
pub fn LinearMap.to_program(self) -> Program {
  // The count would only overflow past 2^63 instructions.
  claim never panics except [c_code.instruction_count]
  claim terminates
  claim result.reproduces(self)
  claim result.instruction_count() <= 3 * @width
  claim result.is_same_or_shorter(@winners().signed)

  @winners().overall
}

// A word's best program after the unsigned round, after the signed one, and after them all.
type Winners { unsigned: Program, signed: Program, overall: Program }

fn LinearMap.winners(self) -> Winners {
  claim result.overall.reproduces(self)
  claim result.unsigned.length() <= 3 * @width
  claim result.signed.is_same_or_shorter(result.unsigned)
  claim result.overall.is_same_or_shorter(result.signed)

  linear_part = @without_constant()
  found = (factored(linear_part) + routed(linear_part)).map(list => @program_with_constant(list))
  swapped = routed_with_a_swap(linear_part).map(list => @program_with_constant(list))

  plain = Leader { program: @single_operation(), round: :unsigned }
  unsigned = plain.after(:unsigned, found, self)
  signed = unsigned.after(:signed, found.map(program => program.with_signed_shifts()), self)
  overall = signed
    .after(:swapped, swapped, self)
    .after(:swapped_signed, swapped.map(program => program.with_signed_shifts()), self)
  Winners { unsigned: unsigned.program, signed: signed.program, overall: overall.program }
}

// A program that does what this one does, with signed shifts if those make it shorter.
fn Program.with_signed_shifts(self) -> Program {
  operations = @operations.flat_map(operation => signed_operations(operation, @width))
  Program { width: @width, operations }
}

// Operations that do what this one does, with signed shifts if those make it shorter.
fn signed_operations(operation: Operation, width: Width) -> List<Operation> {
  rewrite = signs.shortened(operation.terms, width) else return [operation]
  rewritten = Operation { ..operation, terms: rewrite.terms }
  if rewrite.rotation == 0 { return [rewritten] }
  [Operation { terms: [rewrite.rotating(width)] }, rewritten]
}

// The program that every map has, with at most a term for each bit of the width.
fn LinearMap.single_operation(self) -> Program {
  claim result.reproduces(self)
  claim result.instruction_count() <= 3 * @width

  operation = Operation { ..operations.by_diagonals(@matrix, @width), constant: @constant }
  program = Program { width: @width, operations: [operation] }
  proof one_operation_reproduces(program, self)
  program
}

// The searches only look at the matrix.
fn LinearMap.without_constant(self) -> LinearMap { LinearMap { ..self, constant: 0 } }

// The program that does operations which were found for the matrix alone, and adds the map's
// constant in the last of them.
fn LinearMap.program_with_constant(self, list: [Operation]) -> Program {
  if @constant == 0 { return Program { width: @width, operations: list } }
  last = list.last() else Operation { terms: [terms.whole_word(@width)] }
  operations = list[..max(list.size - 1, 0)] + [Operation { ..last, constant: @constant }]
  Program { width: @width, operations }
}
