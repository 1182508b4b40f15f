// Turning a map back into shifts, masks and exclusive-ors.
part of bitlinear

// Operations that reproduce the map. They're the fewest that a short search finds, which may not be
// the fewest there are. Equal maps give the same program, however they were built.
pub fn LinearMap.to_program(self) -> Program {
  // The count would only overflow past 2^63 instructions.
  claim never panics except [c_code.instruction_count]
  claim terminates
  claim result.reproduces(self)
  claim result.instruction_count() <= 3 * @width
  claim result.is_same_or_shorter(@unsigned_program(@proposals()))
  claim result.is_same_or_shorter(@best_program(@proposals()))

  @with_halves_swapped(@best_program(@proposals()))
}

// What the searches propose, none of which has a signed shift.
fn LinearMap.proposals(self) -> List<Program> {
  linear_part = @without_constant()
  (factored(linear_part) + routed(linear_part)).map(list => @program_with_constant(list))
}

// The shortest program that the proposals lead to, with signed shifts or without.
fn LinearMap.best_program(self, proposals: [Program]) -> Program {
  claim result.reproduces(self)
  claim result.instruction_count() <= 3 * @width
  claim result.is_same_or_shorter(@unsigned_program(proposals))

  @with_signed_shifts(@unsigned_program(proposals), proposals)
}

// Keeps the program, unless one that swaps the word's halves has fewer instructions.
fn LinearMap.with_halves_swapped(self, program: Program) -> Program {
  claim result.is_same_or_shorter(program)
  claim result == program or result.reproduces(self)

  lists = routed_with_a_swap(@without_constant())
  swapping = @best_program(lists.map(list => @program_with_constant(list)))
  if swapping.instruction_count() < program.instruction_count() { swapping } else { program }
}

// The shortest of the proposals as they are, and the plain operation.
fn LinearMap.unsigned_program(self, proposals: [Program]) -> Program {
  claim result.reproduces(self)
  claim result.instruction_count() <= 3 * @width

  var best = @single_operation()
  for program in proposals {
    // A proposal is only taken once it has been turned back into this very map.
    invariant best.reproduces(self)

    // The plain operation is within the limit, and only a shorter program replaces it.
    invariant best.instruction_count() <= 3 * @width

    if program.size() < best.size() and program.to_map() == self { best = program }
  }

  best
}

// Keeps the unsigned program, unless signed shifts give a proposal fewer instructions than it has.
fn LinearMap.with_signed_shifts(self, unsigned: Program, proposals: [Program]) -> Program {
  proved require unsigned.reproduces(self)
  claim result.reproduces(self) and result.is_same_or_shorter(unsigned)

  var best = copy unsigned
  for proposal in proposals {
    // Only a program that's been checked, and has fewer instructions, replaces the best.
    invariant best.reproduces(self) and best.is_same_or_shorter(unsigned)

    operations = proposal.operations.flat_map(operation => signed_operations(operation, @width))
    program = Program { width: @width, operations }
    if program.instruction_count() < best.instruction_count() and program.to_map() == self {
      best = program
    }
  }

  best
}

// Operations that do what this one does, with signed shifts if those make it shorter.
fn signed_operations(operation: Operation, width: Width) -> List<Operation> {
  rewrite = signs.shortened(operation.terms, width) else return [operation]
  rewritten = Operation { ..operation, terms: rewrite.terms }
  if rewrite.rotation == 0 { return [rewritten] }
  [Operation { terms: [rewrite.rotating(width)] }, rewritten]
}

// The program that every map has, with at most a term for each bit of the width.
fn LinearMap.single_operation(self) -> Program {
  claim result.reproduces(self)
  claim result.instruction_count() <= 3 * @width

  operation = Operation { ..operations.by_diagonals(@matrix, @width), constant: @constant }
  program = Program { width: @width, operations: [operation] }
  proof one_operation_reproduces(program, self)
  program
}

// The searches only look at the matrix.
fn LinearMap.without_constant(self) -> LinearMap { LinearMap { ..self, constant: 0 } }

// The program that does operations which were found for the matrix alone, and adds the map's
// constant in the last of them.
fn LinearMap.program_with_constant(self, list: [Operation]) -> Program {
  if @constant == 0 { return Program { width: @width, operations: list } }
  last = list.last() else Operation { terms: [terms.whole_word(@width)] }
  operations = list[..max(list.size - 1, 0)] + [Operation { ..last, constant: @constant }]
  Program { width: @width, operations }
}

// Programs are ranked by their instructions, and then by their statements.
fn Program.size(self) -> (Int, Int) { (@instruction_count(), @operations.size) }
