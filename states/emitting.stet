// Turning a state's map back into shifts, masks and exclusive-ors.
part of bitlinear

// Operations that reproduce the map. They're the fewest that a short search finds, which may not be
// the fewest there are. Equal maps give the same program, however they were built.
pub fn StateMap.to_program(self) -> StateProgram {
  claim terminates
  claim result.reproduces(self)
  claim result.instruction_count() <= 3 * @shape.bits() * @shape.words
  claim result.is_same_or_shorter(@unsigned_program(@word_by_word(), mixed(self)))
  claim if @own_programs() is some(programs) {
    result.instruction_count() <= programs.sum(own => own.length())
  }

  plain = @word_by_word()
  drafts = mixed(self)
  unsigned = @unsigned_program(plain, drafts)

  // Those that swap a word's halves come last, so that they only win with fewer instructions.
  swapping = drafts.filter(draft => draft.swapping != draft.signed).map(draft => draft.swapping)
  proposals = [plain] + drafts.map(draft => draft.signed) + swapping
  @with_own_programs(@with_signed_shifts(unsigned, proposals))
}

// The shortest of the plain program and the drafts without signed shifts.
fn StateMap.unsigned_program(self, plain: StateProgram, drafts: [Draft]) -> StateProgram {
  proved require plain.reproduces(self),
    plain.instruction_count() <= 3 * @shape.bits() * @shape.words
  claim result.reproduces(self)
  claim result.instruction_count() <= 3 * @shape.bits() * @shape.words

  var best = copy plain
  for draft in drafts {
    // A proposal is only taken once it has been turned back into this very map.
    invariant best.reproduces(self)

    // The plain program is within the limit, and only a shorter one replaces it.
    invariant best.instruction_count() <= 3 * @shape.bits() * @shape.words

    program = draft.unsigned
    if program.size() < best.size() and program.to_map() == self { best = program }
  }

  best
}

// Keeps the unsigned program, unless signed shifts give a proposal fewer instructions than it has.
fn StateMap.with_signed_shifts(
  self,
  unsigned: StateProgram,
  proposals: [StateProgram],
) -> StateProgram {
  proved require unsigned.reproduces(self)
  claim result.reproduces(self) and result.is_same_or_shorter(unsigned)

  var best = copy unsigned
  for proposal in proposals {
    // Only a program that's been checked, and has fewer instructions, replaces the best.
    invariant best.reproduces(self) and best.is_same_or_shorter(unsigned)

    program = signed_program(proposal)
    if program.instruction_count() < best.instruction_count() and program.to_map() == self {
      best = program
    }
  }

  best
}

// Programs are ranked by their instructions, and then by their statements.
fn StateProgram.size(self) -> (Int, Int) { (@instruction_count(), @operations.size) }
