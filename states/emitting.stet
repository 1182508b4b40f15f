// Turning a state's map back into shifts, masks and exclusive-ors. choice.stet says which program
// wins.
part of bitlinear

// Operations that reproduce the map. They're the fewest that a short search finds, which may not be
// the fewest there are. Equal maps give the same program, however they were built.
pub fn StateMap.to_program(self) -> StateProgram {
  claim terminates
  claim result.reproduces(self)
  claim result.instruction_count() <= 3 * @shape.bits() * @shape.words
  claim result.is_same_or_shorter(@searched_leader().program)
  claim if @own_programs() is some(programs) {
    result.instruction_count() <= programs.sum(own => own.length())
  }

  leader = @searched_leader()

  // This one is proved to be right, so it isn't turned back into a map.
  if @separate_program() is some(joined) and leader.loses_to(joined, :separate_words) {
    return joined
  }

  leader.program
}

// The best program before the round for separate words.
fn StateMap.searched_leader(self) -> Leader<StateProgram> {
  claim result.round != :separate_words and result.program.reproduces(self)
  claim result.program.length() <= 3 * @shape.bits() * @shape.words
  claim result.program.is_same_or_shorter(@unsigned_leader(@word_by_word(), mixed(self)).program)

  (plain, drafts) = (@word_by_word(), mixed(self))
  signed = [plain] + drafts.map(draft => draft.program(winners => winners.signed))

  // Most drafts swap no word's halves, and needn't be tried again.
  swapped = drafts
    .map(draft => draft.program(winners => winners.overall))
    .filter(program => not signed.has(program))

  @unsigned_leader(plain, drafts)
    .after(:signed, signed.map(program => program.with_signed_shifts()), self)
    .after(:swapped_signed, swapped.map(program => program.with_signed_shifts()), self)
}

// The best program without signed shifts.
fn StateMap.unsigned_leader(self, plain: StateProgram, drafts: [Draft]) -> Leader<StateProgram> {
  proved require plain.reproduces(self)
  claim result.round == :unsigned and result.program.reproduces(self)
  claim result.program.length() <= plain.length()

  proposals = drafts.map(draft => draft.program(winners => winners.unsigned))
  Leader { program: plain, round: :unsigned }.after(:unsigned, proposals, self)
}
