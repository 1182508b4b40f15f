// The program for a state whose words each change on their own.
part of bitlinear

// The words' own programs one after another, if the words are separate.
fn StateMap.separate_program(self) -> StateProgram? {
  claim if result is some(joined) { joined.reproduces(self) }
  claim if @own_programs() is some(programs) {
    result is some(joined) and joined.length() == programs.sum(own => own.length())
  }

  programs = try @own_programs()
  joined = one_after_another(@shape, programs)
  proof own_programs_reproduce(joined, programs, self)
  joined
}

// Each word's own program, if the words are separate.
fn StateMap.own_programs(self) -> List<Program>? {
  claim (result is not none) == @has_separate_words()
  claim if result is some(programs) {
    programs.size == @shape.words
      and every index, program in programs { program == @own_map(index).to_program() }
  }

  claim if result is some(programs) { @is_done_by(programs) }

  if not @has_separate_words() { return none }
  var programs = List<Program>()
  for index in 0..@shape.words {
    invariant programs.size == index
    invariant every done, program in programs { @is_word_done_by(done, program) }

    programs.push(@own_map(index).to_program())
  }

  programs
}

// Whether no output word depends on another input word than its own.
fn StateMap.has_separate_words(self) -> Bool {
  claim result == every index in 0..@shape.words { @word(index).reads_only(index) }

  for index in 0..@shape.words {
    output = @word(index)
    for other in 0..@shape.words {
      if other != index and output.reads(other) { return false }
    }
  }

  true
}

// What an output word makes of its own input word.
fn StateMap.own_map(self, index: Size) -> LinearMap {
  require index < @shape.words
  claim result.width == @shape.width
  claim if @word(index).reads_only(index) {
    every state: List<u64> {
      if @shape.fits(state) { @output(state)[index] == result.output(state[index]) }
    }
  } by {
    separate_word_is_its_block(@word(index), result, index)
  }

  output = @word(index)
  output.block(index).xor_constant(output.constant)
}

// Does each program to its own word.
fn one_after_another(shape: Shape, programs: [Program]) -> StateProgram {
  require programs.size == shape.words, every program in programs { program.width == shape.width }
  claim result.shape == shape and result.is_well_formed()
  claim result.length() == programs.sum(program => program.length())
  claim has_done(result.operations, programs, programs.size, shape)

  var joined = StateProgram { shape, operations: [] }
  for index, program in programs {
    invariant joined.length() == programs[..index].sum(done => done.length())

    // A word's program changes only that word, so the later words are still as they started.
    invariant has_done(joined.operations, programs, index, shape)

    added = program.on_word(index)
    proof one_more_word(joined.operations, added, programs, index, shape)
    proof same_length(added, program.operations, index, shape.width)
    joined.operations.append(added)
  }

  joined
}
