// The program for a state whose words each change on their own.
part of bitlinear

// Keeps the program, unless the words' own programs do the same in fewer instructions.
fn StateMap.with_own_programs(self, program: StateProgram) -> StateProgram {
  require program.is_well_formed()
  claim result.is_same_or_shorter(program)
  claim result == program or result.reproduces(self)

  maps = @word_maps() else return program
  var own = StateProgram { shape: @shape, operations: [] }
  for index, map in maps { own.operations.append(map.to_program().on_word(index)) }
  if own.instruction_count() < program.instruction_count() and own.to_map() == self {
    own
  } else {
    program
  }
}

// What's done to each word, or none if an output word depends on another input word than its own.
fn StateMap.word_maps(self) -> List<LinearMap>? {
  var maps = List<LinearMap>()
  for index in 0..@shape.words {
    output = @word(index)
    for other in 0..@shape.words {
      if other != index and output.reads(other) { return none }
    }

    maps.push(output.block(index).xor_constant(output.constant))
  }

  maps
}
