// Why a word's plain program reproduces its map.
part of bitlinear

proof fn one_operation_reproduces(program: Program, map: LinearMap) {
  require program.width == map.width, program.operations.size == 1
  require program.operations[0].constant == map.constant
  require every i in 0..map.width {
    operations.sum_of(program.operations[0].terms, unit(i), map.width)
      == map.matrix[i] & ones(map.width)
  }

  claim program.reproduces(map)

  words.masking_keeps(map.constant, map.width)
  prove every word: u64 {
    if fits(word, map.width) { program.output(word) == map.output(word) }
  } by {
    operations.sum_is_image(program.operations[0].terms, map.matrix, map.width, word, 64)
    prove program.output(word) == program.operations[0].output(word, map.width)
    prove word & ones(64) == word
  }
}
