// A state's matrix is made of one-word maps, called blocks. Each says what one input word adds to
// one output word.
part of bitlinear

// What one of the state's words adds to this one.
fn StateWord.block(self, index: Size) -> LinearMap {
  require index < @shape.words
  claim result.is_block_of(self, index)

  from_columns(@columns[index * @shape.width..(index + 1) * @shape.width])
}

fn StateWord.reads(self, index: Size) -> Bool {
  require index < @shape.words
  claim result == @is_affected_by(index)

  @block(index).matrix != matrix.zero
}

// Operands whose exclusive-or is what the map's matrix turns the source into.
fn LinearMap.operands(self, source: Variable) -> List<Operand> {
  claim result.size <= @width and every operand in result { operand.source == source }
  claim every machine: Machine {
    if machine.width == @width {
      machine.sum_of(result) == image(@matrix, machine.get(source))
    }
  }

  list = operations.by_diagonals(@matrix, @width).terms
  operands = list.map(term => Operand { source, term })
  prove every machine: Machine {
    if machine.width == @width {
      machine.sum_of(operands) == image(@matrix, machine.get(source))
    }
  } by {
    if machine.width == @width {
      sum_of_one_source(machine, operands, list, source)
      operations.sum_is_image(list, @matrix, @width, machine.get(source), 64)
      words.masking_keeps(machine.get(source), 64)
    }
  }

  operands
}
