// Rewrites a state's program with signed shifts. `to_program` checks whatever this proposes.
part of bitlinear

// A program that does what this one does, with signed shifts if those make it shorter. Each
// source's terms are rewritten on their own, and one that has to be rotated first gets a new
// temporary.
fn StateProgram.with_signed_shifts(self) -> StateProgram {
  width = @shape.width
  var program = StateProgram { ..self, operations: [] }
  for operation in @operations {
    var operands = List<Operand>()
    for group in operation.operands.chunks_by(operand => operand.source) {
      rewrite = signs.shortened(group.map(operand => operand.term), width) else {
        operands.extend(group)
        continue
      }

      var source = group[0].source
      if rewrite.rotation != 0 {
        rotated = Operand { source, term: rewrite.rotating(width) }
        source = :temporary(program.temporaries)
        program.temporaries += 1
        program.operations.push(StateOperation { target: source, operands: [rotated] })
      }

      operands.append(rewrite.terms.map(term => Operand { source, term }))
    }

    program.operations.push(StateOperation { ..operation, operands })
  }

  program
}
