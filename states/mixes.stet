// Looks for a way to write a state's map as changes to one word at a time. It's Gaussian
// elimination on whole words, with a block for each entry of the matrix.
// `to_program` checks whatever it proposes.
part of bitlinear

// A change to one word, which can be undone.
type Mix =
  // The word is replaced by what a map turns it into. The second map is the first's inverse.
  | replace(Size, LinearMap, LinearMap)
  // The first word is exclusive-ored with what a map turns a different word into.
  | add(Size, Size, LinearMap)

// Doing the mixes after a map comes to `rest`, which at best just moves words around.
type Untangling { mixes: List<Mix>, rest: StateMap }

// A block that has an inverse, so that an input word can be read off an output word.
type Pivot { output: Size, input: Size, block: LinearMap, inverse: LinearMap }

// A program that's settled but for the words that it changes on their own. Each round of the choice
// gives those a different one of their winners, so the slow search for them is only done once.
type Draft { shape: Shape, temporaries: Size = 0, pieces: List<Piece> }
type Piece = settled(List<StateOperation>) | word_change(Size, Winners)

// Proposes programs for a map.
fn mixed(map: StateMap) -> List<Draft> {
  shape = map.shape
  if shape.words == 1 {
    return [Draft { shape, pieces: [:word_change(0, map.to_linear_map().winners())] }]
  }

  forward = untangled(map)
  start = forward.rest.word_by_word()
  undoing = forward.mixes.reversed().map(mix => mix.undoing().piece())
  by_undoing = Draft {
    shape,
    temporaries: start.temporaries,
    pieces: [Piece.settled(start.operations)] + undoing,
  }

  // What undoes a generator's step is dense, and is better found from the step itself.
  backward = untangled(map.inverse() catch StateCollision { .. } { return [by_undoing] })
  rest = backward.rest.inverse() catch _ {
    panic("mixing an invertible map leaves an invertible one")
  }

  ending = rest.word_by_word()
  doing = backward.mixes.map(mix => mix.piece())
  by_doing = Draft {
    shape,
    temporaries: ending.temporaries,
    pieces: doing + [:settled(ending.operations)],
  }

  [by_undoing, by_doing]
}

// Takes one input word at a time out of all the output words but one.
fn untangled(map: StateMap) -> Untangling {
  var outputs = map.words(), mixes = List<Mix>()
  var is_done = List.filled(outputs.size, false)
  for _ in 0..outputs.size {
    pivot = best_pivot(outputs, is_done) else break
    is_done[pivot.output] = true
    outputs[pivot.output] = outputs[pivot.output].then(pivot.inverse)
    mixes.push(:replace(pivot.output, pivot.inverse, pivot.block))
    for other in 0..outputs.size {
      if other == pivot.output or not outputs[other].reads(pivot.input) { continue }
      block = outputs[other].block(pivot.input)
      outputs[other] = outputs[other].add(outputs[pivot.output].then(block))
      mixes.push(:add(other, pivot.output, block))
    }
  }

  Untangling { mixes, rest: from_words(outputs) }
}

// The pivot that's likely to add the fewest diagonals to the other blocks (Markowitz's rule), or
// none if the outputs that aren't done have no block with an inverse.
fn best_pivot(outputs: [StateWord], is_done: [Bool]) -> Pivot? {
  diagonals =
    outputs.map(word => List.filled_by(outputs.size, input => word.block(input).diagonals()))
  var best: Pivot? = none, lowest = (0, 0)
  for output, row in diagonals {
    if is_done[output] { continue }
    for input, own in row {
      block = outputs[output].block(input)
      inverse = block.inverse() catch Collision { .. } { continue }
      rest_of_column = diagonals.sum(other => other[input]) - own
      score = (inverse.diagonals() * (row.sum() - own) * (1 + rest_of_column), rest_of_column)
      if best is none or score < lowest {
        best = Pivot { output, input, block, inverse }
        lowest = score
      }
    }
  }

  best
}

fn LinearMap.diagonals(self) -> Int { clutter(@matrix).diagonals }

fn Mix.undoing(self) -> Mix {
  match self {
    :replace(word, map, inverse) => :replace(word, inverse, map)
    :add(..) => self
  }
}

fn Mix.piece(self) -> Piece {
  match self {
    :replace(word, map, _) => :word_change(word, map.winners())
    :add(word, source, map) => {
      itself = Operand { source: :word(word), term: terms.whole_word(map.width) }
      operands = [itself] + map.operands(:word(source))
      :settled([StateOperation { target: :word(word), operands }])
    }
  }
}

// The draft's program, in which each word is changed by the winner that `pick` gives.
fn Draft.program(self, pick: fn(Winners) -> Program) -> StateProgram {
  var program = StateProgram { shape: @shape, temporaries: @temporaries, operations: [] }
  for piece in @pieces {
    match piece {
      :settled(list) => program.operations.extend(list)
      :word_change(index, winners) => program.operations.append(pick(winners).on_word(index))
    }
  }

  program
}
