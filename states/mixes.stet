// Looks for a way to write a state's map as changes to one word at a time. It's Gaussian
// elimination on whole words, with a block for each entry of the matrix.
// `to_program` checks whatever it proposes.
part of bitlinear

// A change to one word, which can be undone.
type Mix =
  // The word is replaced by what a map turns it into. The second map is the first's inverse.
  | replace(Size, LinearMap, LinearMap)
  // The first word is exclusive-ored with what a map turns a different word into.
  | add(Size, Size, LinearMap)

// Doing the mixes after a map comes to `rest`, which at best just moves words around.
type Untangling { mixes: List<Mix>, rest: StateMap }

// A block that has an inverse, so that an input word can be read off an output word.
type Pivot { output: Size, input: Size, block: LinearMap, inverse: LinearMap }

// One program three times over. Where a word is changed on its own, the first has no signed shifts,
// the second may have them, and the third may also swap the word's halves.
type Draft { unsigned: StateProgram, signed: StateProgram, swapping: StateProgram }

// Proposes programs for a map.
fn mixed(map: StateMap) -> List<Draft> {
  if map.shape.words == 1 {
    var draft = Draft.of(StateProgram { shape: map.shape, operations: [] })
    draft.change_word(0, map.to_linear_map())
    return [draft]
  }

  forward = untangled(map)
  var by_undoing = Draft.of(forward.rest.word_by_word())
  for mix in reverse forward.mixes { by_undoing.mix(mix.undoing()) }

  // What undoes a generator's step is dense, and is better found from the step itself.
  backward = untangled(map.inverse() catch StateCollision { .. } { return [by_undoing] })
  rest = backward.rest.inverse() catch _ {
    panic("mixing an invertible map leaves an invertible one")
  }

  ending = rest.word_by_word()
  var by_doing = Draft.of(StateProgram { ..ending, operations: [] })
  for mix in backward.mixes { by_doing.mix(mix) }
  by_doing.extend(ending.operations)
  [by_undoing, by_doing]
}

// Takes one input word at a time out of all the output words but one.
fn untangled(map: StateMap) -> Untangling {
  var outputs = map.words(), mixes = List<Mix>()
  var is_done = List.filled(outputs.size, false)
  for _ in 0..outputs.size {
    pivot = best_pivot(outputs, is_done) else break
    is_done[pivot.output] = true
    outputs[pivot.output] = outputs[pivot.output].then(pivot.inverse)
    mixes.push(:replace(pivot.output, pivot.inverse, pivot.block))
    for other in 0..outputs.size {
      if other == pivot.output or not outputs[other].reads(pivot.input) { continue }
      block = outputs[other].block(pivot.input)
      outputs[other] = outputs[other].add(outputs[pivot.output].then(block))
      mixes.push(:add(other, pivot.output, block))
    }
  }

  Untangling { mixes, rest: from_words(outputs) }
}

// The pivot that's likely to add the fewest diagonals to the other blocks (Markowitz's rule), or
// none if the outputs that aren't done have no block with an inverse.
fn best_pivot(outputs: [StateWord], is_done: [Bool]) -> Pivot? {
  diagonals =
    outputs.map(word => List.filled_by(outputs.size, input => word.block(input).diagonals()))
  var best: Pivot? = none, lowest = (0, 0)
  for output, row in diagonals {
    if is_done[output] { continue }
    for input, own in row {
      block = outputs[output].block(input)
      inverse = block.inverse() catch Collision { .. } { continue }
      rest_of_column = diagonals.sum(other => other[input]) - own
      score = (inverse.diagonals() * (row.sum() - own) * (1 + rest_of_column), rest_of_column)
      if best is none or score < lowest {
        best = Pivot { output, input, block, inverse }
        lowest = score
      }
    }
  }

  best
}

fn LinearMap.diagonals(self) -> Int { clutter(@matrix).diagonals }

fn Mix.undoing(self) -> Mix {
  match self {
    :replace(word, map, inverse) => :replace(word, inverse, map)
    :add(..) => self
  }
}

fn Draft.of(program: StateProgram) -> Draft {
  Draft { unsigned: program, signed: program, swapping: program }
}

fn Draft.mix(edit self, mix: Mix) {
  match mix {
    :replace(word, map, _) => @change_word(word, map)
    :add(word, source, map) => {
      itself = Operand { source: :word(word), term: terms.whole_word(map.width) }
      @extend([
        StateOperation { target: :word(word), operands: [itself] + map.operands(:word(source)) },
      ])
    }
  }
}

fn Draft.extend(edit self, list: [StateOperation]) {
  @unsigned.operations.extend(list)
  @signed.operations.extend(list)
  @swapping.operations.extend(list)
}

// The search for a word's program is the slow part, so the three programs share it.
fn Draft.change_word(edit self, index: Size, map: LinearMap) {
  winners = map.winners()
  @unsigned.operations.append(winners.unsigned.on_word(index))
  @signed.operations.append(winners.signed.on_word(index))
  @swapping.operations.append(winners.overall.on_word(index))
}
