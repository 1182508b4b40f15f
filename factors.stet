// Looks for a way to write a map as a chain of xorshifts, such as `x ^= (x << 7) & mask`. Nothing
// here is proved, since `to_program` checks whatever it proposes.
part of bitlinear

// These bound the search, and so only affect how short a program is.
const beam_size = 4
const max_xorshifts = 8

// A map that does the xorshifts of `before`, then `middle`, and then those of `after`. Each is the
// term that it adds to the word.
type Factoring { before: List<Term>, middle: LinearMap, after: List<Term> }

// Proposes operations for a map that has no constant.
fn factored(map: LinearMap) -> List<List<Operation>> {
  proposals = factorings(map).map(factoring => factoring.operations())

  // What undoes a few xorshifts is dense, and gives the search no clue. Its inverse is sparse.
  inverse = map.inverse() catch Collision { .. } { return proposals }
  proposals + factorings(inverse).map(factoring => factoring.inverse().operations())
}

// Takes xorshifts off either end, for as long as that leaves a simpler matrix.
fn factorings(map: LinearMap) -> List<Factoring> {
  var beam: List<Factoring> = [Factoring { before: [], middle: map, after: [] }]
  var found = copy beam
  for _ in 0..max_xorshifts {
    var next = List<Factoring>()
    for factoring in beam { factoring.peel(edit next) }
    found.extend(next)
    beam = next
  }

  found
}

// Offers the beam each way to take one more xorshift out of the middle.
fn Factoring.peel(self, edit beam: List<Factoring>) {
  limit = clutter(@middle)
  for term in likely_xorshifts(@middle) {
    undo = xorshift_map(undoing(term, @middle.width), @middle.width)
    without_first = undo.then(@middle)
    if clutter(without_first) < limit {
      offer(edit beam, Factoring { ..self, before: @before + [term], middle: without_first })
    }

    without_last = @middle.then(undo)
    if clutter(without_last) < limit {
      offer(edit beam, Factoring { ..self, middle: without_last, after: [term] + @after })
    }
  }
}

// Keeps the factorings whose middles are simplest.
fn offer(edit beam: List<Factoring>, take factoring: Factoring) {
  if beam.any(kept => kept.middle == factoring.middle) { return }
  score = clutter(factoring.middle)
  beam.insert(beam.partition_point(kept => clutter(kept.middle) <= score), factoring)
  beam.truncate(beam_size)
}

// The number of diagonals that the matrix uses, and then of its entries. Going by entries alone
// misses about one chain of three xorshifts in ten.
fn clutter(map: LinearMap) -> (Int, Int) {
  var lefts: u64 = 0, rights: u64 = 0, entries = 0
  for i, column in map.matrix {
    lefts |= column >> i
    rights |= (column <<% (63 - i)) <<% 1
    entries += column.count_ones()
  }

  (lefts.count_ones() + rights.count_ones(), entries)
}

// Every plain xorshift, and each that's masked as the matrix's own diagonal is.
fn likely_xorshifts(map: LinearMap) -> List<Term> {
  var likely = List<Term>()
  for distance in 1..map.width {
    diagonal = operations.diagonal(map.matrix, distance, map.width)
    left = Term { shift: :left(distance), mask: ones(map.width) & ~ones(distance) }
    right = Term { shift: :right(map.width - distance), mask: ones(distance) }
    for plain in [left, right] {
      likely.push(plain)
      mask = diagonal & plain.mask
      if mask != 0 and mask != plain.mask { likely.push(Term { ..plain, mask }) }
    }
  }

  likely
}

// The xorshifts that undo one. If N is its term, then (1 + N)(1 + N)(1 + N^2)(1 + N^4)… is 1, once
// a power of N has shifted every bit out.
fn undoing(xorshift: Term, width: Width) -> List<Term> {
  var powers = List<Term>(), term = xorshift
  loop {
    powers.push(term)
    mask = term.value(term.mask, width)
    if mask == 0 { return powers }
    shift: Shift = match term.shift {
      :left(distance) => :left(2 * distance)
      :right(distance) => :right(2 * distance)
      :rotate_left(_) => panic("a xorshift never rotates")
    }

    term = Term { shift, mask }
  }
}

fn xorshift_map(xorshifts: [Term], width: Width) -> LinearMap {
  var map = identity(width)
  for term in xorshifts { map = map.add(map.then_term(term)) }
  map
}

fn Factoring.inverse(self) -> Factoring {
  Factoring {
    before: @after.reversed().flat_map(term => undoing(term, @middle.width)),
    middle: @middle.inverse() catch _ { panic("a factor of an invertible map is invertible") },
    after: @before.reversed().flat_map(term => undoing(term, @middle.width)),
  }
}

fn Factoring.operations(self) -> List<Operation> {
  word = terms.whole_word(@middle.width)
  var list = @before.map(term => Operation { terms: [word, term] })
  if @middle != identity(@middle.width) {
    list.push(operations.by_diagonals(@middle.matrix, @middle.width))
  }

  list + @after.map(term => Operation { terms: [word, term] })
}
