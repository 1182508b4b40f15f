// Looks for a way to write a map as a chain of xorshifts, such as `x ^= (x << 7) & mask`. The
// search is only proved not to panic, since `to_program` checks whatever it proposes.
part of bitlinear

// These bound the search, and so only affect how short a program is.
const beam_size = 4
const max_xorshifts = 8

type Xorshift { is_left: Bool, distance: Distance, mask: u64 } where distance > 0
  claim is_reachable(@mask, @is_left, @distance)

// Whether the mask has only bits that the shift can set.
spec fn is_reachable(mask: u64, is_left: Bool, distance: Int) -> Bool {
  every bit in 0..64 {
    if has_bit(mask, bit) {
      if is_left { bit >= distance } else { bit + distance < 64 }
    }
  }
}

// A map that does the xorshifts of `before`, then `middle`, and then those of `after`.
type Factoring { before: List<Xorshift>, middle: LinearMap, after: List<Xorshift> }

// Proposes operations for a map that has no constant.
fn factored(map: LinearMap) -> List<List<Operation>> {
  proposals = factorings(map).map(factoring => factoring.operations())

  // What undoes a few xorshifts is dense, and gives the search no clue. Its inverse is sparse.
  inverse = map.inverse() catch Collision { .. } { return proposals }
  proposals + factorings(inverse).map(factoring => factoring.inverse().operations())
}

// Takes xorshifts off either end, for as long as that leaves a simpler matrix.
fn factorings(map: LinearMap) -> List<Factoring> {
  claim if map.is_one_to_one() { all_invertible(result) }

  var beam: List<Factoring> = [Factoring { before: [], middle: map, after: [] }]
  var found = copy beam
  for _ in 0..max_xorshifts {
    invariant if map.is_one_to_one() { all_invertible(beam) and all_invertible(found) }

    var next = List<Factoring>()
    for factoring in beam { factoring.peel(edit next) }
    found.extend(next)
    beam = next
  }

  found
}

// Offers the beam each way to take one more xorshift out of the middle.
fn Factoring.peel(self, edit beam: List<Factoring>) {
  claim if @middle.is_one_to_one() and all_invertible(old beam) { all_invertible(beam) }

  limit = clutter(@middle.matrix)
  for xorshift in likely_xorshifts(@middle) {
    undo = xorshift_map(xorshift.undoing(@middle.width), @middle.width)
    without_first = undo.then(@middle)
    proof chain_is_one_to_one(without_first, undo, @middle)
    if clutter(without_first.matrix) < limit {
      offer(edit beam, Factoring { ..self, before: @before + [xorshift], middle: without_first })
    }

    without_last = @middle.then(undo)
    proof chain_is_one_to_one(without_last, @middle, undo)
    if clutter(without_last.matrix) < limit {
      offer(edit beam, Factoring { ..self, middle: without_last, after: [xorshift] + @after })
    }
  }
}

// Keeps the factorings whose middles have the least clutter. Going by entries alone misses about
// one chain of three xorshifts in ten.
fn offer(edit beam: List<Factoring>, take factoring: Factoring) {
  claim if (old factoring).middle.is_one_to_one() and all_invertible(old beam) {
    all_invertible(beam)
  }

  if beam.any(kept => kept.middle == factoring.middle) { return }
  score = clutter(factoring.middle.matrix)
  beam.insert(beam.partition_point(kept => clutter(kept.middle.matrix) <= score), factoring)
  beam.truncate(beam_size)
}

// Every plain xorshift, and each that's masked as the matrix's own diagonal is.
fn likely_xorshifts(map: LinearMap) -> List<Xorshift> {
  var likely = List<Xorshift>()
  for distance in 1..map.width {
    diagonal = operations.diagonal(map.matrix, distance, map.width)
    left = Xorshift { is_left: true, distance, mask: ones(map.width) & ~ones(distance) }
    right = Xorshift { is_left: false, distance: map.width - distance, mask: ones(distance) }
    for plain in [left, right] {
      likely.push(plain)
      mask = diagonal & plain.mask
      if mask != 0 and mask != plain.mask { likely.push(Xorshift { ..plain, mask }) }
    }
  }

  likely
}

// What the xorshift adds to the word.
fn Xorshift.term(self) -> Term {
  Term { shift: if @is_left { :left(@distance) } else { :right(@distance) }, mask: @mask }
}

fn Xorshift.operation(self, width: Width) -> Operation {
  Operation { terms: [terms.whole_word(width), @term()] }
}

// The xorshifts that undo this one. If N is its term, then (1 + N)(1 + N)(1 + N^2)(1 + N^4)… is 1,
// once a power of N has shifted every bit out.
fn Xorshift.undoing(self, width: Width) -> List<Xorshift> {
  var powers = List<Xorshift>(), power = self
  loop {
    decreases 64 - power.distance

    powers.push(power)
    mask = power.term().value(power.mask & ones(width), width)
    if mask == 0 { return powers }
    proof mask_runs_out(power, width)
    power = Xorshift { ..power, distance: 2 * power.distance, mask }
  }
}

fn xorshift_map(xorshifts: [Xorshift], width: Width) -> LinearMap {
  claim result.width == width and result.is_one_to_one()

  var map = identity(width)
  for xorshift in xorshifts {
    spec before = map
    map = map.add(map.then_term(xorshift.term()))
    proof xorshift_is_one_to_one(map, before, xorshift)
  }

  map
}

fn Factoring.inverse(self) -> Factoring {
  proved require @middle.is_one_to_one()

  Factoring {
    before: @after.reversed().flat_map(xorshift => xorshift.undoing(@middle.width)),
    middle: @middle.inverse() catch _ { panic("a factor of an invertible map is invertible") },
    after: @before.reversed().flat_map(xorshift => xorshift.undoing(@middle.width)),
  }
}

fn Factoring.operations(self) -> List<Operation> {
  var list = @before.map(xorshift => xorshift.operation(@middle.width))
  if @middle != identity(@middle.width) {
    list.push(operations.by_diagonals(@middle.matrix, @middle.width))
  }

  list + @after.map(xorshift => xorshift.operation(@middle.width))
}
