// Looks for a way to write a sum of terms with signed shifts, in fewer instructions. It's only
// proved not to panic, since `to_program` checks whatever it proposes.
//
// A signed shift is a plain one with more entries in the matrix's top column, the one for the
// word's top bit. Each diagonal has one entry in that column too. So the rest of the diagonals is
// settled, and the search only decides which terms give the column its entries.
import ./c_code
import ./operations
import ./terms { Distance, Term }
import ./words { Bit, Width, ones, unit }

// A matrix as some signed terms, and the diagonals that are left. Diagonal i is the one that
// carries the top bit to bit i. That entry is bit i of `top`, and the others are in `bodies[i]`.
type Split { width: Width, signed: List<Term>, bodies: [u64; 64], top: u64 }

// Terms to take of a word once it has been rotated left, which may be by 0.
pub data Rewrite { rotation: Distance, terms: List<Term> }

// The same sum in fewer instructions, if signed shifts allow that. A signed shift only copies the
// top bit, so any other bit has to be rotated there first, as the lowest is for a reflected CRC.
pub fn shortened(list: [Term], width: Width) -> Rewrite? {
  if list.any(term => term.shift is :right_signed(_)) { return none }
  var best: Rewrite? = none, lowest = cost_of(list, width)
  var rotations: List<Distance> = [0]
  rotations.push_unique(likeliest_rotation(list, width))
  for rotation in rotations {
    split = diagonals_of(list, rotation, width)
    if not split.has_costly_top() { continue }
    rewrite = Rewrite { rotation, terms: split.cheapest().terms() }

    // The rotation is a statement of its own, with no exclusive-or.
    cost = c_code.term_cost(rewrite.rotating(width), width) - 1 + cost_of(rewrite.terms, width)
    if cost < lowest { (best, lowest) = (rewrite, cost) }
  }

  best
}

// The word after the rotation.
pub fn Rewrite.rotating(self, width: Width) -> Term {
  Term { shift: :rotate_left(@rotation), mask: ones(width) }
}

fn cost_of(list: [Term], width: Width) -> Int {
  claim 0 <= result <= 3 * list.size

  list.sum(term => c_code.term_cost(term, width))
}

// The rotation that brings to the top the bit that most often has a term to itself.
fn likeliest_rotation(list: [Term], width: Width) -> Distance {
  var counts = [0; 64]
  for term in list {
    entries = term.value(ones(width), width)
    if not entries.is_power_of_two() { continue }
    source = entries.trailing_zeros() - distance_up(term)
    counts[(width - 1 - source).floor_mod(width)] += 1
  }

  var best: Distance = 0
  for rotation in 1..width {
    if counts[rotation] > counts[best] { best = rotation }
  }

  best
}

fn distance_up(term: Term) -> Int {
  match term.shift {
    :left(distance) | :rotate_left(distance) => distance
    :right(distance) | :right_signed(distance) => -distance
  }
}

// The matrix that gives the sum of unsigned terms from the rotated word.
fn diagonals_of(list: [Term], rotation: Distance, width: Width) -> Split {
  var split = Split { width, signed: [], bodies: [0; 64], top: 0 }
  for term in list {
    bit = (distance_up(term) - rotation - 1).floor_mod(width)
    entries = term.value(ones(width), width)
    split.bodies[bit] ^= entries & ~unit(bit)
    split.top ^= entries & unit(bit)
  }

  split
}

// The term for a diagonal, with the entry that this top column gives it.
fn Split.diagonal(self, bit: Bit, top: u64) -> Term {
  operations.diagonal_term((bit + 1) % @width, @bodies[bit] | (top & unit(bit)), @width)
}

fn Split.diagonal_cost(self, bit: Bit, top: u64) -> Int {
  if @bodies[bit] | (top & unit(bit)) == 0 { return 0 }
  c_code.term_cost(@diagonal(bit, top), @width)
}

// Whether any diagonal would be cheaper with its top entry flipped. A dense matrix seldom has one.
fn Split.has_costly_top(self) -> Bool {
  for bit in 0..@width {
    if @diagonal_cost(bit, ~@top) < @diagonal_cost(bit, @top) { return true }
  }

  false
}

// The top column that would suit the diagonals best.
fn Split.cheapest_top(self) -> u64 {
  var top: u64 = 0
  for bit in 0..@width {
    if @diagonal_cost(bit, unit(bit)) < @diagonal_cost(bit, 0) { top |= unit(bit) }
  }

  top
}

// Tries each signed shift, from the longest down. Without a mask, it flips the top column from some
// bit up, so it's enough to keep the best split with an even number of those, and with an odd one.
// With a mask, it can give that part of the column any entries, so no other has to follow it.
fn Split.cheapest(self) -> Split {
  wanted = @cheapest_top()
  var best = self, even = self, odd = @taking(0, ones(@width))
  for bit in 0..@width - 1 {
    invariant even.width == @width and odd.width == @width

    // The longest shift can do all that this one can, unless this one changes a diagonal too.
    if bit > 0 and @bodies[bit] == 0 { continue }
    best = cheaper(best, cheaper(even.leaving(bit, wanted), odd.leaving(bit, wanted)))
    (to_even, to_odd) = (odd.taking(bit, ones(@width)), even.taking(bit, ones(@width)))
    even = cheaper(even, to_even)
    odd = cheaper(odd, to_odd)
  }

  cheaper(best, cheaper(even, odd))
}

// The same matrix, with one more signed term, which copies the top bit down as far as this bit.
fn Split.taking(self, bit: Bit, mask: u64) -> Split {
  require bit < @width

  var split = copy self
  split.signed.push(Term { shift: :right_signed(@width - 1 - bit), mask })
  split.bodies[bit] ^= mask & ones(bit)
  split.top ^= mask & ~ones(bit)
  split
}

// Takes the signed term that replaces a diagonal's right shift, and leaves the wanted entries in
// the top column above this bit.
fn Split.leaving(self, bit: Bit, wanted: u64) -> Split {
  require bit < @width

  copies = @top ^ (wanted & ~unit(bit))
  @taking(bit, (@bodies[bit] & ones(bit)) | (copies & ~ones(bit)))
}

fn cheaper(take a: Split, take b: Split) -> Split {
  if b.cost() < a.cost() { b } else { a }
}

fn Split.cost(self) -> Int {
  var cost = cost_of(@signed, @width)
  for bit in 0..@width {
    invariant 0 <= cost <= 3 * (@signed.size + bit)

    cost += @diagonal_cost(bit, @top)
  }

  cost
}

// The diagonals come in the order that `by_diagonals` gives them.
fn Split.terms(self) -> List<Term> {
  diagonals = List.filled_by(@width, distance => @diagonal((distance + @width - 1) % @width, @top))
  (diagonals + @signed).filter(term => term.mask != 0)
}
