// Assignments of shifts, masks and exclusive-ors, and the one assignment that any matrix comes to.
import masks
import ./matrix { Matrix, image, is_within, partial_image }
import ./terms { Distance, Term }
import ./words { Bit, Width, fits, if_set, ones, unit }

part proofs/operations

// Replaces a word with the exclusive-or of its terms and the constant.
pub data Operation { terms: List<Term>, constant: u64 = 0 }

// What the operation turns a word into.
pub fn Operation.value(self, word: u64, width: Width) -> u64 {
  require fits(word, width)
  claim result == @output(word, width)

  var total: u64 = 0
  for at, term in @terms {
    invariant total == sum_of(@terms[..at], word, width)

    total ^= term.value(word, width)
  }

  total ^ (@constant & ones(width))
}

// One operation that does what the matrix does. The bits that move equally far, counting around
// the end of the word, lie on one diagonal of the matrix, and share a term.
pub fn by_diagonals(columns: Matrix, width: Width) -> Operation {
  claim result.constant == 0 and result.terms.size <= width
  claim every i in 0..width {
    sum_of(result.terms, unit(i), width) == columns[i] & ones(width)
  }

  var found = List<Term>()
  for distance in 0..width {
    spec before = found
    mask = diagonal(columns, distance, width)
    if mask != 0 { found.push(diagonal_term(distance, mask, width)) }
    proof one_more_diagonal(found, before, columns, width, distance, mask)
  }

  proof all_diagonals(found, columns, width)
  Operation { terms: found }
}

// The output bits that depend on the input bit this far below them, counting around the end.
pub fn diagonal(columns: Matrix, distance: Distance, width: Width) -> u64 {
  require distance < width
  claim is_diagonal(result, columns, distance, width)

  masks.bitmask_x64(bit => bit < width and (columns[source(bit, distance, width)] >> bit) & 1 == 1)
}

// The bit that a rotation to the left moves to this one.
fn source(bit: Bit, distance: Distance, width: Width) -> Bit {
  require bit < width, distance < width

  if bit >= distance { bit - distance } else { bit + width - distance }
}

// A rotation is only needed if the mask keeps bits from both sides of the seam.
pub fn diagonal_term(distance: Distance, mask: u64, width: Width) -> Term {
  require distance < width

  if mask & ones(distance) == 0 { return Term { shift: :left(distance), mask } }
  if fits(mask, distance) and distance > 0 { return Term { shift: :right(width - distance), mask } }
  Term { shift: :rotate_left(distance), mask }
}

// What `value` returns.
pub spec fn Operation.output(self, word: u64, width: Width) -> u64 {
  require fits(word, width)

  sum_of(@terms, word, width) ^ (@constant & ones(width))
}

pub spec fn sum_of(terms: [Term], word: u64, width: Width) -> u64 {
  require fits(word, width)
  claim fits(result, width)

  last = terms.last() else return 0
  sum_of(terms[..terms.size - 1], word, width) ^ last.value(word, width)
}

// What a word turns into when the operations are done in order.
pub spec fn after_all(operations: [Operation], word: u64, width: Width) -> u64 {
  require fits(word, width)
  claim fits(result, width)

  last = operations.last() else return word
  last.output(after_all(operations[..operations.size - 1], word, width), width)
}
