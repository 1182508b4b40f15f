// Operations as C, on variables of the narrowest unsigned type that holds the word.
import ./operations { Operation }
import ./terms { Distance, Term }
import ./words { Width, every_bit, ones }

// An operation with more operands than this is printed with one on each line.
const operands_on_a_line = 3

pub fn type_width(width: Width) -> Width {
  spec c_types = [8, 16, 32, 64]
  claim c_types.has(result) and result >= width
  claim every bits in c_types { bits < width or bits >= result }

  if width <= 8 { 8 } else if width <= 16 { 16 } else if width <= 32 { 32 } else { 64 }
}

pub fn type_name(width: Width) -> Text { "uint{type_width(width)}_t" }

// The shifts, rotations, masks and exclusive-ors in the operations' statements.
pub fn instruction_count(list: [Operation], width: Width) -> Int {
  claim if every operation in list {
    operation.terms == [terms.whole_word(width)] and operation.constant == 0
  } {
    result == 0
  }

  claim result <= 3 * list.sum(operation => operation.terms.size)
  claim result == list.sum(operation => length(operation.terms, operation.constant, width))

  var count = 0
  for operation in list {
    var cost = Int(operation.constant & ones(width) != 0)
    for term in operation.terms { cost += term_cost(term, width) }

    // The first operand needs no exclusive-or.
    count += max(cost - 1, 0)
  }

  count
}

// What one operation adds to that count.
pub spec fn length(list: [Term], constant: u64, width: Width) -> Int {
  claim result <= 3 * list.size

  max(list.sum(term => term_cost(term, width)) + Int(constant & ones(width) != 0) - 1, 0)
}

pub proof fn copy_is_free(list: [Term], width: Width) {
  claim if list.size == 1 and list[0] == terms.whole_word(width) { length(list, 0, width) == 0 }
}

// A term's shift and mask, and the exclusive-or that adds it to others.
pub fn term_cost(term: Term, width: Width) -> Int {
  claim 0 <= result <= 3

  if live_bits(term, width) == 0 { return 0 }
  1 + Int(moves(term, width)) + Int(needs_mask(term, width))
}

// The operation as it's done to a variable x.
pub fn statement(operation: Operation, width: Width) -> Text {
  assignment("x", List<Text>.filled(operation.terms.size, "x"), operation, width)
}

// The operation with its result in the target, and each term taken of its own source.
pub fn assignment(target: Str, sources: [Text], operation: Operation, width: Width) -> Text {
  require sources.size == operation.terms.size

  var operands = List<Text>()
  for at, term in operation.terms {
    // A term that's always 0 is left out, since C doesn't define a shift by the whole width.
    if live_bits(term, width) != 0 { operands.push(expression(sources[at], term, width)) }
  }

  constant = operation.constant & ones(width)
  if constant != 0 or operands.is_empty() { operands.push(literal(constant, width)) }

  var assign = "="
  if operands.size > 1 and operands.find(target) is some(at) {
    _ = operands.remove(at)
    assign = "^="
  }

  if operands.size == 1 { return "{target} {assign} {operands[0]};" }
  separator = if operands.size > operands_on_a_line { "\n  ^ " } else { " ^ " }
  "{target} {assign} {operands.map(operand => grouped(operand)).join(separator)};"
}

fn expression(x: Str, term: Term, width: Width) -> Text {
  shifted = if not moves(term, width) {
    "{x}"
  } else {
    match term.shift {
      :left(distance) => "{x} << {distance}"
      :right(distance) => "{x} >> {distance}"
      :rotate_left(distance) => "({x} << {distance % width}) | ({x} >> {width - distance % width})"
      :right_signed(distance) => signed_shift(x, distance, width)
    }
  }

  if not needs_mask(term, width) { return shifted }
  "{grouped(shifted)} & {literal(live_bits(term, width), width)}"
}

// A word that's narrower than its type is moved up first, so that its top bit is the sign.
fn signed_shift(x: Str, distance: Distance, width: Width) -> Text {
  spare = type_width(width) - width
  raised = if spare == 0 { "{x}" } else { "({x} << {spare})" }

  // Any greater distance gives the same word, and C doesn't define a shift by the type's width.
  "(int{type_width(width)}_t){raised} >> {spare + min(distance, width - 1)}"
}

fn grouped(operand: Str) -> Text {
  if operand.has(' ') { "({operand})" } else { operand }
}

fn literal(word: u64, width: Width) -> Text { "0x{word.hex(width.ceil_div(4))}" }

// The bits that the term can set.
fn live_bits(term: Term, width: Width) -> u64 { term.value(ones(width), width) }

fn moves(term: Term, width: Width) -> Bool {
  match term.shift {
    :left(distance) | :right(distance) => distance != 0
    :rotate_left(distance) => distance % width != 0
    :right_signed(distance) => distance != 0 and width > 1
  }
}

// A word that's narrower than its type also needs a mask to drop the bits that pass its top.
fn needs_mask(term: Term, width: Width) -> Bool {
  can_spill = width < type_width(width) and moves(term, width) and term.shift is not :right(_)
  can_spill or live_bits(term, width) != live_bits(Term { ..term, mask: every_bit }, width)
}
