// Tests that need the package's private fields. The rest are in tests/.

// No test could count this far, so it starts just short of the end.
test "going through all 2^64 inputs ends after the largest" {
  inputs = identity(64).mask(0).inputs_for(0) else panic("0 is the only output")
  last = u64.max_value()
  expect InputsIterator { inputs, index: last - 1 }.list() == [last - 1, last]
}

// `to_program` would drop a wrong proposal without a word, and only be the longer for it.
test "every chain of xorshifts that's proposed is right" (
  width: Width,
  steps: [(Bool, u8, u64); 3],
) {
  var map = identity(width)
  for (is_left, number, mask) in steps {
    distance = 1 + Int(number) % max(width - 1, 1)
    map = if is_left { map.xor_shift_left(distance, mask) } else { map.xor_shift_right(distance) }
  }

  for target in [map, map.inverse()] {
    for proposal in factored(target) {
      expect Program { width, operations: proposal }.to_map() == target
    }
  }
}

test "every route that's proposed is right" (width: Width, kept: u64, flips: u8) {
  var packed = List<u64>(), count = 0
  for bit in 0..width {
    is_kept = kept & unit(bit) != 0
    packed.push(if is_kept { unit(count) } else { 0 })
    count += Int(is_kept)
  }

  swapped = List.filled_by(width, bit => unit((bit ^ Int(flips)) % width))
  for map in [
    from_columns(packed),
    from_columns(swapped),
    from_columns(packed).then(from_columns(swapped)),
  ] {
    for proposal in routed(map) {
      expect Program { width, operations: proposal }.to_map() == map
    }
  }
}

test "going through all 2^1024 inputs ends after the largest" {
  shape = Shape { words: 16, width: 64 }
  clear = from_words(state_words(shape).map(word => word.mask(0)))
  inputs = clear.inputs_for(List.filled(16, u64(0))) else panic("it's the only output")
  largest = List.filled(16, u64.max_value())
  expect StateInputsIterator { inputs, index: big.Nat.from_limbs(largest) }.list() == [largest]
}

test "every program that's proposed for a state is right" (
  width: Width,
  steps: [(u8, u8, Term, Bool); 8],
  constant: u64,
) {
  var s = state_words(Shape { words: 4, width })
  for (to, from, term, is_moved) in steps {
    source = s[Int(from) % 4]
    s[Int(to) % 4] = s[Int(to) % 4].add(if is_moved { source.then_term(term) } else { source })
  }

  map = from_words(s[1..] + [s[0].xor_constant(constant & ones(width))])
  for draft in mixed(map) {
    expect draft.program(winners => winners.unsigned).to_map() == map
    expect draft.program(winners => winners.signed).with_signed_shifts().to_map() == map
    expect draft.program(winners => winners.overall).with_signed_shifts().to_map() == map
  }

  expect map.word_by_word().with_signed_shifts().to_map() == map
}

test "terms that are rewritten with signed shifts have the same sum, and fewer instructions" (
  width: Width,
  written: [Term; 3],
  is_masked: [Bool; 3],
) {
  list = List.filled_by(3, i => if is_masked[i] {
    written[i]
  } else {
    Term { ..written[i], mask: every_bit }
  })

  map = Program { width, operations: [Operation { terms: list }] }.to_map()
  plain = map.single_operation()
  program = plain.with_signed_shifts()
  expect program.to_map() == map
  expect program == plain or program.instruction_count() < plain.instruction_count()
}
