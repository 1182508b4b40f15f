// How many instructions some maps took before there was a signed shift. None may take more. The
// counts were recorded then, so they aren't to be brought up to date.
import bitlinear { LinearMap, Shape, StateMap, Width, from_columns, identity }
import random
import ./samples { Density, Sample, random_word }
import ./state_samples { random_model }

// The map in which one input bit flips these output bits, and the others flip none.
fn one_column(width: Width, bit: Int, column: u64) -> LinearMap {
  from_columns(List.filled_by(width, i => if i == bit { column } else { 0 }))
}

// Random maps, a chain of xorshifts, and maps with a column that a signed shift could fill.
fn word_maps(width: Width) -> List<LinearMap> {
  var rng = random.new(width)
  x = identity(width)
  xorshift = x.xor_shift_left(1).xor_shift_right(2).xor_shift_left(width / 2)
  register = x.shift_left(1).add(one_column(width, width - 1, random_word(edit rng, width) | 1))
  Density.all.map(density => Sample { width, density, seed: 1 }.map()) + [
    xorshift,
    register,
    register.power(2),
    register.then(xorshift),
    x.shift_right(1).add(one_column(width, 0, random_word(edit rng, width))),
    xorshift.add(one_column(width, width - 1, 5)),
  ]
}

fn state_maps(width: Width) -> List<StateMap> {
  shape = Shape { words: 2, width }
  s = bitlinear.state_words(shape)
  Density.all.map(density => random_model(shape, density, 1).map())
    + word_maps(width)[3..].map(map => bitlinear.from_words([s[1], s[0].then(map).add(s[1])]))
}

const word_counts: List<(Width, List<Int>)> = [
  (3, [8, 3, 5, 6, 4, 4, 6, 6, 4]),
  (5, [13, 3, 10, 8, 9, 10, 9, 1, 8]),
  (8, [23, 12, 17, 6, 10, 14, 13, 9, 12]),
  (12, [35, 26, 23, 8, 10, 18, 18, 15, 14]),
  (16, [47, 44, 24, 6, 22, 18, 21, 14, 12]),
  (32, [95, 95, 53, 6, 36, 32, 34, 37, 12]),
  (33, [98, 98, 51, 8, 37, 44, 41, 26, 21]),
  (64, [191, 191, 123, 6, 65, 60, 76, 52, 12]),
]

const state_counts: List<(Width, List<Int>)> = [
  (3, [27, 12, 13, 7, 5, 5, 7, 7, 5]),
  (5, [55, 20, 21, 9, 10, 11, 10, 2, 14]),
  (8, [89, 46, 30, 7, 11, 15, 14, 10, 13]),
  (12, [140, 71, 49, 9, 11, 19, 19, 16, 15]),
  (16, [188, 98, 67, 7, 23, 19, 22, 15, 13]),
  (32, [380, 183, 167, 7, 37, 33, 35, 55, 13]),
  (33, [392, 194, 165, 9, 38, 45, 42, 40, 24]),
  (64, [764, 347, 305, 7, 66, 61, 77, 103, 13]),
]

// A list only has a signed shift, which prints with a cast, if that made it shorter.
fn is_as_it_was_or_shorter(text: Str, count: Int, earlier_count: Int) -> Bool {
  if text.contains("(int") { count < earlier_count } else { count == earlier_count }
}

test "no word's list is longer than it was" {
  (width, counts) = each(word_counts)
  for at, map in word_maps(width) {
    program = map.to_program()
    expect is_as_it_was_or_shorter("{program}", program.instruction_count(), counts[at])
  }
}

test "no state's list is longer than it was" {
  (width, counts) = each(state_counts)
  for at, map in state_maps(width) {
    program = map.to_program()
    expect is_as_it_was_or_shorter("{program}", program.instruction_count(), counts[at])
  }
}
