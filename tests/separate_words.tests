// States whose words each change on their own.
import bitlinear { LinearMap, Shape, StateMap, Width, identity }
import ./chains { Step, chain }
import ./known_maps { pack, spread, xorshift64 }
import ./samples { Density, Sample, cut }
import ./state_samples { SmallShape, extreme_shapes }

// The state's map that does each of these to its own word.
fn side_by_side(maps: [LinearMap]) -> StateMap {
  s = bitlinear.state_words(Shape { words: maps.size, width: maps[0].width })
  bitlinear.from_words(List.filled_by(maps.size, index => s[index].then(maps[index])))
}

test "spreading both coordinates of a point takes twice as much as one" {
  map = side_by_side([spread(64), spread(64)])
  program = map.to_program()
  expect map.apply([0xffff_ffff, 0x1_0000_0005]) == [0x5555_5555_5555_5555, 0x11]
  expect program.run([0xffff_ffff, 0x1_0000_0005]) == [0x5555_5555_5555_5555, 0x11]
  expect program.instruction_count() <= 40
}

test "a word that's left alone adds nothing to a spread" {
  expect side_by_side([spread(64), identity(64)]).to_program().instruction_count() <= 20
}

test "packing 16 words takes 16 times as much as one" {
  expect side_by_side(List.filled(16, pack(64))).to_program().instruction_count() <= 320
}

test "words with a constant, with an inverse and with no change keep their own lists" {
  maps = [pack(64).xor_constant(1), xorshift64(), identity(64)]
  program = side_by_side(maps).to_program()
  expect side_by_side(maps).apply([0x55, 1, 9]) == [0xe, 0x4082_2041, 9]
  expect program.run([0x55, 1, 9]) == [0xe, 0x4082_2041, 9]
  expect maps.map(map => map.to_program().instruction_count()) == [21, 6, 0]
  expect program.instruction_count() <= 27
}

test "a state keeps its list if the words' own lists are no shorter" {
  x = identity(32)
  maps = [x.xor_shift_left(5).xor_shift_right(3), x.xor_shift_right(7).xor_shift_left(2)]
  expect "{side_by_side(maps).to_program()}" == """
    s[1] ^= s[1] >> 7;
    s[1] ^= s[1] << 2;
    s[0] ^= s[0] << 5;
    s[0] ^= s[0] >> 3;
    """
}

// What's done to one word. Each kind may have a constant, and all but the first may lose bits.
type Change = xorshifts(u64) | steps(List<Step>) | random(Density, u32) | spreading(u64)

fn Change.map(self, width: Width) -> LinearMap {
  match self {
    :xorshifts(constant) =>
      identity(width).xor_shift_left(3).xor_shift_right(2).xor_constant(cut(constant, width))
    :steps(steps) => chain(width, steps)
    :random(density, seed) => Sample { width, density, seed }.map()
    :spreading(constant) => spread(width).xor_constant(cut(constant, width))
  }
}

// The changes are done to the words in turn, as many times over as it takes.
fn word_maps(shape: Shape, changes: [Change]) -> List<LinearMap> {
  List.filled_by(shape.words, index => changes[index % changes.size].map(shape.width))
}

fn own_counts(maps: [LinearMap]) -> Int { maps.sum(map => map.to_program().instruction_count()) }

test "words that change on their own take no more than their own lists" (
  size: SmallShape,
  first: Change,
  others: List<Change>,
) {
  maps = word_maps(size.shape(), [first] + others)
  program = side_by_side(maps).to_program()
  expect program.to_map() == side_by_side(maps)
  expect program.instruction_count() <= own_counts(maps)
}

test "so do those of an extreme shape" {
  set_time_limit(120s)
  changes: List<Change> = [:spreading(1), :xorshifts(6), :steps([]), :random(:sparse, 1)]
  maps = word_maps(each(extreme_shapes), changes)
  program = side_by_side(maps).to_program()
  expect program.to_map() == side_by_side(maps)
  expect program.instruction_count() <= own_counts(maps)
}
