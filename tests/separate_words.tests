// States whose words each change on their own.
import bitlinear { LinearMap, Shape, StateMap, from_columns, identity }
import ./chains { xorshift64 }

// The state's map that does each of these to its own word.
fn side_by_side(maps: [LinearMap]) -> StateMap {
  s = bitlinear.state_words(Shape { words: maps.size, width: maps[0].width })
  bitlinear.from_words(List.filled_by(maps.size, index => s[index].then(maps[index])))
}

fn spread() -> LinearMap {
  from_columns(List.filled_by(64, bit => if bit < 32 { u64(1) << (2 * bit) } else { 0 }))
}

fn pack() -> LinearMap {
  from_columns(List.filled_by(64, bit => if bit % 2 == 0 { u64(1) << (bit / 2) } else { 0 }))
}

test "spreading both coordinates of a point takes twice as much as one" {
  map = side_by_side([spread(), spread()])
  program = map.to_program()
  expect map.apply([0xffff_ffff, 0x1_0000_0005]) == [0x5555_5555_5555_5555, 0x11]
  expect program.run([0xffff_ffff, 0x1_0000_0005]) == [0x5555_5555_5555_5555, 0x11]
  expect program.instruction_count() <= 40
}

test "a word that's left alone adds nothing to a spread" {
  expect side_by_side([spread(), identity(64)]).to_program().instruction_count() <= 20
}

test "packing 16 words takes 16 times as much as one" {
  expect side_by_side(List.filled(16, pack())).to_program().instruction_count() <= 320
}

test "words with a constant, with an inverse and with no change keep their own lists" {
  maps = [pack().xor_constant(1), xorshift64(), identity(64)]
  program = side_by_side(maps).to_program()
  expect side_by_side(maps).apply([0x55, 1, 9]) == [0xe, 0x4082_2041, 9]
  expect program.run([0x55, 1, 9]) == [0xe, 0x4082_2041, 9]
  expect maps.map(map => map.to_program().instruction_count()) == [21, 6, 0]
  expect program.instruction_count() <= 27
}
