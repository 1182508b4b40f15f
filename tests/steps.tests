import bitlinear { Width, identity }
import ./chains { Step, chain, walk }
import ./known_maps { xorshift32, xorshift64 }
import ./samples { cut }

expect xorshift32().apply(2463534242) == 723471715
expect xorshift64().apply(88172645463325252) == 8748534153485358512

expect identity(5).rotate_left(2).apply(0b11001) == 0b00111
expect identity(5).rotate_right(7).apply(0b11001) == 0b01110
expect identity(5).shift_left(5).apply(0b11111) == 0
expect identity(8).mask(~u64(0x0f)).apply(0xff) == 0xf0
expect identity(8).xor_shift_right(0).apply(0xff) == 0

test "a chain of steps does what the steps do" (width: Width, steps: List<Step>, word: u64) {
  input = cut(word, width)
  expect chain(width, steps).apply(input) == walk(width, steps, input)
}

test "each shift and rotation moves the bits, at every distance" {
  width = each(1, 2, 7, 32, 63, 64)
  word = cut(0xd6e8_feb8_6659_fd93, width)
  for n in 0..64 {
    steps: List<Step> = [
      :shift_left(n),
      :shift_right(n),
      :rotate_left(n),
      :rotate_right(n),
      :shift_right_signed(n),
    ]
    for step in steps {
      expect chain(width, [step]).apply(word) == walk(width, [step], word)
    }
  }
}
