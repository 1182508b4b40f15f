// A tour of the package: random generators, a Gray code and a memory layout.
import big { Nat }
import bitlinear { Shape, identity }

fn generator() {
  step = identity(32).xor_shift_left(13).xor_shift_right(17).xor_shift_left(5)
  seed: u64 = 2463534242
  Console.print("xorshift32 starts at {seed}.")
  Console.print("After one step it's at {step.apply(seed)}.")
  Console.print("After 10^100 it's at {step.big_power(Nat.from_u64(10).pow(100)).apply(seed)}.")
  Console.print("2^32 - 1 steps bring every seed back: {step.power(0xffff_ffff) == identity(32)}.")
  Console.print("This takes one step back:\n{step.inverse().to_program().to_c("previous")}")
}

fn generator_of_two_words() {
  var s = bitlinear.state_words(Shape { words: 2, width: 64 })
  s[1] = s[1].add(s[0])
  s[0] = s[0].rotate_left(24).add(s[1]).add(s[1].shift_left(16))
  s[1] = s[1].rotate_left(37)
  step = bitlinear.from_words(s)

  jump = step.big_power(Nat.from_u64(1).shl(64))
  later = jump.apply([1, 2])
  Console.print("2^64 steps take xoroshiro128 from [1, 2] to {later}.")
  Console.print("Undoing them gives {jump.inverse().apply(later)}.")
  Console.print("This takes one step back:\n{step.inverse().to_program().to_c("previous")}")
}

fn gray_code() {
  decode = identity(8).xor_shift_right(1).inverse()
  Console.print("Decoding a Gray code of 8 bits is this matrix:\n{decode}")
  Console.print("It comes to:\n{decode.to_program()}")
}

fn memory_banks() {
  // An address of 6 bits picks one of 8 banks, by folding its high half onto its low half.
  bank = identity(6).xor_shift_right(3).mask(0b111)
  Console.print(
    "Bit 0 of the bank depends on the address bits {bank.depends_on(0).to_radix(2, 6)}."
  )
  _ = bank.inverse() catch collision {
    Console.print("Addresses {collision.first} and {collision.second} share a bank.")
  }

  if bank.inputs_for(5) is some(addresses) {
    Console.print("Bank 5 has {addresses.count()} addresses: {addresses.iter().list()}.")
  }
}

fn main() {
  generator()
  Console.print("")
  generator_of_two_words()
  Console.print("")
  gray_code()
  Console.print("")
  memory_banks()
}
