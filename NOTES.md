# Notes

## Open questions
None.

## Rules that must always hold
Each that's about a word holds for a state of several words too.
1. A map does to every word just what the shifts, rotations, masks and exclusive-ors that built it
   would do, and adding or composing maps is the same as adding or chaining their outputs.
2. A map raised to a power equals applying it that many times.
3. Inversion either succeeds exactly, or returns two different words with the same output.
4. The inputs that I'm given for an output are all of its inputs, each once, and no others.
5. An output bit is said to depend on an input bit exactly when flipping that input flips it.
6. The emitted operations reproduce the map on every word.
7. How the bits are cut into words never changes an answer. Read as numbers, with word 0 lowest, the
   outputs, powers, inverses, dependencies, and the inputs and their order are the same.
8. Read as a two's-complement number of its width, a word after a signed right shift by n is that
   number divided by 2^n, rounded down.
9. No map's list takes more instructions than it did in an earlier version of the package.
10. A program that uses the package's calls rightly can be released.
11. A state whose words each change on their own takes no more instructions than those words' own
    lists together.

## Other rules
- The power 0 is the identity, even for a map with no inverse. For a negative power, raise the
  inverse.
- A distance is at most 63. Within that, a shift by the width or more gives 0, or if it's signed,
  the top bit in every place. A rotation goes by the remainder of its distance.
- A mask may have bits beyond the width, which make no difference. A map's constant or column may
  not. In a program that's written by hand, a constant's bits beyond the width are ignored.
- Equal maps give the same program, however they were built, and the identity's has no operations.
- A program needn't be the shortest. Of two, the shorter is the one with fewer instructions, and
  then fewer statements. A rotation or a signed shift counts as one instruction, and copying a word
  as none.
- On a word that's narrower than its printed type, a signed shift counts as one instruction and its
  mask as another. The shift that moves the word up first isn't counted.
- Several steps of a CRC, and a signed shift that's chained with xorshifts, needn't get a short
  list.
- A map keeps the program that it had before there were signed shifts, unless the new one has fewer
  instructions. Fewer statements aren't enough. The same goes for a program that swaps a word's
  halves before or after its stages, and for a state's that's made of its words' own programs.
- Printed C is for the narrowest of uint8_t to uint64_t that holds the word, and masks the left
  shifts, signed shifts and rotations of a narrower word. It doesn't mask its argument.
- A signed shift prints as `>>` on the signed type of the same size, with no branch or
  multiplication.
- At 8, 16, 32 and 64 bits, interleaving a word's halves takes at most 14, 21, 28 and 35
  instructions with the low half on the even bits, and at most one more on the odd bits. So do the
  inverses.
- A map prints as a row for each output bit, highest first, with its bit of the constant last.
  A state's map prints the same way, with the state read as one number.
- A state has 1 to 32 words of one width, and at most 1,024 bits. Maps of different shapes are never
  equal, and can't be added or composed, even if they have as many bits.
- A state's program takes at most three instructions for each bit, times the number of words.
- A step of xorshift128, xoroshiro128 or xoshiro256 takes at most 14 instructions, and its inverse
  at most 40.
- A state's C function updates an array of its words in place. A temporary holds 0 until it's set.
