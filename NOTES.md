# Notes

## Open questions
- **How wide is a word?** SPEC.md doesn't say. A word here is a machine word of any width from 1 to
  64 bits, so a generator with a larger state, such as xoshiro256, isn't covered.
- **How short is a "short" operation list?** SPEC.md asks only that it's equivalent. The package
  searches for a short one, and doesn't promise the shortest. A whole Morton code of three
  coordinates in 63 bits takes 121 instructions, though spreading one of them takes 20. Doing much
  better would need a router for any permutation, or programs with a second variable.
- **Should the printed C mask its argument?** It doesn't, so at a width of 12, `x = x >> 4` turns
  0xf000 into 0xf00, where `run` would panic. A mask would cost an instruction at each width other
  than 8, 16, 32 and 64.
- **Should a distance of 64 be allowed?** It isn't, so `rotate_left(width - k)` panics for a k of 0
  at 64 bits, and works at every other width. The alternative is a shift to 0 and a full turn.
- **Should a hand-written `Program` refuse a constant that's too wide?** It ignores the extra bits,
  alike in `run`, `to_map` and its text, while a map refuses such a constant.

## Rules that must always hold
1. A map does to every word just what the shifts, rotations, masks and exclusive-ors that built it
   would do, and adding or composing maps is the same as adding or chaining their outputs.
2. A map raised to a power equals applying it that many times.
3. Inversion either succeeds exactly, or returns two different words with the same output.
4. The inputs that I'm given for an output are all of its inputs, each once, and no others.
5. An output bit is said to depend on an input bit exactly when flipping that input flips it.
6. The emitted operations reproduce the map on every word.

## Other rules
- The power 0 is the identity, even for a map with no inverse. For a negative power, raise the
  inverse.
- A distance is at most 63. Within that, a shift by the width or more gives 0, and a rotation goes
  by the remainder of its distance.
- A mask may have bits beyond the width, which make no difference. A map's constant or column may
  not. In a `Program` that's written by hand, a constant's bits beyond the width are ignored.
- Equal maps give the same program, however they were built, and the identity's has no operations.
- Of two programs, the shorter is the one with fewer instructions, and then fewer statements. A
  rotation counts as one instruction.
- Printed C is for the narrowest of uint8_t to uint64_t that holds the word, and masks the left
  shifts and rotations of a narrower word.
- A map prints as a row for each output bit, highest first, with its bit of the constant last.
