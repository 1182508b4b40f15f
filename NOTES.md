# Notes

## Rules that must always hold
Each that's about a word holds for a state of several words too.
1. A map does to every word just what the shifts, rotations, masks and exclusive-ors that built it
   would do, and adding or composing maps is the same as adding or chaining their outputs.
2. A map raised to a power equals applying it that many times.
3. Inversion either succeeds exactly, or returns two different words with the same output.
4. The inputs that I'm given for an output are all of its inputs, each once, and no others.
5. An output bit is said to depend on an input bit exactly when flipping that input flips it.
6. The emitted operations reproduce the map on every word.
7. How the bits are cut into words never changes an answer. Read as numbers, with word 0 lowest, the
   outputs, powers, inverses, dependencies, and the inputs and their order are the same.
8. Read as a two's-complement number of its width, a word after a signed right shift by n is that
   number divided by 2^n, rounded down.
9. No map's list takes more instructions than it did in an earlier version of the package.
10. A program that uses the package's calls rightly can be released.
11. A state whose words each change on their own takes no more instructions than those words' own
    lists together.

## Other rules
- The power 0 is the identity, even for a map with no inverse. For a negative power, raise the
  inverse.
- An unsigned shift by the width or more gives 0. A rotation goes by the remainder of its distance.
- A mask may have bits beyond the width, which make no difference. A map's constant or column may
  not. In a program that's written by hand, a constant's bits beyond the width are ignored, and a
  temporary holds 0 until it's set.
- Maps of different shapes are never equal, even if they have as many bits.
- A map prints as a row for each output bit, highest first, with its bit of the constant last.
  A state's map prints the same way, with the state read as one number.
- Equal maps give the same list, however they were built, and the identity's has no operations.
- Of the lists that are found, the one with the fewest instructions is kept. A tie goes to the one
  that's tried earlier, in this order: without signed shifts, with them, with a word's halves
  swapped, with both, and as separate words' own lists. A state tries a swap only together with
  signed shifts. Within the first or the third of those rounds, fewer statements win a tie.
- A step of xorshift128, xoroshiro128 or xoshiro256 takes at most 14 instructions, and its inverse
  at most 40.
