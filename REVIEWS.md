# Reviews

## 2027-01-07, at 5ae77e0, after the signed right shift
No bug was found.

### What was tried
- 2,700 random maps of words and states, and inverses, from every kind of shift, with masks and
  constants, at widths from 1 to 64. Their printed C agreed with a separate model, with no report
  from GCC's warnings or its check for undefined behavior. Each count matched its text, by
  README.md's rules.
- Those and 6,000 maps of narrow words, against the build from before the signed shift. No count
  grew, and every list with the same count had the same text.
- For 900 of them, the printed map, the collision, and the inputs' count and basis, against the
  model.
- A signed shift plus one other term, 475,000 times, with edge masks. None came out longer than it
  was written.
- CRC steps, plain, reflected and inverted, for all 256 polynomials of 8 bits and 180 of 16, 32 and
  64 bits. Each took at most 4 instructions. Also CRCs, zigzag codes and sign extensions across up
  to 32 words, bit reversals at every width, and Morton codes' coordinates.
- The three generators with their words in every order, which took at most 10 instructions, and 13
  for an inverse. Also TT800, TinyMT, taus88 and WELL512.
- Dense, sparse, triangular, permuting, all-ones and zero maps of 1,024 bits. `to_program` took
  under half a second and didn't panic, and the C was right.
- From a program that adds the package: README.md's two examples, the last of 2^64 and of 2^1024
  inputs, and distances of 64 and -1 and a shape that's edited past 1,024 bits, which stop the call.

### For the owner to decide
Both are gaps that README.md or NOTES.md already names. The lists give the right answers.

1. **Should a narrow word's signed shift count its extra left shift?** On 12 bits, `sar(x, 4)` prints
   as `x = ((int16_t)(x << 4) >> 8) & 0xfff;`. That's three operations in C, it counts as 2, and the
   ticket says 1. So a list that counts as shorter can, rarely, be longer in C, as 1 of the 6,000
   narrow maps was. It has two words of 7 bits and no constant, and read as numbers its columns are
   0, 0, 0, 0, 0, 8192, 8192, 1025, 2, 4100, 496, 152, 432 and 288. Its list took 25 instructions
   before. It now counts as 24, and has 26 with the two left shifts that aren't counted.
2. **Should several steps of a CRC get a short list?** The square of the ticket's CRC-32 step takes
   30 instructions, where doing the step twice takes 8. The ticket asks for signed shifts in "maps
   like those in the cases", and also says that a list needn't be the shortest.
