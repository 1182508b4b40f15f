# Reviews

## 2027-01-07, at 5ae77e0, after the signed right shift
No bug was found.

### What was tried
- 2,700 random maps of words and states, and inverses, from every kind of shift, with masks and
  constants, at widths from 1 to 64. Their printed C agreed with a separate model, with no report
  from GCC's warnings or its check for undefined behavior. Each count matched its text, by
  README.md's rules.
- Those and 6,000 maps of narrow words, against the build from before the signed shift. No count
  grew, and every list with the same count had the same text.
- For 900 of them, the printed map, the collision, and the inputs' count and basis, against the
  model.
- A signed shift plus one other term, 475,000 times, with edge masks. None came out longer than it
  was written.
- CRC steps, plain, reflected and inverted, for all 256 polynomials of 8 bits and 180 of 16, 32 and
  64 bits. Each took at most 4 instructions. Also CRCs, zigzag codes and sign extensions across up
  to 32 words, bit reversals at every width, and Morton codes' coordinates.
- The three generators with their words in every order, which took at most 10 instructions, and 13
  for an inverse. Also TT800, TinyMT, taus88 and WELL512.
- Dense, sparse, triangular, permuting, all-ones and zero maps of 1,024 bits. `to_program` took
  under half a second and didn't panic, and the C was right.
- From a program that adds the package: README.md's two examples, the last of 2^64 and of 2^1024
  inputs, and distances of 64 and -1 and a shape that's edited past 1,024 bits, which stop the call.

### For the owner to decide
Both are gaps that README.md or NOTES.md already names. The lists give the right answers.

1. **Should a narrow word's signed shift count its extra left shift?** On 12 bits, `sar(x, 4)` prints
   as `x = ((int16_t)(x << 4) >> 8) & 0xfff;`. That's three operations in C, it counts as 2, and the
   ticket says 1. So a list that counts as shorter can, rarely, be longer in C, as 1 of the 6,000
   narrow maps was. It has two words of 7 bits and no constant, and read as numbers its columns are
   0, 0, 0, 0, 0, 8192, 8192, 1025, 2, 4100, 496, 152, 432 and 288. Its list took 25 instructions
   before. It now counts as 24, and has 26 with the two left shifts that aren't counted.
2. **Should several steps of a CRC get a short list?** The square of the ticket's CRC-32 step takes
   30 instructions, where doing the step twice takes 8. The ticket asks for signed shifts in "maps
   like those in the cases", and also says that a list needn't be the shortest.

## 2027-01-07, at 2b0c577, where the last review didn't look
Two bugs were found. Neither gives a wrong word.

### Bugs
1. **A program that calls `to_program` on a state's map can't be released.**
   - Input: make a project with `stet new DIR tool empty`, add the package as README.md says, put
     README.md's second example (xoroshiro128) in src/main.stet, and run `stet release`. A `main`
     that only prints `bitlinear.state_identity(Shape { words: 2, width: 64 }).to_program()` does
     the same.
   - Right answer: a release. SPEC.md asks for a package that other programs import, and this is the
     package's own example, with no claims of its own.
   - What happened: no release is built, even from an empty cache, and `stet prove --thorough` fails
     there too.
     ```text
     release: FAILED: 3 claims aren't proved (deps/local.bitlinear/proofs/emitting.stet:191,
     deps/local.bitlinear/proofs/state_programs.stet:83, deps/local.bitlinear/states/emitting.stet:20).
     ```
   - The same example is released with the package at 67ddffd, before the signed shift, and today
     without its `to_program` line. The caller's `stet build` and `stet prove deps` pass, and so does
     the package's own `stet release`, so none of those shows it.
2. **The stages that interleave a word's halves aren't found if the low half goes to the odd bits.**
   - Input: `from_columns(columns).to_program()` on 64 bits, where for i from 0 to 31, `columns[i]`
     is 2^(2i + 1) and `columns[32 + i]` is 2^(2i). It's a Morton code with its coordinates in the
     other order.
   - Right answer: stages, of about 36 instructions. README.md says that `to_program` finds "those
     that interleave two halves of a word whose width is a power of two", and names no order. A
     rotation by 32, and then the package's own 35 instructions for the first order, has this very
     map as its `to_map()`.
   - What happened: one statement of 185 instructions, where the limit for any map is 192. The
     inverse takes 186. On 32 bits it's 89 against 29, on 16 it's 41 against 22, and on 8 it's 17
     against 15.

### What was tried
All of it was from programs that add the package.
- `stet release` of README.md's examples, and of a caller that uses most of the other calls.
  Also a power that's worked out at build time, as a `const`.
- All 1,710 shapes, each with a random step, against a separate model: `apply`, powers, collisions,
  `depends_on`, and the inputs' count, order, indexes and basis. Each identity's program was empty.
- 100 maps with no inverse, recut to every shape of their size. The collision never changed.
- 1,500 states' programs written by hand, with up to 32 words and 40 temporaries. `run`, `to_map`
  and the printed code agreed with the model, as C99 at -O2, as C++, and under GCC's check for
  undefined behavior.
- 260 tangled maps of up to 32 words, including inverses and cubes. `to_program` didn't panic, and
  took under half a second. Of 3,000 states of one word, none took more than the word's own program.
- A search by powers for Marsaglia's full-period triples, which found 81 on 32 bits and 275 on 64,
  as he did. Each took at most 6 instructions, in all eight forms.
- Other constants for xorshift128 and xoroshiro128, and xorshift128+, xorshift1024, xoroshiro64,
  xoroshiro1024, xoshiro128 and xoshiro512. No step or inverse took more than 15.
- Each coordinate of Morton codes in 2, 3 and 4 dimensions, CRCs of 5, 15, 24, 31 and 40 bits, and
  Gray codes of up to 1,024 bits.

### For the owner to decide
README.md or NOTES.md allows each of these.

1. **Should a narrow word's C mask its argument?** For `identity(12).xor_shift_right(1)`, the C
   turns 0x1000 into 0x1800 with no warning, so the stray bit reaches the word's own 12 bits.
   README.md tells the caller to mask it first.
2. **Should a signed shift that's chained with xorshifts get a short list?** On 32 bits,
   `x ^= x >> 26; x ^= x << 27; x = sar(x, 27)` is written in 5 instructions, and its list has 17.
   Of 400 random chains of two xorshifts and a signed shift, 162 came out longer than written.
3. **Should a state's word get its own short list when its map has no inverse?** Spreading the low
   32 bits of a word to its even bits takes 20 instructions. Doing that to both words of a state of
   two takes 186, and not 40.
