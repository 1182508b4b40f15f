// Steps that are described a line at a time, and a model that does each line to plain words.
import bitlinear { Shape, StateMap, StateWord, from_words, state_words }
import ./chains { Step, walk }
import ./samples { Density, Sample, cut }

pub type Change = unchanged | step(Step) | any_map(Density, u32)

// A word's number is taken modulo the number of words. `saved` is a variable outside the state.
pub type Line =
  | replace(u8, u8, Change)
  | add(u8, u8, Change)
  | swap(u8, u8)
  | move_down
  | save(u8, Change)
  | add_saved(u8)

fn changed(word: StateWord, change: Change) -> StateWord {
  width = word.shape.width
  match change {
    :unchanged => word
    :any_map(density, seed) => word.then(Sample { width, density, seed }.map())
    :step(:shift_left(n)) => word.shift_left(n)
    :step(:shift_right(n)) => word.shift_right(n)
    :step(:shift_right_signed(n)) => word.shift_right_signed(n)
    :step(:rotate_left(n)) => word.rotate_left(n)
    :step(:rotate_right(n)) => word.rotate_right(n)
    :step(:mask(mask)) => word.mask(mask)
    :step(:xor_constant(constant)) => word.xor_constant(cut(constant, width))
    :step(:xor_shift_left(n, mask)) => word.xor_shift_left(n, mask)
    :step(:xor_shift_right(n, mask)) => word.xor_shift_right(n, mask)
  }
}

pub fn describe(shape: Shape, lines: [Line]) -> StateMap {
  var s = state_words(shape)
  var saved = s[0]
  n = shape.words
  for line in lines {
    match line {
      :replace(to, from, change) => s[Int(to) % n] = changed(s[Int(from) % n], change)
      :add(to, from, change) =>
        s[Int(to) % n] = s[Int(to) % n].add(changed(s[Int(from) % n], change))
      :swap(a, b) => s.swap(Int(a) % n, Int(b) % n)
      :move_down => s = s[1..] + [s[0]]
      :save(from, change) => saved = changed(s[Int(from) % n], change)
      :add_saved(to) => s[Int(to) % n] = s[Int(to) % n].add(saved)
    }
  }

  from_words(s)
}

fn changed_bits(word: u64, change: Change, width: bitlinear.Width) -> u64 {
  match change {
    :unchanged => word
    :step(step) => walk(width, [step], word)
    :any_map(density, seed) => Sample { width, density, seed }.model().apply(word)
  }
}

pub fn follow(shape: Shape, lines: [Line], state: [u64]) -> List<u64> {
  var s = copy state, saved = state[0]
  (n, width) = (shape.words, shape.width)
  for line in lines {
    match line {
      :replace(to, from, change) => s[Int(to) % n] = changed_bits(s[Int(from) % n], change, width)
      :add(to, from, change) => s[Int(to) % n] ^= changed_bits(s[Int(from) % n], change, width)
      :swap(a, b) => s.swap(Int(a) % n, Int(b) % n)
      :move_down => s = s[1..] + [s[0]]
      :save(from, change) => saved = changed_bits(s[Int(from) % n], change, width)
      :add_saved(to) => s[Int(to) % n] ^= saved
    }
  }

  s
}
