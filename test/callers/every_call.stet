// A user's program that makes every call, and has claims of its own that rest on the package's. Its
// release has to prove all of those again. A new call belongs here too.
import big { Nat }
import bitlinear { Bit, Collision, Distance, LinearMap, Shape, StateCollision, StateMap, StateWord }

pub proof fn word_maps(map: LinearMap, word: u64, bit: Bit) {
  require map.width == 64
  claim bitlinear.identity(64).apply(word) == word
  claim bitlinear.from_columns(map.columns(), word).output(0) == word
  claim map.output(1) == map.columns()[0] ^ map.constant
  claim map.add(map).output(word) == 0
  claim map.then(map).output(word) == map.output(map.output(word))
  claim map.power(word).is_power(map, word)
  claim map.big_power(Nat.from_u64(word)).is_power(map, word)
  claim if map.inverse() returns back { back.undoes(map) }
  claim if map.inverse() fails Collision { first, second } { first != second }
  claim has_bit(map.depends_on(bit), 0)
    == (has_bit(map.output(word ^ 1), bit) != has_bit(map.output(word), bit))
  claim map.recut(Shape { words: 2, width: 32 }).agrees_with(map)
}

pub proof fn word_steps(map: LinearMap, word: u64, n: Distance) {
  spec x = map.output(word)

  require map.width == 64

  claim map.shift_left(n).output(word) <= x <<% n
  claim map.shift_right(n).output(word) == x >> n
  claim has_bit(map.shift_right_signed(n).output(word), 63) == has_bit(x, 63)
  claim has_bit(map.rotate_left(n).output(word), n) == has_bit(x, 0)
  claim has_bit(map.rotate_right(n).output(word), 0) == has_bit(x, n)
  claim map.mask(5).xor_constant(1).output(word) == (x & 5) ^ 1
  claim map.xor_shift_left(n, 0).xor_shift_right(n, 0).output(word) == x
}

pub proof fn word_inputs(map: LinearMap, word: u64) {
  require map.width == 64
  claim map.inputs_for(map.output(word)) is some(inputs)
    and inputs.has(word)
    and inputs.index_of(word) is some(index)
    and inputs.get(index) == word
    and inputs.iter().remaining().size == inputs.count()
    and inputs.basis().size == inputs.dimension
}

pub fn word_list(map: LinearMap) -> bitlinear.Program {
  claim result.reproduces(map) and result.instruction_count() <= 3 * map.width

  map.to_program()
}

pub proof fn word_programs(program: bitlinear.Program) {
  claim program.reproduces(program.to_map()) and program.run(1) == program.output(1)
}

pub proof fn state_maps(map: StateMap, state: List<u64>, times: u64) {
  spec shape = map.shape

  require shape.fits(state)

  claim bitlinear.state_identity(shape).apply(state) == state
  claim bitlinear.state_from_columns(shape, map.columns(), state).constant() == state
  claim map.flips(0, map.columns()[0])
  claim map.is_dependency(0, 0, shape.bit(map.depends_on(0, 0), 0))
  claim map.add(map).output(state)[0] == 0
  claim map.then(map).output(state) == map.output(map.output(state))
  claim map.power(times).is_power(map, times)
  claim map.big_power(Nat.from_u64(times)).is_power(map, times)
  claim if map.inverse() returns back { back.undoes(map) }
  claim if map.inverse() fails StateCollision { first, second } { first != second }
  claim map.recut(shape).is_recut_of(map)
  claim if shape.bits() <= 64 { map.agrees_with(map.to_linear_map()) }
  claim bitlinear.state_words(shape)[0].output(state) == state[0]
  claim map.has_words(map.words()) and bitlinear.from_words(map.words()).has_words(map.words())
}

pub proof fn state_steps(word: StateWord, state: List<u64>, n: Distance) {
  spec x = bitlinear.identity(word.shape.width)

  require word.shape.fits(state)

  claim word.add(word).output(state) == 0 and word.then(x).is_after(word, x)
  claim word.shift_left(n).is_after(word, x.shift_left(n))
  claim word.shift_right(n).is_after(word, x.shift_right(n))
  claim word.shift_right_signed(n).is_after(word, x.shift_right_signed(n))
  claim word.rotate_left(n).is_after(word, x.rotate_left(n))
  claim word.rotate_right(n).is_after(word, x.rotate_right(n))
  claim word.mask(5).is_after(word, x.mask(5))
  claim word.xor_constant(1).is_after(word, x.xor_constant(1))
  claim word.xor_shift_left(n).is_after(word, x.xor_shift_left(n))
  claim word.xor_shift_right(n).is_after(word, x.xor_shift_right(n))
}

pub proof fn state_inputs(map: StateMap, state: List<u64>) {
  require map.shape.fits(state)
  claim map.inputs_for(map.apply(state)) is some(inputs)
    and inputs.has(state)
    and inputs.holds(inputs.first())
    and inputs.index_of(state) is some(index)
    and index.value() < inputs.count().value()
    and inputs.get(index) is not none
    and inputs.iter().is_at(inputs, 0)
    and inputs.basis().size == inputs.dimension
}

pub fn state_list(map: StateMap) -> bitlinear.StateProgram {
  claim result.reproduces(map)
  claim result.instruction_count() <= 3 * map.shape.bits() * map.shape.words

  map.to_program()
}

pub proof fn state_programs(program: bitlinear.StateProgram, state: List<u64>) {
  require program.is_well_formed(), program.shape.fits(state)
  claim program.reproduces(program.to_map()) and program.run(state) == program.output(state)
}

pub proof fn word_laws(map: LinearMap, inputs: bitlinear.Inputs) {
  require inputs.count() > 1
  claim map.output(0) == map.constant
  claim inputs.get(0) is some(a) and inputs.get(1) is some(b) and a < b

  // Citing a lemma has the release prove it, even if the claims above don't need it.
  bitlinear.zero_gives_the_constant(map)

  // So does this.
  bitlinear.equality_is_agreement(map, map)
  bitlinear.inputs_come_smallest_first(inputs, 0, 1)
}

pub proof fn state_laws(map: StateMap, inputs: bitlinear.StateInputs, state: List<u64>) {
  require inputs.has(state), inputs.index(state) == 0
  claim state == inputs.first()

  // Again, this is only cited to have it proved.
  bitlinear.state_equality_is_agreement(map, map)
  bitlinear.states_come_smallest_first(inputs, state, inputs.first())
}

pub fn first_state(inputs: bitlinear.StateInputs) -> List<u64>? {
  claim if result is some(state) { inputs.holds(state) }

  var states = inputs.iter()
  states.next()
}

pub fn first_word(inputs: bitlinear.Inputs) -> u64? {
  claim result == inputs.iter().remaining().first()

  var words = inputs.iter()
  words.next()
}

fn main() {
  gray = bitlinear.identity(8).xor_shift_right(1)
  Console.print(word_list(gray).to_c("word"))
  Console.print(state_list(gray.recut(Shape { words: 2, width: 4 })).to_c("state"))
}
