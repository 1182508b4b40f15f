// Ways to look at a list or a call, which several tests use.
import bitlinear { LinearMap }
import sim
import tasks

// The text of the map's list, and its instruction count.
pub fn printed(map: LinearMap) -> (Text, Int) {
  program = map.to_program()
  ("{program}", program.instruction_count())
}

// The operators in a list's text. A rotation is written as two shifts and a `|`, and counts as one.
// So does a narrow word's signed shift, which is written as `(int8_t)(x << 3) >> 4`.
pub fn operator_count(text: Str) -> Int {
  shifts = text.count("<<") + text.count(">>") - text.count("|") - text.count("_t)(")
  shifts + text.count("&") + text.count("^")
}

// Whether the call panics.
pub fn is_stopped(call: fn()) -> Bool {
  sim.allow_panics(1)
  tasks.isolated(() => {
    call()
    false
  }) catch tasks.StopReport { .. } {
    true
  }
}
