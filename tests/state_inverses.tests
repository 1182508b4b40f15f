import bitlinear { StateCollision, state_identity }
import ./known_state_maps { folding, marsaglia_seed, xorshift128 }
import ./state_samples { StateModel, StateSample, extreme_shapes, random_model, seeded_state }

// Returns whether the map has an inverse.
fn check_inversion(model: StateModel, seed: u32) -> Bool {
  map = model.map()
  inverse = map.inverse() catch collision {
    expect collision.first != collision.second
    expect model.apply(collision.first) == model.apply(collision.second)
    return false
  }

  state = seeded_state(model.shape, seed)
  expect inverse.apply(model.apply(state)) == state and model.apply(inverse.apply(state)) == state
  expect map.then(inverse) == state_identity(model.shape)
  expect inverse.then(map) == state_identity(model.shape)
  true
}

test "inversion is exact, or gives two states with one output" (sample: StateSample, seed: u32) {
  _ = check_inversion(sample.model(), seed)
}

test "maps of an extreme shape are inverted, or shown to have no inverse" {
  set_time_limit(120s)
  shape = each(extreme_shapes)

  // About three dense maps in ten have an inverse, so a few seeds give both answers.
  var answers = Set<Bool>(), seed: u32 = 0
  while answers.size < 2 {
    answers.add(check_inversion(random_model(shape, :dense, seed), seed))
    seed += 1
  }
}

test "xorshift128 takes a step back" {
  expect xorshift128().inverse().apply([362436069, 521288629, 88675123, 3701687786])
    == marsaglia_seed
}

test "a step that loses a word has no inverse" {
  expect folding().inverse() fails StateCollision { first: [0, 0], second: [1, 1] }
}

expect "{StateCollision { first: [0, 0], second: [1, 255] }}"
  == "the map has no inverse, since (0x0, 0x0) and (0x1, 0xff) give the same output"
