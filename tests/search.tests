// How often `to_program` finds a chain of xorshifts again from its matrix. It may miss any one
// chain, so these tests count its finds among 100. The seeds are fixed, and so are the counts.
import bitlinear { LinearMap, Width, identity }
import random

// Generators use plain xorshifts that go left and right in turn. Tempering masks some of them.
type Style = generator | tempering

// A map, with the instructions that it takes to write it and its inverse by hand.
type Chain { map: LinearMap, cost: Int = 0, inverse_cost: Int = 0 }

fn random_chain(edit rng: random.Rng, style: Style, width: Width, length: Int) -> Chain {
  var chain = Chain { map: identity(width) }, is_left = rng.chance(0.5)
  for _ in 0..length {
    distance = rng.between(1, width - 1)
    is_masked = style == :tempering and rng.chance(0.5)
    mask = if is_masked { rng.next() } else { u64.max_value() }
    is_left = if style == :tempering { rng.chance(0.5) } else { not is_left }
    chain.map = if is_left {
      chain.map.xor_shift_left(distance, mask)
    } else {
      chain.map.xor_shift_right(distance, mask)
    }

    // A xorshift is undone by doing it again at each doubled distance that's within the word.
    cost = if is_masked { 3 } else { 2 }
    chain.cost += cost
    chain.inverse_cost += cost * [1, 2, 4, 8, 16, 32].count(times => times * distance < width)
  }

  chain
}

fn hundred_chains(style: Style, width: Width, length: Int) -> List<Chain> {
  var rng = random.new(length)
  List.filled_by(100, _ => random_chain(edit rng, style, width, length))
}

fn is_found(map: LinearMap, cost: Int) -> Bool { map.to_program().instruction_count() <= cost }

test "a chain of up to six xorshifts is usually found" {
  set_time_limit(120s)
  (length, at_least) = each((3, 95), (6, 85))
  chains = hundred_chains(each(Style.all), each(16, 32, 64), length)
  expect chains.count(chain => is_found(chain.map, chain.cost)) >= at_least
}

test "the inverse of a chain of up to six xorshifts is usually found" {
  set_time_limit(120s)
  (length, at_least) = each((3, 95), (6, 85))
  chains = hundred_chains(each(Style.all), each(16, 32, 64), length)
  var found = 0
  for chain in chains {
    found += Int(is_found(chain.map.inverse(), chain.inverse_cost))
  }

  expect found >= at_least
}
