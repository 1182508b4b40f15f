// Looks for a way to rearrange bits in a few stages, each of which moves some of them by one power
// of two, as Morton codes and bit reversals do. The search is only proved not to panic, since
// `to_program` checks whatever it proposes.
part of bitlinear

// A bit that's on its way to its place in the output.
type Traveler { position: Bit, destination: Bit }

// How far a stage moves the bits that it moves.
type Stride = Int where 1 <= it <= 32

// Each stage settles one binary digit, either of the distance that a bit has left to go or of its
// position. The first suits spreading and packing, and the second suits reversing and swapping.
type Routing = by_distance | by_position

// Proposes operations for a map that has no constant, and only moves or drops bits.
fn routed(map: LinearMap) -> List<List<Operation>> {
  var travelers = List<Traveler>()
  for position, column in map.matrix {
    if column == 0 { continue }
    if not column.is_power_of_two() { return [] }
    travelers.push(Traveler { position, destination: column.trailing_zeros() })
  }

  // A stage drops the bits that it doesn't carry, so without any stages they'd all be kept.
  if travelers.all(traveler => traveler.position == traveler.destination) { return [] }

  strides: List<Stride> = [1, 2, 4, 8, 16, 32]
  var proposals = List<List<Operation>>()
  for routing in Routing.all {
    if route(travelers, routing, strides, map.width) is some(stages) { proposals.push(stages) }
    if route(travelers, routing, strides.reversed(), map.width) is some(stages) {
      proposals.push(stages)
    }
  }

  proposals
}

// Proposes the same with the word's halves swapped first, or last. A stage only moves a bit by one
// power of two, so without the swap, bits collide when a Morton code's high half goes lowest.
fn routed_with_a_swap(map: LinearMap) -> List<List<Operation>> {
  half = map.width / 2
  swap = Operation { terms: [Term { shift: :rotate_left(half), mask: ones(map.width) }] }
  routed(identity(map.width).rotate_right(half).then(map)).map(stages => [swap] + stages)
    + routed(map.rotate_right(half)).map(stages => stages + [swap])
}

// Returns none if two bits would land on one position, or one would leave the word.
fn route(start: [Traveler], routing: Routing, strides: [Stride], width: Width) -> List<Operation>? {
  var travelers = copy start, stages = List<Operation>()
  for stride in strides {
    var stage = matrix.zero, taken: u64 = 0, has_moved = false
    for edit traveler in travelers {
      next = traveler.next_position(routing, stride)
      if next >= width or taken & unit(next) != 0 { return none }
      taken |= unit(next)
      stage[traveler.position] = unit(next)
      has_moved |= next != traveler.position
      traveler.position = next
    }

    if has_moved { stages.push(operations.by_diagonals(stage, width)) }
  }

  stages
}

fn Traveler.next_position(self, routing: Routing, stride: Stride) -> Bit {
  distance = @destination - @position
  match routing {
    :by_distance => @position + distance.sign() * (distance.abs() & stride)
    :by_position => @position ^ ((@position ^ @destination) & stride)
  }
}
