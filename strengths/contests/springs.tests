fn forces_for(springs: [Spring], moves: [F64]) -> List<F64> {
  var forces = List.filled(moves.size, 0.0)
  for spring in springs {
    force = spring.stiffness * (moves[spring.from] - moves[spring.to])
    forces[spring.from] += force
    forces[spring.to] -= force
  }

  forces
}

expect Network.new(1, 0, []).moves([0.0]) == [0.0]

test "a joint passes forces on, and it's an item that stays still" {
  springs = List.filled_by(3, from => Spring { from, to: 3, stiffness: 2.0 })
  expect Network.new(3, 1, springs).moves([1.0, 2.0, -3.0]).has(0.0)

  in_series = List.filled_by(2, from => Spring { from, to: 2, stiffness: 2.0 })
  moves = Network.new(2, 1, in_series).moves([3.0, -3.0])
  expect moves.size == 2 and moves[0] - moves[1] == 3.0
}

// No item of a ring has more than two neighbors, so nothing is left to chance.
test "a ring with some doubled springs is solved exactly" (seed: Int) {
  var rng = random.new(seed)
  size = rng.between(2, 30)
  springs = List.filled_by(size + 5, at => {
    Spring { from: at % size, to: (at + 1) % size, stiffness: (10.0 * rng.float()).exp() }
  })

  moves = List.filled_by(size, _ => rng.float())
  found = Network.new(size, 0, springs).moves(forces_for(springs, moves))
  for item in 1..size {
    expect (found[item] - found[0]).is_near(moves[item] - moves[0], 1e-9)
  }
}

test "the work that forces do on a band, a grid or a tangle is right to a factor of two" {
  strides = each([1, 2, 3], [1, 30, 1], [1, 77, 401])
  variety = each(0.0, 20.0)
  var rng = random.new(2)
  springs = strides.flat_map(stride => List.filled_by(900 - stride, from => {
    Spring { from, to: from + stride, stiffness: (variety * rng.float()).exp() }
  }))

  for moves in [List.filled_by(900, _ => rng.float()), List.filled_by(900, item => F64(item))] {
    forces = forces_for(springs, moves)
    found = Network.new(900, 0, springs).moves(forces)
    expect 0.5 < math.dot(forces, found) / math.dot(forces, moves) < 2.0
  }
}
